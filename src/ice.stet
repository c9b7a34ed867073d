// The ice in each cell, and an account of where all of it came from and went. Amounts are whole
// micrometers of thickness over one cell, so the account is exact. Other modules work out how much
// should fall, melt or move, and can only do it by the methods here.
import ./valley { Cell, cell_count }

pub const per_meter = 1_000_000

pub type Amount = Int where it >= 0

pub spec fn has_sign_of(meters: F64, amount: Int) -> Bool {
  (meters > 0.0) == (amount > 0) and (meters < 0.0) == (amount < 0)
}

pub fn to_meters(amount: Int) -> F64 {
  claim has_sign_of(result, amount)
  claim if amount >= per_meter { result >= 1.0 }

  F64(amount) / F64(per_meter)
}

pub fn from_meters(meters: F64) -> Int {
  (meters * F64(per_meter)).round().to_int() else panic("an amount of ice is finite")
}

pub type Ice {
  pub readonly thickness: List<Int>,
  pub readonly snowed: Int = 0,
  pub readonly melted: Int = 0,
  pub readonly departed: Int = 0,  // by the valley's foot
}
  claim @thickness.size == cell_count
  claim every amount in @thickness { amount >= 0 }
  claim @thickness.sum() == @snowed - @melted - @departed

pub fn Ice.new() -> Ice {
  claim result.snowed == 0 and result.melted == 0 and result.departed == 0

  Ice { thickness: List.filled(cell_count, 0) }
}

pub fn Ice.meters(self, cell: Cell) -> F64 { to_meters(@thickness[cell]) }

pub fn Ice.all_meters(self) -> List<F64> { @thickness.map(amount => to_meters(amount)) }

// The cell at an end of the ice counts as covered in part, by how thick it is beside the one behind
// it, so that the end moves smoothly.
pub fn Ice.share_covered(self, end: Cell, behind: Cell) -> F64 {
  @meters(end) / max(@meters(end), @meters(behind) * 0.75)
}

// All the ice from the valley's head to a cell's lower edge.
pub spec fn Ice.held_down_to(self, cell: Cell) -> Int { @thickness[..cell + 1].sum() }

// Snow falls on a cell, and then as much melts as the warmth allows, or all that's there.
pub fn Ice.weather(edit self, cell: Cell, snow: Amount, thaw: Amount) {
  claim @thickness[cell] == max(old @thickness[cell] + snow - thaw, 0)
  claim every other in 0..cell_count { other == cell or @thickness[other] == old @thickness[other] }
  claim @snowed == old @snowed + snow and @departed == old @departed
  claim 0 <= @melted - old @melted <= thaw

  melt = min(thaw, @thickness[cell] + snow)
  @thickness[cell] += snow - melt
  @snowed += snow
  @melted += melt
}

// Moves ice across the edge between a cell and the next one down the valley, or up the valley if
// `wanted` is negative. No cell gives more than it has. Returns what was moved.
pub fn Ice.pass_on(edit self, cell: Cell, wanted: Int) -> Int {
  claim @snowed == old @snowed and @melted == old @melted
  claim if 0 <= wanted <= old @thickness[cell] { result == wanted }
  claim min(wanted, 0) <= result <= max(wanted, 0)
  claim @thickness[cell] == old @thickness[cell] - result
  claim if cell + 1 < cell_count {
    @thickness[cell + 1] == old @thickness[cell + 1] + result and @departed == old @departed
  } else {
    result >= 0 and @departed == old @departed + result
  }

  // Nothing crosses any other edge.
  claim every other in 0..cell_count {
    @held_down_to(other) == (old self).held_down_to(other) - if other == cell { result } else { 0 }
  }

  is_last = cell + 1 == cell_count
  beyond = if is_last { 0 } else { @thickness[cell + 1] }
  moved = if wanted >= 0 { min(wanted, @thickness[cell]) } else { max(wanted, -beyond) }
  @thickness[cell] -= moved
  if is_last { @departed += moved } else { @thickness[cell + 1] += moved }

  moved
}

test "no more ice melts or moves than is there" {
  var ice = Ice.new()
  ice.weather(0, 10, 3)
  ice.weather(1, 2, 50)
  expect ice.pass_on(0, 100) == 7 and ice.pass_on(0, -2) == -2 and ice.pass_on(5, -1) == 0
  expect ice.thickness[..3] == [2, 5, 0] and ice.snowed == 12 and ice.melted == 5
}

test "ice leaves by the foot, and none comes in there" {
  var ice = Ice.new()
  ice.weather(119, 10, 0)
  expect ice.pass_on(119, 4) == 4 and ice.pass_on(119, -4) == 0
  expect ice.thickness[119] == 6 and ice.departed == 4
}

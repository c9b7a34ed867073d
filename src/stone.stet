// One stone, and how the ice buries, carries, uncovers and drops it.
import ./flow { Motion }
import ./ice { Ice, per_meter }
import ./valley { Cell, Year, cell_count }

// Positions count millionths of a cell from the valley's head.
pub const per_cell = 1_000_000
pub const valley_end = cell_count * per_cell
pub type Position = Int where 0 <= it < valley_end

// A level is a share of the ice's thickness, up from the bed. A buried stone keeps its own in
// millionths.
const surface_level = 1_000_000
pub type BuriedLevel = Int where 0 < it < surface_level

// Thinner ice than this can't carry a stone. It takes much more to pick one up again, so that a
// winter's snow doesn't carry off a ridge.
const carrying_thickness = per_meter
const plucking_thickness = 10 * per_meter
const plucked_level = surface_level / 20

pub type Place = on_ice | in_ice(BuriedLevel) | on_ground(Arrival)

// How a stone came to be on the ground. Only a deposited one was left by melting ice.
pub type Arrival = fell | deposited(Year) | reached_foot

pub data Stone { position: Position, place: Place }

pub fn Stone.cell(self) -> Cell { @position / per_cell }

// A stone that's on the ice or inside it has at least a meter of ice where it is.
pub spec fn is_supported(stone: Stone, thickness: [Int]) -> Bool {
  stone.place is :on_ground(_)
    or (thickness.size == cell_count and thickness[stone.position / per_cell] >= per_meter)
}

pub spec fn is_overrun(stone: Stone, thickness: [Int]) -> Bool {
  (thickness.get(stone.position / per_cell) else 0) >= 10 * per_meter
}

// What can happen to a stone in `year`. It doesn't fall twice or come back from the foot, and if
// it's laid down, it has that date.
pub spec fn may_become(before: Stone, after: Stone, year: Int) -> Bool {
  if after == before { return true }
  if before.place is :on_ground(:reached_foot) { return false }

  match after.place {
    :on_ground(:fell) => false
    :on_ground(:deposited(date)) => date == year
    :on_ground(:reached_foot) => after.position == valley_end - 1
    :on_ice | :in_ice(_) => true
  }
}

// Converts meters from the valley's head. The foot itself counts as part of the last cell.
pub fn position_at(distance: F64, cell_width: F64) -> Position {
  (distance / cell_width * F64(per_cell)).to_int_clamped(0, valley_end - 1)
}

pub fn distance_of(position: Int, cell_width: F64) -> F64 {
  F64(position) / F64(per_cell) * cell_width
}

pub fn Stone.fallen_at(position: Position, ice: Ice) -> Stone {
  claim is_supported(result, ice.thickness) and result.position == position
  claim result.place is :on_ice | :on_ground(:fell)

  has_ice = ice.thickness[position / per_cell] >= carrying_thickness
  Stone { position, place: if has_ice { :on_ice } else { :on_ground(:fell) } }
}

// Returns 0 for a stone at the bed, and 1 for one on top of the ice.
pub fn Stone.level(self) -> F64 {
  claim 0.0 <= result <= 1.0

  match @place {
    :on_ice => 1.0
    :in_ice(millionths) => F64(millionths) / F64(surface_level)
    :on_ground(_) => 0.0
  }
}

fn place_at(level: F64) -> Place {
  claim result is not :on_ground(_)

  millionths = (level * F64(surface_level)).round().to_int_clamped(1, surface_level)
  if millionths == surface_level { :on_ice } else { :in_ice(millionths) }
}

// Returns the position that a carried stone reaches in a step, which may be past the valley's end.
fn Stone.drift(self, motion: Motion) -> Int {
  claim if result < @position { flow.ran_up(motion, @position / per_cell) }
  claim if result > @position { flow.ran_down(motion, @position / per_cell) }

  share = F64(@position % per_cell) / F64(per_cell)
  cells = motion.travel(@cell(), share) * flow.speed_at(@level())
  distance = (cells * F64(per_cell)).round().to_int() else panic("ice moves a finite distance")

  // The valley's head is a wall, which no ice crosses.
  max(@position + distance, 0)
}

// Returns where a stone is after a step in which the ice moved by `motion`, and the weather then
// left it as `ice`.
pub fn Stone.after_step(self, motion: Motion, ice: Ice, year: Year) -> Stone {
  claim is_supported(result, ice.thickness)

  // A stone only moves the way that ice crossed an edge of its cell.
  claim if result.position < @position { flow.ran_up(motion, @position / per_cell) }
  claim if result.position > @position { flow.ran_down(motion, @position / per_cell) }

  // A stone on the ground stays as it is, unless 10 m of ice covers it and takes it in where it
  // lies.
  claim if @place is :on_ground(_) and result != self {
    result.position == @position and result.place is :in_ice(_) and is_overrun(self, ice.thickness)
  }

  claim may_become(self, result, year)

  // A stone becomes a deposit only by being carried to where the ice is all but gone, and it's
  // dated to that year.
  claim if result != self and result.place is :on_ground(:deposited(date)) {
    date == year and @place is not :on_ground(_) and ice.thickness[result.cell()] < per_meter
  }

  if @place is :on_ground(arrival) {
    is_plucked = arrival is not :reached_foot and ice.thickness[@cell()] >= plucking_thickness
    return if is_plucked {
      Stone { position: @position, place: :in_ice(plucked_level) }
    } else {
      self
    }
  }

  position = Position.of(@drift(motion))
    else return Stone { position: valley_end - 1, place: :on_ground(:reached_foot) }
  cell = position / per_cell
  if ice.thickness[cell] < carrying_thickness {
    return Stone { position, place: :on_ground(:deposited(year)) }
  }

  // The weather only adds or takes ice at the top, so it leaves a stone's meters above the bed as
  // they were. Snow buries it, and melting brings the surface down to it.
  meters = motion.meters_above_bed(cell, @level())
  Stone { position, place: place_at(meters / ice.meters(cell)) }
}

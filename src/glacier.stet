// A glacier in its valley, which starts bare and is taken through the history a year at a time.
import ./flow { Motion, Terrain, ticks_per_year }
import ./ice { Ice }
import ./rockfall { Fall }
import ./stone { Stone, is_overrun, is_supported, may_become, position_at }
import ./valley { Valley, Year, cell_count }
import ./valley_file { Scenario }
import ./weather { Weather }

pub type Glacier {
  pub readonly valley: Valley,
  pub readonly terrain: Terrain,
  pub readonly year: Year,  // the one that's about to begin
  pub readonly ice: Ice,
  pub readonly falls: List<Fall>,
  pub readonly stones: List<Stone?>,  // one for each fall, which is none until it happens
}
  claim @stones.size == @falls.size
  claim every index in 0..@stones.size {
    (@stones[index] is not none) == (@falls[index].year <= @year)
  }
  claim all_supported(@stones, @ice.thickness)

  // A stone lies where it fell until the ice takes it, and a deposit's date is from after its fall.
  claim every index in 0..@stones.size {
    if @stones[index] is some(stone) { fits_fall(stone, @falls[index], @year, @terrain.cell_width) }
  }

spec fn fits_fall(stone: Stone, fall: Fall, year: Int, cell_width: F64) -> Bool {
  match stone.place {
    :on_ground(:fell) => stone.position == position_at(fall.distance, cell_width)
    :on_ground(:deposited(date)) => fall.year <= date < year
    :on_ground(:reached_foot) | :on_ice | :in_ice(_) => true
  }
}

spec fn all_supported(stones: [Stone?], thickness: [Int]) -> Bool {
  every entry in stones {
    if entry is some(stone) { is_supported(stone, thickness) }
  }
}

// Returns the stones, along with those that are due to fall by `year`.
fn with_fallen(
  stones: [Stone?],
  falls: [Fall],
  year: Year,
  ice: Ice,
  cell_width: F64,
) -> List<Stone?> {
  List.filled_by(stones.size, index => {
    if stones[index] is not none or falls[index].year > year { return stones[index] }
    Stone.fallen_at(position_at(falls[index].distance, cell_width), ice)
  })
}

pub fn Glacier.new(scenario: Scenario) -> Glacier {
  claim identical(result.falls, scenario.falls) and identical(result.valley, scenario.valley)
  claim result.year == scenario.valley.first_year()

  (valley, falls) = (scenario.valley, scenario.falls)
  terrain = Terrain { bed: valley.bed(), cell_width: valley.cell_width() }
  (year, ice) = (valley.first_year(), Ice.new())
  unfallen: List<Stone?> = List.filled(falls.size, none)
  stones = with_fallen(unfallen, falls, year, ice, terrain.cell_width)
  Glacier { valley, terrain, year, ice, falls, stones }
}

// Only `pass_year` changes a glacier, and it goes by nothing else. So if two begin alike, they stay
// alike.
pub proof fn landmarks_and_notes_are_ignored(one: Scenario, other: Scenario) {
  require identical(one.valley, other.valley) and identical(one.falls, other.falls)

  claim identical(Glacier(one), Glacier(other))
}

pub fn Glacier.weather(self) -> Weather {
  Weather { climate: @valley.climate_in(@year), foot_height: @valley.foot().height }
}

fn carry(stones: [Stone?], motion: Motion, ice: Ice, year: Year) -> List<Stone?> {
  claim result.size == stones.size
  claim every index in 0..stones.size {
    if stones[index] is some(stone) {
      result[index] == stone.after_step(motion, ice, year)
    } else {
      result[index] is none
    }
  }

  stones.map(entry => entry.map(stone => stone.after_step(motion, ice, year)))
}

pub spec fn may_follow(before: Stone?, after: Stone?, year: Int) -> Bool {
  if before is some(was) { after is some(stone) and may_become(was, stone, year) }
}

// The next four are about the steps that `pass_year` has taken so far.
spec fn has_run_up() -> Bool {
  any flow.step(_, _, _) returned motion { motion.crossed.any(meters => meters < 0.0) }
}

spec fn has_overrun(stone: Stone) -> Bool {
  any carry(_, _, ice, _) returned _ { is_overrun(stone, ice.thickness) }
}

// A stone has gone toward the head only if some ice did, and has left the ground only if it was
// overrun there.
spec fn is_outcome(before: Stone?, after: Stone?) -> Bool {
  if before is some(was) {
    after is some(stone)
      and (stone.position >= was.position or has_run_up())
      and (stone == was or was.place is not :on_ground(_) or has_overrun(was))
  }
}

spec fn is_as_carried(stones: [Stone?], at_first: [Stone?]) -> Bool {
  if carry called { last carry returned carried and carried == stones } else { stones == at_first }
}

// `follow` is told of each step: how the ice moved, how the weather then left it, and where the
// stones are.
pub fn Glacier.pass_year(edit self, follow: fn(Motion, Ice, [Stone?])) {
  require @year < @valley.last_year()
  claim @ice.snowed >= old @ice.snowed and @ice.melted >= old @ice.melted
  claim @ice.departed >= old @ice.departed
  claim identical(self, Glacier { ..old self, year: old @year + 1, ice: @ice, stones: @stones })

  // Only the steps move a stone: each takes the stones as the one before left them.
  claim carry.calls.size == flow.step.calls.size
  claim before carry(stones, motion, _, _) {
    is_as_carried(stones, old @stones)
      and last flow.step returned moved
      and identical(moved, motion)
  }

  claim last carry returned carried and every index in 0..@stones.size {
    (old @stones)[index] is none or @stones[index] == carried[index]
  }

  // A stone that lies still keeps its place and its date.
  claim every index in 0..@stones.size {
    may_follow((old @stones)[index], @stones[index], old @year)
  }

  claim every index in 0..@stones.size { is_outcome((old @stones)[index], @stones[index]) }

  // A new stone lands where the file says.
  claim every index in 0..@stones.size {
    if (old @stones)[index] is none and @stones[index] is some(stone) {
      stone.position == position_at(@falls[index].distance, @terrain.cell_width)
        and stone.place is :on_ice | :on_ground(:fell)
    }
  }

  weather = @weather()
  var ticks_left = ticks_per_year
  while ticks_left > 0 {
    invariant is_as_carried(@stones, old @stones)
    invariant ticks_left == ticks_per_year or carry called
    invariant every index in 0..@stones.size {
      may_follow((old @stones)[index], @stones[index], @year)
    }

    invariant every index in 0..@stones.size { is_outcome((old @stones)[index], @stones[index]) }

    motion = flow.step(edit @ice, @terrain, ticks_left)
    weather.act_on(edit @ice, @terrain.bed, motion.years())
    @stones = carry(@stones, motion, @ice, @year)
    follow(motion, @ice, @stones)
    ticks_left -= motion.ticks
  }

  @year += 1
  @stones = with_fallen(@stones, @falls, @year, @ice, @terrain.cell_width)
}

// Returns how far down the valley the ice reaches, in meters.
pub fn Glacier.front(self) -> F64 {
  last = @ice.thickness.find_last_where(amount => amount > 0) else return 0.0
  (F64(last) + @ice.share_covered(last, max(last - 1, 0))) * @terrain.cell_width
}

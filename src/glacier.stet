// A glacier in its valley, which starts bare and is taken through the history a year at a time.
import ./flow { Motion, Terrain, ticks_per_year }
import ./ice { Ice }
import ./rockfall { Fall }
import ./stone { Stone, is_supported, position_at }
import ./valley { Valley, Year, cell_count }
import ./valley_file { Scenario }
import ./weather { Weather }

pub type Glacier {
  pub readonly valley: Valley,
  pub readonly terrain: Terrain,
  pub readonly year: Year,  // the one that's about to begin
  pub readonly ice: Ice,
  pub readonly falls: List<Fall>,
  pub readonly stones: List<Stone?>,  // one for each fall, which is none until it happens
}
  claim @stones.size == @falls.size
  claim every index in 0..@stones.size {
    (@stones[index] is not none) == (@falls[index].year <= @year)
  }
  claim all_supported(@stones, @ice.thickness)

spec fn all_supported(stones: [Stone?], thickness: [Int]) -> Bool {
  every entry in stones {
    if entry is some(stone) { is_supported(stone, thickness) }
  }
}

// Returns the stones, along with those that are due to fall by `year`.
fn with_fallen(
  stones: [Stone?],
  falls: [Fall],
  year: Year,
  ice: Ice,
  cell_width: F64,
) -> List<Stone?> {
  List.filled_by(stones.size, index => {
    if stones[index] is not none or falls[index].year > year { return stones[index] }
    Stone.fallen_at(position_at(falls[index].distance, cell_width), ice)
  })
}

pub fn Glacier.new(scenario: Scenario) -> Glacier {
  (valley, falls) = (scenario.valley, scenario.falls)
  terrain = Terrain { bed: valley.bed(), cell_width: valley.cell_width() }
  (year, ice) = (valley.first_year(), Ice.new())
  unfallen: List<Stone?> = List.filled(falls.size, none)
  stones = with_fallen(unfallen, falls, year, ice, terrain.cell_width)
  Glacier { valley, terrain, year, ice, falls, stones }
}

pub fn Glacier.weather(self) -> Weather {
  Weather { climate: @valley.climate_in(@year), foot_height: @valley.foot().height }
}

// `follow` is told of each step: how the ice moved, and how the weather then left it.
pub fn Glacier.pass_year(edit self, follow: fn(Motion, Ice)) {
  require @year < @valley.last_year()
  claim @ice.snowed >= old @ice.snowed and @ice.melted >= old @ice.melted
  claim @ice.departed >= old @ice.departed

  weather = @weather()
  var ticks_left = ticks_per_year
  while ticks_left > 0 {
    motion = flow.step(edit @ice, @terrain, ticks_left)
    weather.act_on(edit @ice, @terrain.bed, motion.years())
    @stones = @stones.map(entry => entry.map(stone => stone.after_step(motion, @ice, @year)))
    follow(motion, @ice)
    ticks_left -= motion.ticks
  }

  @year += 1
  @stones = with_fallen(@stones, @falls, @year, @ice, @terrain.cell_width)
}

// Returns how far down the valley the ice reaches, in meters. The last cell counts in part, by how
// thick it is beside the one above, so that the front moves smoothly.
pub fn Glacier.front(self) -> F64 {
  last = @ice.thickness.find_last_where(amount => amount > 0) else return 0.0
  thickness = @ice.meters(last)
  full = max(thickness, @ice.meters(max(last - 1, 0)) * 0.75)
  (F64(last) + thickness / full) * @terrain.cell_width
}

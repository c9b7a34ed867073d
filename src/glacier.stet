// A glacier in its valley, which starts bare and is taken through the history a year at a time.
import ./flow { Terrain, ticks_per_year }
import ./ice { Ice }
import ./valley { Valley, Year, cell_count }
import ./weather { Weather }

pub type Glacier {
  pub readonly valley: Valley,
  pub readonly terrain: Terrain,
  pub readonly year: Year,  // the one that's about to begin
  pub readonly ice: Ice,
}

pub fn Glacier.new(valley: Valley) -> Glacier {
  terrain = Terrain { bed: valley.bed(), cell_width: valley.cell_width() }
  Glacier { valley, terrain, year: valley.first_year(), ice: Ice.new() }
}

pub fn Glacier.weather(self) -> Weather {
  Weather { climate: @valley.climate_in(@year), foot_height: @valley.foot().height }
}

pub fn Glacier.pass_year(edit self) {
  require @year < @valley.last_year()
  claim @ice.snowed >= old @ice.snowed and @ice.melted >= old @ice.melted
  claim @ice.departed >= old @ice.departed

  weather = @weather()
  var ticks_left = ticks_per_year
  while ticks_left > 0 {
    motion = flow.step(edit @ice, @terrain, ticks_left)
    weather.act_on(edit @ice, @terrain.bed, motion.years())
    ticks_left -= motion.ticks
  }

  @year += 1
}

// Returns how far down the valley the ice reaches, in meters. The last cell counts in part, by how
// thick it is beside the one above, so that the front moves smoothly.
pub fn Glacier.front(self) -> F64 {
  last = @ice.thickness.find_last_where(amount => amount > 0) else return 0.0
  thickness = @ice.meters(last)
  full = max(thickness, @ice.meters(max(last - 1, 0)) * 0.75)
  (F64(last) + thickness / full) * @terrain.cell_width
}

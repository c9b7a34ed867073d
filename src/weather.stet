// Snow falls evenly on the valley, and ice melts faster the lower its surface is.
import ./ice { Ice, from_meters }
import ./valley { Climate, cell_count }

const cooling_per_meter = 0.0065  // °C for each meter of height
const melt_per_degree = 1.6       // meters of ice a year, for each °C of summer warmth

// A year's climate, with the height at which its warmth was measured.
pub data Weather { climate: Climate, foot_height: F64 }

fn Weather.yearly_thaw(self, height: F64) -> F64 {
  warmth = @climate.warmth - cooling_per_meter * (height - @foot_height)
  melt_per_degree * max(warmth, 0.0)
}

// Returns the height above which more snow falls than melts, or none if no snow falls.
pub fn Weather.snow_line(self) -> F64? {
  if @climate.snowfall == 0.0 { return none }

  @foot_height + (@climate.warmth - @climate.snowfall / melt_per_degree) / cooling_per_meter
}

pub fn Weather.act_on(self, edit ice: Ice, bed: [F64], years: F64) {
  claim ice.snowed >= old ice.snowed and ice.melted >= old ice.melted
  claim ice.departed == old ice.departed

  snow = from_meters(@climate.snowfall * years)
  for cell in 0..cell_count {
    ice.weather(cell, snow, from_meters(@yearly_thaw(bed[cell] + ice.meters(cell)) * years))
  }
}

test "ice gathers on high ground, and melts on low ground" {
  weather = Weather { climate: Climate { snowfall: 2.0, warmth: 6.5 }, foot_height: 500.0 }
  var ice = Ice.new(), bed = List.filled(cell_count, 500.0)
  bed[0] = 2000.0
  bed[1] = 1400.0
  weather.act_on(edit ice, bed, 0.5)
  expect ice.thickness[..3] == [1_000_000, 480_000, 0]
  expect weather.yearly_thaw(weather.snow_line() else 0.0).is_near(2.0, 1e-9)
}

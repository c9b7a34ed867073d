// What the ranger supplies: a valley's side profile, and its history of snowfall and warmth.

// The valley is simulated as this many columns of equal width, numbered from its head.
pub const cell_count = 120

pub type Cell = Int where 0 <= it < cell_count
pub type Year = Int where -100_000 <= it <= 100_000

// A point of the side profile, in meters from the valley's head and above the sea.
pub data GroundPoint { distance: F64, height: F64 }

// Snowfall is in meters of ice a year, and warmth is the summer's °C at the valley's foot.
pub data Climate { snowfall: F64, warmth: F64 }
pub data ClimatePoint { year: Year, climate: Climate }

// Both lists are in strictly rising order, of distance and of year.
pub data Valley { title: Text, profile: List<GroundPoint>, history: List<ClimatePoint> }
  where profile.size >= 2, history.size >= 2

pub fn Valley.foot(self) -> GroundPoint { @profile[@profile.size - 1] }
pub fn Valley.length(self) -> F64 { @foot().distance }
pub fn Valley.cell_width(self) -> F64 { @length() / F64(cell_count) }
pub fn Valley.first_year(self) -> Year { @history[0].year }
pub fn Valley.last_year(self) -> Year { @history[@history.size - 1].year }

pub fn blend(from: F64, to: F64, share: F64) -> F64 { from + (to - from) * share }

// Returns the height of the ground in the middle of each cell.
pub fn Valley.bed(self) -> List<F64> {
  List.filled_by(cell_count, cell => {
    distance = (F64(cell) + 0.5) * @cell_width()
    next = @profile.partition_point(point => point.distance < distance)
    (before, after) = (@profile[next - 1], @profile[next])
    share = (distance - before.distance) / (after.distance - before.distance)
    blend(before.height, after.height, share)
  })
}

// The climate changes evenly from one point of the history to the next.
pub fn Valley.climate_in(self, year: Year) -> Climate {
  require @first_year() <= year <= @last_year()

  next = max(@history.partition_point(point => point.year < year), 1)
  (before, after) = (@history[next - 1], @history[next])
  share = F64(year - before.year) / F64(after.year - before.year)
  Climate {
    snowfall: blend(before.climate.snowfall, after.climate.snowfall, share),
    warmth: blend(before.climate.warmth, after.climate.warmth, share),
  }
}

// When and where stones fall into the valley.
import ./valley { Valley, Year, blend }

// A stone with a name is a marked one, whose story is told.
pub data Fall { year: Year, distance: F64, name: Text? = none }

pub type StoneCount = Int where 0 <= it <= 10_000

// Steps of the golden ratio fill a stretch evenly over any run of years. Random places would
// leave chance clumps, which could pass for ridges.
const golden_ratio = 0.6180339887498949

// Returns the year in which `part` of `whole` equal parts of the history have passed.
fn year_at(valley: Valley, part: Int, whole: Int) -> Year {
  valley.first_year() + (valley.last_year() - valley.first_year()) * part / whole
}

// Spreads stones evenly over the history, and over a stretch of the valley.
pub fn scatter(valley: Valley, from: F64, to: F64, count: StoneCount) -> List<Fall> {
  List.filled_by(count, index => Fall {
    year: year_at(valley, index, count),
    distance: blend(from, to, (F64(index) * golden_ratio + 0.5).floor_mod(1.0)),
  })
}

// These two are for a file that doesn't say.
pub fn usual_rockfall(valley: Valley) -> List<Fall> {
  scatter(valley, valley.length() * 0.03, valley.length() * 0.3, 300)
}

pub fn usual_marked_stones(valley: Valley) -> List<Fall> {
  names = ["A", "B", "C"]
  List.filled_by(names.size, index => Fall {
    year: year_at(valley, index + 1, 5),
    distance: valley.length() * 0.08,
    name: names[index],
  })
}

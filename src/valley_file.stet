// Reads the ranger's file, which has one fact on each line. README.md describes it.
import ./valley { Climate, ClimatePoint, GroundPoint, Valley, Year }

// A mistake has no line when it's about the file as a whole.
pub data Mistake { line: Int?, message: Text }

type BadLine { message: Text }

const min_length = 100.0

// These ranges are far wider than any real valley needs.
table Quantity | low: F64 | high: F64   | unit: Str {
  distance     | 0.0      | 1_000_000.0 | "meters"
  height       | -1000.0  | 10_000.0    | "meters"
  snowfall     | 0.0      | 50.0        | "meters a year"
  warmth       | -50.0    | 50.0        | "°C"
}

fn Quantity.parse(self, word: Str) -> F64 {
  if word.to_float() is some(number) and @low <= number <= @high { return number }
  fail BadLine { message: "the {@name} must be a number from {@low} to {@high} ({@unit})" }
}

fn parse_year(word: Str) -> Year {
  if word.to_int() is some(number) and Year.of(number) is some(year) { return year }
  fail BadLine { message: "the year must be a whole number from -100000 to 100000" }
}

// Joins the words of a title or a name, which end up in the picture and on the terminal.
fn parse_name(words: [Str]) -> Text {
  name = words.join(" ")
  if name.chars.any(char => char.is_unsafe_to_print() or Int(char) is 0xFFFE | 0xFFFF) {
    fail BadLine { message: "there's a character that can't be printed" }
  }

  name
}

type Draft {
  title: Text? = none,
  profile: List<GroundPoint> = [],
  history: List<ClimatePoint> = [],
}

fn Draft.set_title(edit self, words: [Str]) {
  if words.is_empty() { fail BadLine { message: "expected: title WORDS" } }
  if @title is not none { fail BadLine { message: "there's a title already" } }
  @title = parse_name(words)
}

fn Draft.add_ground(edit self, words: [Str]) {
  [distance_word, height_word] = words
    else fail BadLine { message: "expected: ground DISTANCE HEIGHT" }
  distance = Quantity.distance.parse(distance_word)
  if @profile.last() is some(previous) {
    if distance <= previous.distance {
      fail BadLine { message: "each distance must be greater than the one before" }
    }
  } else if distance != 0.0 {
    fail BadLine { message: "the ground must begin at distance 0, the valley's head" }
  }

  @profile.push(GroundPoint { distance, height: Quantity.height.parse(height_word) })
}

fn Draft.add_climate(edit self, words: [Str]) {
  [year_word, snowfall, warmth] = words
    else fail BadLine { message: "expected: climate YEAR SNOWFALL WARMTH" }
  year = parse_year(year_word)
  if @history.last() is some(previous) and year <= previous.year {
    fail BadLine { message: "each year must be later than the one before" }
  }

  climate = Climate {
    snowfall: Quantity.snowfall.parse(snowfall),
    warmth: Quantity.warmth.parse(warmth),
  }

  @history.push(ClimatePoint { year, climate })
}

fn Draft.add_line(edit self, line: Str) {
  words = line.words().list()
  keyword = words.first() else return
  if keyword.starts_with("#") { return }

  match keyword {
    "title" => @set_title(words[1..])
    "ground" => @add_ground(words[1..])
    "climate" => @add_climate(words[1..])
    else => fail BadLine { message: "a line must begin with title, ground or climate" }
  }
}

fn file_mistake(message: Str) -> Mistake { Mistake { line: none, message } }

fn Draft.finish(self) -> Valley {
  if @profile.size < 2 {
    fail file_mistake("the valley needs at least two ground lines")
  }

  if @history.size < 2 {
    fail file_mistake("the history needs at least two climate lines")
  }

  valley = Valley {
    title: @title else "The glacier's conveyor belt",
    profile: @profile,
    history: @history,
  }

  if valley.length() < min_length {
    fail file_mistake("the valley must be at least {min_length} meters long")
  }

  if valley.foot().height > @profile[0].height {
    fail file_mistake("the valley's foot is above its head: list the ground from the top down")
  }

  valley
}

pub fn parse(text: Str) -> Valley {
  var draft = Draft {}
  for index, line in text.trim_prefix("\u{FEFF}").lines() {
    draft.add_line(line) catch e { fail Mistake { line: index + 1, message: e.message } }
  }

  draft.finish()
}

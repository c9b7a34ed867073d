// Reads the ranger's file, which has one fact on each line. README.md describes it.
import ./landmarks { Landmark, cell_at_distance }
import ./notes { Note }
import ./rockfall { Fall, StoneCount }
import ./valley { Climate, ClimatePoint, GroundPoint, Valley, Year }

// The landmarks are in order from the head down.
pub data Scenario {
  valley: Valley,
  falls: List<Fall>,
  landmarks: List<Landmark>,
  notes: List<Note>,
}

// A mistake has no line when it's about the file as a whole.
pub data Mistake { line: Int?, message: Text }

type BadLine { message: Text }

const min_length = 100.0
const max_landmarks = 12
const max_landmark_characters = 30
const max_notes = 20
const max_note_characters = 160

// These ranges are far wider than any real valley needs.
table Quantity | low: F64 | high: F64   | unit: Str {
  distance     | 0.0      | 1_000_000.0 | "meters"
  height       | -1000.0  | 10_000.0    | "meters"
  snowfall     | 0.0      | 50.0        | "meters a year"
  warmth       | -50.0    | 50.0        | "°C"
}

fn Quantity.parse(self, word: Str) -> F64 {
  if word.to_float() is some(number) and @low <= number <= @high { return number }
  fail BadLine { message: "the {@name} must be a number from {@low} to {@high} ({@unit})" }
}

fn parse_year(word: Str) -> Year {
  if word.to_int() is some(number) and Year.of(number) is some(year) { return year }
  fail BadLine { message: "the year must be a whole number from -100000 to 100000" }
}

// Joins the words of a title, a name or a note, which end up in the picture and on the terminal.
fn parse_name(words: [Str]) -> Text {
  name = words.join(" ")
  if name.chars.any(char => char.is_unsafe_to_print() or Int(char) is 0xFFFE | 0xFFFF) {
    fail BadLine { message: "there's a character that can't be printed" }
  }

  name
}

type Draft {
  title: Text? = none,
  profile: List<GroundPoint> = [],
  history: List<ClimatePoint> = [],
}

fn Draft.set_title(edit self, words: [Str]) {
  if words.is_empty() { fail BadLine { message: "expected: title WORDS" } }
  if @title is not none { fail BadLine { message: "there's a title already" } }
  @title = parse_name(words)
}

fn Draft.add_ground(edit self, words: [Str]) {
  [distance_word, height_word] = words
    else fail BadLine { message: "expected: ground DISTANCE HEIGHT" }
  distance = Quantity.distance.parse(distance_word)
  if @profile.last() is some(previous) {
    if distance <= previous.distance {
      fail BadLine { message: "each distance must be greater than the one before" }
    }
  } else if distance != 0.0 {
    fail BadLine { message: "the ground must begin at distance 0, the valley's head" }
  }

  @profile.push(GroundPoint { distance, height: Quantity.height.parse(height_word) })
}

fn Draft.add_climate(edit self, words: [Str]) {
  [year_word, snowfall, warmth] = words
    else fail BadLine { message: "expected: climate YEAR SNOWFALL WARMTH" }
  year = parse_year(year_word)
  if @history.last() is some(previous) and year <= previous.year {
    fail BadLine { message: "each year must be later than the one before" }
  }

  climate = Climate {
    snowfall: Quantity.snowfall.parse(snowfall),
    warmth: Quantity.warmth.parse(warmth),
  }

  @history.push(ClimatePoint { year, climate })
}

fn file_mistake(message: Str) -> Mistake { Mistake { line: none, message } }

fn Draft.finish(self) -> Valley {
  if @profile.size < 2 {
    fail file_mistake("the valley needs at least two ground lines")
  }

  if @history.size < 2 {
    fail file_mistake("the history needs at least two climate lines")
  }

  valley = Valley {
    title: @title else "The glacier's conveyor belt",
    profile: @profile,
    history: @history,
  }

  if valley.length() < min_length {
    fail file_mistake("the valley must be at least {min_length} meters long")
  }

  if valley.foot().height > @profile[0].height {
    fail file_mistake("the valley's foot is above its head: list the ground from the top down")
  }

  valley
}

fn parse_distance_in(valley: Valley, word: Str) -> F64 {
  distance = Quantity.distance.parse(word)
  if distance > valley.length() {
    fail BadLine { message: "the valley is only {valley.length()} meters long" }
  }

  distance
}

fn parse_year_in(valley: Valley, word: Str) -> Year {
  year = parse_year(word)
  if not (valley.first_year() <= year <= valley.last_year()) {
    fail BadLine { message: "the history runs from {valley.first_year()} to {valley.last_year()}" }
  }

  year
}

fn parse_rockfall(valley: Valley, words: [Str]) -> List<Fall> {
  [from_word, to_word, count_word] = words
    else fail BadLine { message: "expected: rockfall FROM TO STONES" }
  (from, to) = (parse_distance_in(valley, from_word), parse_distance_in(valley, to_word))
  if from > to {
    fail BadLine { message: "the smaller distance must come first" }
  }

  if count_word.to_int() is some(number) and StoneCount.of(number) is some(count) {
    return rockfall.scatter(valley, from, to, count)
  }

  fail BadLine { message: "the number of stones must be a whole number from 0 to 10000" }
}

fn parse_marked_stone(valley: Valley, words: [Str]) -> Fall {
  if words.size < 3 {
    fail BadLine { message: "expected: stone YEAR DISTANCE NAME" }
  }

  year = parse_year_in(valley, words[0])
  Fall { year, distance: parse_distance_in(valley, words[1]), name: parse_name(words[2..]) }
}

fn parse_landmark(valley: Valley, words: [Str]) -> Landmark {
  if words.size < 2 { fail BadLine { message: "expected: landmark DISTANCE NAME" } }

  distance = parse_distance_in(valley, words[0]) + 0.0  // Adding 0 turns -0 into 0.
  name = parse_name(words[1..])
  if name.char_count() > max_landmark_characters {
    fail BadLine {
      message: "a landmark's name may have up to {max_landmark_characters} characters",
    }
  }

  Landmark { name, distance, cell: cell_at_distance(distance, valley.length()) }
}

fn parse_note(valley: Valley, words: [Str], earlier: [Note]) -> Note {
  if words.size < 3 { fail BadLine { message: "expected: note FROM TO WORDS" } }

  (first_year, last_year) = (parse_year_in(valley, words[0]), parse_year_in(valley, words[1]))
  if first_year > last_year { fail BadLine { message: "the earlier year must come first" } }

  note = Note { first_year, last_year, words: parse_name(words[2..]) }
  if note.words.char_count() > max_note_characters {
    fail BadLine { message: "a note may have up to {max_note_characters} characters" }
  }

  if earlier.first_where(each => each.shares_a_year(note)) is some(other) {
    years = "{other.first_year} to {other.last_year}"
    fail BadLine { message: "this shares a year with the note for {years}" }
  }

  note
}

type Keyword = title | ground | climate | rockfall | stone | landmark | note

// Passes on the keyword and the other words of each line that isn't blank or a comment.
fn each_fact(text: Str, handle: fn(Keyword, [Str]) fails BadLine) {
  for index, line in text.trim_prefix("\u{FEFF}").lines() {
    words = line.words().list()
    if words.is_empty() or words[0].starts_with("#") { continue }

    keyword = Keyword.from_name(words[0]) else fail Mistake {
      line: index + 1,
      message: "a line must begin with title, ground, climate, rockfall, stone, landmark or note",
    }

    handle(keyword, words[1..]) catch e { fail Mistake { line: index + 1, message: e.message } }
  }
}

fn parse_valley(text: Str) -> Valley {
  var draft = Draft {}
  each_fact(text, (keyword, words) => match keyword {
    :title => draft.set_title(words)
    :ground => draft.add_ground(words)
    :climate => draft.add_climate(words)
    :rockfall | :stone | :landmark | :note => {}
  })

  draft.finish()
}

pub fn parse(text: Str) -> Scenario {
  valley = parse_valley(text)

  // The rest is read in a second pass, since it has to fit the whole valley and its history.
  var plain = List<Fall>(), marked = List<Fall>(), has_rockfall = false
  var landmarks = List<Landmark>(), notes = List<Note>()
  each_fact(text, (keyword, words) => match keyword {
    :rockfall => {
      plain.append(parse_rockfall(valley, words))
      has_rockfall = true
    }
    :stone => marked.push(parse_marked_stone(valley, words))
    :landmark => {
      if landmarks.size == max_landmarks {
        fail BadLine { message: "a valley may have up to {max_landmarks} landmarks" }
      }

      landmarks.push(parse_landmark(valley, words))
    }
    :note => {
      if notes.size == max_notes {
        fail BadLine { message: "a valley may have up to {max_notes} notes" }
      }

      notes.push(parse_note(valley, words, notes))
    }
    :title | :ground | :climate => {}
  })

  if not has_rockfall { plain = rockfall.usual_rockfall(valley) }
  if marked.is_empty() { marked = rockfall.usual_marked_stones(valley) }

  landmarks.sort_by(landmark => landmark.distance)
  Scenario { valley, falls: plain + marked, landmarks, notes }
}

const smallest = "ground 0 900\nground 1200 300\nclimate 1900 2 4\nclimate 1910 3 6\n"

test "the ground and the climate change evenly between their points" {
  valley = parse(smallest + "climate 1914 1 6").valley
  bed = valley.bed()
  expect bed.size == 120 and bed[0].is_near(897.5, 1e-9) and bed[119].is_near(302.5, 1e-9)
  expect valley.climate_in(1900) == Climate { snowfall: 2.0, warmth: 4.0 }
  expect valley.climate_in(1905) == Climate { snowfall: 2.5, warmth: 5.0 }
  expect valley.climate_in(1913) == Climate { snowfall: 1.5, warmth: 6.0 }
  expect valley.climate_in(1914) == Climate { snowfall: 1.0, warmth: 6.0 }
}

test "comments, blank lines and a Windows editor's marks are skipped" {
  valley = parse("\u{FEFF}# Ours\r\n\r\n  title\tValley  #2\r\n" + smallest).valley
  expect valley.title == "Valley #2"
}

test "stones fall where and when the file says" {
  falls = parse("stone 1910 1200 Big Ann\nrockfall 100 300 5\n" + smallest).falls
  expect falls.map(fall => fall.year) == [1900, 1902, 1904, 1906, 1908, 1910]
  expect falls[..5].all(fall => 100.0 <= fall.distance <= 300.0 and fall.name is none)
  expect falls[5] == Fall { year: 1910, distance: 1200.0, name: "Big Ann" }
}

test "a file that names no stones gets the usual ones" {
  expect parse(smallest).falls.size == 303
  expect parse(smallest + "rockfall 0 0 0").falls.map(fall => fall.name else "") == ["A", "B", "C"]
}

fn mistake_in(text: Str) -> Text {
  _ = parse(text) catch e {
    return if e.line is some(line) { "{line}: {e.message}" } else { e.message }
  }

  "no mistake"
}

test "a bad line is refused with its number" {
  for (line, message) in [
    ("ground 1300", "expected: ground DISTANCE HEIGHT"),
    ("ground 1200 200", "each distance must be greater than the one before"),
    ("ground 1e7 200", "the distance must be a number from 0 to 1000000 (meters)"),
    ("ground 1300 nan", "the height must be a number from -1000 to 10000 (meters)"),
    ("climate 1920 2", "expected: climate YEAR SNOWFALL WARMTH"),
    ("climate 1910 2 4", "each year must be later than the one before"),
    ("climate 100001 2 4", "the year must be a whole number from -100000 to 100000"),
    ("climate 1920 -1 4", "the snowfall must be a number from 0 to 50 (meters a year)"),
    ("climate 1920 2 hot", "the warmth must be a number from -50 to 50 (°C)"),
    ("title", "expected: title WORDS"),
    ("title a\u{1}b", "there's a character that can't be printed"),
    ("rockfall 0 300", "expected: rockfall FROM TO STONES"),
    ("rockfall 300 0 9", "the smaller distance must come first"),
    ("rockfall 0 1201 9", "the valley is only 1200 meters long"),
    ("rockfall 0 300 10001", "the number of stones must be a whole number from 0 to 10000"),
    ("stone 1905 80", "expected: stone YEAR DISTANCE NAME"),
    ("stone 1911 80 Ann", "the history runs from 1900 to 1910"),
    ("landmark 80", "expected: landmark DISTANCE NAME"),
    ("landmark -1 Hut", "the distance must be a number from 0 to 1000000 (meters)"),
    ("landmark 1200.5 Hut", "the valley is only 1200 meters long"),
    ("landmark 80 {"é".repeat(31)}", "a landmark's name may have up to 30 characters"),
    ("landmark 80 a\u{1}b", "there's a character that can't be printed"),
    ("note 1900 1905", "expected: note FROM TO WORDS"),
    ("note 1899 1905 Hi", "the history runs from 1900 to 1910"),
    ("note 1905 1911 Hi", "the history runs from 1900 to 1910"),
    ("note 1905 1904 Hi", "the earlier year must come first"),
    ("note 1905 1905 {"é".repeat(161)}", "a note may have up to 160 characters"),
    ("note 1905 1905 a\u{1}b", "there's a character that can't be printed"),
    (
      "glacier 3",
      "a line must begin with title, ground, climate, rockfall, stone, landmark or note",
    ),
  ] {
    expect mistake_in(smallest + line) == "5: {message}"
  }

  expect mistake_in("title a\ntitle b") == "2: there's a title already"
  expect mistake_in("ground 5 900") == "1: the ground must begin at distance 0, the valley's head"
}

test "up to 12 landmarks are read from the head down, with ties in the file's order" {
  lines =
    "landmark 1200 Gate\nlandmark 300 Pine\nlandmark -0 {"é".repeat(30)}\nlandmark 300 A  <b>\n"
  expect parse(lines + smallest).landmarks.map(each => "{each.name} {each.distance} {each.cell}")
    == ["{"é".repeat(30)} 0 0", "Pine 300 30", "A <b> 300 30", "Gate 1200 119"]
  expect parse(smallest + lines.repeat(3)).landmarks.size == 12
  expect mistake_in(smallest + lines.repeat(4)) == "17: a valley may have up to 12 landmarks"
}

test "up to 20 notes are read, in any order" {
  notes = parse("note 1906 1910 {"é".repeat(160)}\nnote 1900 1905 Ice  & <snow>\n" + smallest).notes
  expect notes[0].words.char_count() == 160
  expect notes[1] == Note { first_year: 1900, last_year: 1905, words: "Ice & <snow>" }

  longer = smallest + "climate 2000 2 4\n"
  lines = List.filled_by(21, index => "note {1950 - index} {1950 - index} Hi\n")
  expect parse(longer + lines[..20].join("")).notes.size == 20
  expect mistake_in(longer + lines.join("")) == "26: a valley may have up to 20 notes"
}

test "of two notes that share a year, the later line is refused" {
  (first, last) = (each(1900..=1910), each(1900..=1910))
  if first > last { return }

  mistake = mistake_in("{smallest}note 1904 1906 A\nnote {first} {last} B")
  if [1904, 1905, 1906].any(year => first <= year <= last) {
    expect mistake == "6: this shares a year with the note for 1904 to 1906"
  } else {
    expect mistake == "no mistake"
  }
}

test "a file that doesn't describe a whole valley is refused" {
  expect mistake_in("") == "the valley needs at least two ground lines"
  expect mistake_in("ground 0 9\nground 500 1") == "the history needs at least two climate lines"
  expect mistake_in(smallest.replace("1200", "99")) == "the valley must be at least 100 meters long"
  expect mistake_in(smallest + "ground 1300 901").starts_with("the valley's foot is above its head")
}

test "a damaged file is read or refused, without a panic" (position: u16, new_byte: u8?) {
  var bytes =
    concat([smallest, "rockfall 0 300 9\nstone 1905 80 Ann\nlandmark 90 Hut\nnote 1901 1902 Hi"])
  index = Int(position) % bytes.size
  if new_byte is some(byte) { bytes[index] = byte } else { bytes.truncate(index) }
  scenario = parse(bytes.utf8_lossy()) catch _ { return }
  expect scenario.valley.bed().all(height => height.is_finite())
}

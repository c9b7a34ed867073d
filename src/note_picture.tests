import ./geometry { are_clear, is_below }
import ./lettering { key_and_labels, note_areas, sign_areas, unescaped }
import ./page { scene }
import ./playback { Movie }
import ./samples {
  Glyph, Posts, Rough, pausing_twice, ramp, record_until, scenario_of, whole_record,
}
import ./valley { Year }

fn words_of(movie: Movie, note: Int) -> Text {
  movie.children(note).map(line => unescaped(movie.text(line))).join("").replace(" ", "")
}

// Each note is up just while the clock shows one of its years, and that's for five seconds or more.
pub fn check_note_times(valley: Str, from: Year, last_year: Year) {
  movie = page.play(record_until(valley, last_year, 3, from))
  (clocks, drawn) = (page.clocks(movie), page.notes(movie))
  loop_seconds = movie.seconds else panic("it's animated")
  times = clocks.map(clock => movie.entrance(clock)) + [1.0]
  expected = scenario_of(valley).notes
    .filter(note => note.first_year <= last_year and note.last_year >= from)
  expect drawn.map(id => words_of(movie, id)) == expected.map(note => note.words.replace(" ", ""))
  for index, note in expected {
    var seconds = 0.0
    for at, clock in clocks {
      year = movie.text(clock).to_int() else panic("it's a year")
      is_due = note.first_year <= year <= note.last_year
      for time in [times[at], times[at + 1] - 1e-9] {
        expect movie.is_shown(clock, time) and movie.is_shown(drawn[index], time) == is_due
      }

      if is_due { seconds += (times[at + 1] - times[at]) * loop_seconds }
    }

    expect seconds >= 5.0
  }

  expect 50.0 <= loop_seconds <= 50.0 + 5.02 * F64(expected.size)
}

// Checks that the valley's one note is all there, and covers nothing at any time. Returns whether
// it's in the rock.
fn check_note_place(valley: Str) -> Bool {
  record = whole_record(valley, 3)
  movie = page.play(record)
  [note] = page.notes(movie) else panic("there's one note")
  expect words_of(movie, note) == scenario_of(valley).notes[0].words.replace(" ", "")
  lines = note_areas(movie, note)
  if not lines.all(line => page.is_in_scene(line)) {
    // It's between the scale of distances and the charts' titles, and the charts are on the page.
    charts_top = movie.place(movie.all("class", "plot")[0], none).y
    (end_of_scale, titles_top, charts_bottom) =
      (scene.bottom + 23.0, charts_top - 26.0, charts_top + 95.0)
    expect lines.all(line => scene.left <= line.left and line.right <= scene.right)
    expect lines.all(line => end_of_scale < line.top and line.bottom < titles_top)
    expect charts_bottom < page.height(movie)
    return false
  }

  ground = page.ground(movie)
  var taken = key_and_labels(movie) + sign_areas(movie)
  for line in lines {
    expect is_below(ground, line)
    expect taken.all(other => are_clear(line, other))
    taken.push(line)
  }

  for stone in movie.all("class", "marked") {
    for step in 0..=1000 {
      at = movie.place(stone, F64(step) / 1000.0)
      dot = Area { left: at.x - 6.0, top: at.y - 6.0, right: at.x + 6.0, bottom: at.y + 6.0 }
      expect lines.all(line => are_clear(line, dot))
    }
  }

  true
}

type Years = Int where 0 <= it <= 40
type WordLength = Int where 1 <= it <= 160

test "a note is wrapped at its spaces, and a word is only broken if it must be" {
  expect wrap("12 45 789 1234567", 52.0) == ["12 45", "789", "12345", "67"]
  expect wrap("氷河e\u{301}", 50.0) == ["氷河", "e\u{301}"]
}

test "a note keeps below a line that cuts through the rock" {
  var rock = Rock(View { bed: List.filled(cell_count, 424.0), length: 1.0, low: 0.0, high: 424.0 })
  expect rock.find_room(100.0, 400.0) == Point { x: 92.0, y: 228.0 }

  rock.leave_line([Point { x: 1160.0, y: 100.0 }, Point { x: 80.0, y: 640.0 }])
  corner = rock.find_room(100.0, 100.0) else panic("there's room")
  expect 6.0 < corner.y - (640.0 - (corner.x - 80.0) / 2.0) < 24.0
}

test "wherever notes fall among the frames, each is up in its years, and for long enough" (
  steps: [(Years, Years); 6],
  from: Years,
  cut: Years,
) {
  set_time_limit(120s)
  var lines = "", year = -250
  for index, (wait, length) in steps {
    lines = "note {year + wait} {year + wait + length} Note {index}\n{lines}"
    year += wait + length + 1
  }

  end = max(year - 1, -160)
  history = "climate -250 0 5\nclimate {end} 0 5\nrockfall 0 0 0\n"
  check_note_times(ramp(history + lines), from - 250, end - cut)
}

test "twenty notes of a year each all get their time in a long history" {
  lines = List.filled_by(20, index => "note {index * index * 10} {index * index * 10} N{index}\n")
  check_note_times(ramp("climate 0 0 5\nclimate 3610 0 5\n{lines.join("")}"), 0, 3610)
}

test "a still has its year's note, and no other" {
  valley = ramp("climate 0 4 5\nclimate 9 4 5\nnote 1 2 One <b> & two\nnote 4 4 Four")
  for (year, words) in [
    (0, ""),
    (1, "One<b>&two"),
    (2, "One<b>&two"),
    (3, ""),
    (4, "Four"),
    (9, ""),
  ] {
    still = page.still(record_until(valley, year, 15))
    expect page.notes(still).map(id => words_of(still, id)).join("") == words
  }
}

test "in any valley, a note of any words is set where it covers nothing" (
  rough: Rough,
  posts: Posts,
  glyph: Glyph,
  word_length: WordLength,
  length: WordLength,
) {
  set_time_limit(120s)
  words = "{[u8(glyph)].utf8_lossy().repeat(word_length)} ".repeat(80)
  landmarks = posts.lines(scenario_of(rough.text()).valley.length())
  _ = check_note_place("{rough.text()}{landmarks}note 3 12 {words[..length]}")
}

test "a long note is in the rock if there's room, and otherwise below the scene" {
  note = "note 0 5 {"WWWWWWW ".repeat(20)}"
  expect check_note_place(pausing_twice + note)

  history = "climate 0 3 1\nclimate 10 3 1\n{note}"
  expect check_note_place("ground 0 9\nground 900 800\nground 1200 9\n{history}")
  expect not check_note_place("ground 0 9\nground 1200 9\n{history}")
}

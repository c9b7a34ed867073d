import ./geometry { are_clear, has_point, is_below }
import ./lettering { Writing, label_areas, set_width }
import ./page { scene }
import ./playback { Movie, number_in, y_at }
import ./samples {
  Bumpy, Lasting, basin, bear, larch, left_before, lines_of, long_ramp, pausing_twice, ramp,
  record_until, returning, whole_record,
}
import ./valley { cell_count }
import ./viewing { Viewing, slack }

// Returns the wordings of a leader's label that are showing. They come between it and the next.
fn texts_showing(viewing: Viewing, leader: Int, time: F64?) -> List<page.LabelText> {
  next = viewing.movie.all("class", "leader").first_where(id => id > leader) else Int.max_value()
  page.label_texts(viewing.movie)
    .filter(text => leader < text.group < next and viewing.movie.is_shown(text.group, time))
}

fn words_of(viewing: Viewing, wording: page.LabelText) -> Text {
  "{viewing.movie.text(wording.dates)} / {viewing.movie.text(wording.count)}"
}

// Returns what the labels say while the clock shows a year.
fn labels_in(viewing: Viewing, year: Int) -> List<Text> {
  index = viewing.record.frames.find_where(frame => frame.year == year) else panic("it has a frame")
  page.label_texts(viewing.movie)
    .filter(text => viewing.movie.is_shown(text.group, viewing.times[index]))
    .map(text => words_of(viewing, text))
}

// Each ridge has a label, which points at it from one place. It's shown from when enough of its
// stones have come, and counts them until the last one has.
pub fn check_labels(viewing: Viewing) {
  leaders = viewing.movie.all("class", "leader")
  expect leaders.size == viewing.record.ridges.size
    and viewing.movie.all("class", "ridge").size == leaders.size
  for index, ridge in viewing.record.ridges {
    leader = leaders[index]
    [foot, end] = viewing.movie.corners(leader, none) else panic("a leader is one line")
    expect foot.x.is_near(viewing.x_of(ridge.middle), slack)
    expect 0.0 < foot.y - y_at(viewing.ground, foot.x) < 3.0
    viewing.each_frame((frame, time) => {
      count = left_before(frame.year, ridge, viewing.record.glacier)
      noun = if count == 1 { "stone" } else { "stones" }
      expected: List<Text> = if frame.year > ridge.last_year {
        ["{ridge.first_year} to {ridge.last_year} / ridge of {ridge.stones.with_commas()} stones"]
      } else if count >= viewing.record.min_stones {
        ["since {ridge.first_year} / ridge of {count.with_commas()} {noun} so far"]
      } else {
        []
      }

      shown = texts_showing(viewing, leader, time)
      expect shown.map(text => words_of(viewing, text)) == expected
      expect shown.all(text => viewing.movie.place(text.group, time) == end)
      expect viewing.movie.is_shown(leader, time) == not shown.is_empty()
    })
  }
}

// This goes by the picture alone: whatever a label says, the stones that it counts are lying within
// three cells of where it points, or have tumbled from there, and they never move again. Once it's
// up it stays, and its count never falls.
pub fn check_no_label_is_empty(viewing: Viewing) {
  (circles, rubble) = (viewing.circles(), viewing.rubble(none))
  cell = page.x_at(1.0 / 120.0) - scene.left
  for leader in viewing.movie.all("class", "leader") {
    x = viewing.movie.corners(leader, none)[0].x
    tumble = rubble
      .filter(at => (at.x - x).abs() < 4.0 * cell)
      .map(at => y_at(viewing.ground, at.x) - at.y)
      .max()
    var last_said = 0.0
    for time in viewing.times.filter(each => each >= viewing.movie.entrance(leader)) {
      [wording] =
        texts_showing(viewing, leader, time) else panic("a label has one wording at a time")
      said = number_in(viewing.movie.text(wording.count).words().list()[2].replace(",", ""))
      if said == last_said { continue }

      lying = circles.count(((_, circle)) => {
        at = viewing.movie.place(circle, time)
        viewing.movie.is_shown(circle, time)
          and x - 3.0 * cell < at.x < x + 3.0 * cell + (tumble else 0.0)
          and at.x == viewing.movie.place(circle, none).x
      })

      expect F64(lying) >= said >= F64(viewing.record.min_stones) and said > last_said
      last_said = said
    }
  }
}

// The width of "ridge of" and "stones" with their spaces, in the plain font at a size of 1.
const count_words_width = 6.837

// A count is in the plain font, whose digits and comma are as wide as the bold one's.
fn half_width_of_label(movie: Movie, text: page.LabelText) -> F64 {
  digits = movie.text(text.count).trim_prefix("ridge of ").trim_suffix(" stones")
  count_width = (count_words_width + set_width(digits, 1.0)) * Writing.ridge_count.size
  max(set_width(movie.text(text.dates), Writing.ridge_dates.size), count_width) / 2.0
}

// The two labels are in the scene, and are more than a space apart.
fn check_two_labels(valley: Str) {
  movie = page.still(whole_record(valley, 15))
  spans = page.label_texts(movie).map(text => {
    half = half_width_of_label(movie, text)
    [-half, half].map(x => movie.place(text.group, none, Point { x, y: 0.0 }).x)
  })

  [first, second] = spans.sorted_by(span => span[0]) else panic("there are two ridges")
  expect scene.left <= first[0] and first[1] + 5.0 < second[0] and second[1] <= scene.right
}

// Whatever a label says, it's in the scene and on plain rock, which no leader crosses. It's clear
// of all that the others ever say. Returns how many labels there are.
fn check_wordings(valley: Str, min_stones: Int) -> Int {
  movie = page.play(whole_record(valley, min_stones))
  lines = page.label_texts(movie).flat_map(text => {
    at = movie.place(text.group, none)
    label_areas(movie, text).map(line => (at, line))
  })

  ground = page.ground(movie)
  leaders = movie.all("class", "leader").flat_map(id => {
    [foot, end] = movie.corners(id, none) else panic("a leader is one line")
    List.filled_by(101, step => foot.toward(end, F64(step) / 100.0))
  })

  for (at, line) in lines {
    expect page.is_in_scene(line) and is_below(ground, line)
    expect not leaders.any(point => has_point(line, point))
    expect lines.all(((other_at, other)) => other_at == at or are_clear(line, other))
  }

  places = Set.of(lines.map(((at, _)) => at.text()))
  expect places.size == movie.all("class", "leader").size
  places.size
}

type Pixel = Int where 80 <= it <= 1160

test "labels are moved apart, and kept in the scene" {
  expect spread([1150.0, 1140.0, 600.0, 95.0, 90.0], 100.0) == [1110.0, 1010.0, 600.0, 230.0, 130.0]
}

test "the example's picture has a label for just its ridges" {
  record = whole_record(larch, 35)
  view = View { bed: List.filled(cell_count, 0.0), length: 1200.0, low: 0.0, high: 424.0 }
  labels = draw(place(view, record.ridges), record, Timeline.still()).text()
  expect record.ridges.size == 2 and labels.count("class='ridge'") == 2
  for ridge in record.ridges {
    expect labels.contains(
      ">{ridge.first_year} to {ridge.last_year}</text>\n<text y='33' class='small'>ridge of {ridge.stones} stones<"
    )
  }
}

// An older ridge is listed first even if it's the higher of its heap's two.
test "labels keep their ridges' order from left to right, so no leaders cross" (
  pixels: [Pixel; 4],
) {
  xs = spread(pixels.map(pixel => F64(pixel)), 100.0)
  for one in 0..4 {
    for other in 0..4 {
      if pixels[one] < pixels[other] { expect xs[one] + 100.0 <= xs[other] }
    }
  }
}

test "a label that a deeper one's leader would cross goes down beside it" {
  ridge = record_until(larch, 1750, 15).ridges[0]
  var labels = [(490.0, 400.0, 300.0), (530.0, 500.0, 220.0), (700.0, 700.0, 220.0)].map(
    ((foot, x, y)) => {
      Label {
        ridge,
        foot: Point { x: foot, y: 200.0 },
        at: Point { x, y },
        width: 100.0,
        scale: 1.0,
      }
    }
  )
  lower_out_of_leaders(edit labels)
  expect labels.map(label => label.at.y) == [300.0, 300.0, 220.0]
}

test "two ridges of one heap each count their own stones" {
  viewing = Viewing(whole_record(pausing_twice, 15))
  expect viewing.record.ridges.map(ridge => ridge.last_year) == [255, 634]
  check_labels(viewing)
  check_no_label_is_empty(viewing)
}

test "Bear's great ridge is counted as it grows" {
  viewing = Viewing(record_until(bear, 1900, 15, 1700))
  for (year, count) in [(1700, 85), (1850, 150), (1882, 163)] {
    expect labels_in(viewing, year) == ["since 1603 / ridge of {count} stones so far"]
  }

  for year in [1884, 1900] {
    expect labels_in(viewing, year) == ["1603 to 1883 / ridge of 166 stones"]
  }
}

test "a late start can open on a finished ridge, beside one that's growing" {
  viewing = Viewing(whole_record(pausing_twice, 15, 600))
  expect labels_in(viewing, 600)
    == ["194 to 255 / ridge of 65 stones", "since 529 / ridge of 159 stones so far"]
  check_labels(viewing)
}

test "year by year, a label goes up with the stone that makes a ridge, even if that's the first" {
  viewing = Viewing(record_until(returning, 280, each(1, 15, 97), 180))
  expect viewing.record.frames.size == 101
  expect labels_in(viewing, 189) == []
  expect labels_in(viewing, 265).has("189 to 264 / ridge of 97 stones")
  check_labels(viewing)
  check_no_label_is_empty(viewing)
}

test "a still's label is a finished one, even while the front still stands there" {
  still = page.still(record_until(bear, 1850, 15))
  expect page.label_texts(still).flat_map(text => [still.text(text.dates), still.text(text.count)])
    == ["1603 to 1849", "ridge of 150 stones"]
}

test "the labels of two ridges in one heap don't run together" { check_two_labels(pausing_twice) }

test "labels side by side can be read, however long their years and counts" {
  (start, stones) = each((1000, 100), (-100_000, 100), (0, 2000))
  climates = lines_of(pausing_twice, "climate").lines().map(line => {
    (year, rest) = line.trim_prefix("climate ").cut(' ')
    "climate {start + (year.to_int() else panic("it's a year"))} {rest else ""}\n"
  })

  check_two_labels(long_ramp("{climates.join("")}rockfall 150 1500 {stones}"))
}

test "a label beside a basin is on the rock" {
  movie = page.play(whole_record(basin, 15), each(false, true))
  ground = page.ground(movie)
  expect movie.all("class", "leader").size == 3
  for text in page.label_texts(movie) {
    expect label_areas(movie, text).all(line => is_below(ground, line))
  }
}

test "a growing label fits by the valley's foot, and beside another of its heap" {
  expect check_wordings(larch, 15) == 3
  expect check_wordings(pausing_twice, 15) == 2
}

test "growing labels fit when there are too many to set at their full size" {
  // Each warm spell sends the front back, and the cooler years after it make it pause.
  spells = List.filled_by(9, step => {
    (year, warmth) = (150 * step, 5.2 + 0.1 * F64(step))
    "climate {year} 4 {warmth + 0.2}\nclimate {year + 30} 4 {warmth}\nclimate {year + 149} 4 {warmth}\n"
  })

  expect check_wordings(ramp("rockfall 100 500 600\n{spells.join("")}"), 3) == 8
}

test "over centuries in any falling valley, both of a label's wordings can be read" (
  lasting: Lasting,
) {
  set_time_limit(120s)
  _ = check_wordings(lasting.text(), 3)
}

test "over any humps and basins, both of a label's wordings can be read" (bumpy: Bumpy) {
  set_time_limit(120s)
  _ = check_wordings(bumpy.text(), 3)
}

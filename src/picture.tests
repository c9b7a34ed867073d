// These tests are of the picture as a whole. Those of each part are beside the module that draws
// it, and so are the checks that are gathered here.
import ./captions { check_title }
import ./charts { check_charts }
import ./ice_picture { check_ice, check_layer_heights, check_layer_order }
import ./label_picture { check_labels, check_no_label_is_empty }
import ./landmark_picture { check_landmarks }
import ./landscape { check_snow_line }
import ./name_picture { check_name_is_on_page }
import ./note_picture { check_note_times }
import ./page
import ./playback { Movie }
import ./samples {
  Glyph, Lasting, Repeats, Rough, Spell, bear, larch, ramp, record_until, whole_record,
}
import ./stone_layout { check_mounds }
import ./stone_picture { check_no_stone_goes_back, check_no_stone_strays, check_stones }
import ./trail_picture { check_marked_stones }
import ./view { Point }
import ./viewing { Viewing }

fn attribute(tag: Str, name: Str) -> Text {
  rest = tag.cut_text(" {name}='").1 else panic("the animation has that attribute")
  rest.cut('\'').0
}

// A path's commands, and how many numbers it has.
fn form_of(path: Str) -> (List<u8>, Int) {
  (
    path.bytes.filter(byte => byte.is_letter()),
    path.split_in(separators).filter(part => not part.is_empty()).size,
  )
}

const separators = ascii_set(" -MlHVZ")

// The history takes the first 45 of the loop's 50 seconds, at an even pace.
fn check_pace(viewing: Viewing) {
  expect viewing.movie.seconds == 50.0
  (first_year, last_year) = (viewing.record.frames[0].year, viewing.record.glacier.year)
  for index, frame in viewing.record.frames {
    share = F64(frame.year - first_year) / F64(last_year - first_year)
    expect viewing.times[index].is_near(0.9 * share, 1e-5)
  }

  clocks = page.clocks(viewing.movie)
  viewing.each_frame((frame, time) => {
    shown = clocks.filter(id => viewing.movie.is_shown(id, time))
    expect shown.map(id => viewing.movie.text(id)) == ["{frame.year}"]
  })
}

// This is all but the pace, which notes change.
fn check_frames(viewing: Viewing) {
  check_ice(viewing)
  check_layer_order(viewing)
  check_layer_heights(viewing)
  check_stones(viewing)
  check_mounds(viewing)
  check_marked_stones(viewing)
  check_labels(viewing)
  check_no_label_is_empty(viewing)
  check_charts(viewing)
  check_snow_line(viewing)
}

fn check_all(viewing: Viewing) {
  check_pace(viewing)
  check_frames(viewing)
}

fn check_lasting(lasting: Lasting) {
  viewing = Viewing(whole_record(lasting.text(), 5))
  check_all(viewing)
  check_no_stone_goes_back(viewing)
  check_no_stone_strays(viewing, viewing.moments(2))
}

fn look_at(movie: Movie, class: Str, time: F64?) -> List<(Point, List<Point>)> {
  movie.all("class", class)
    .filter(id => movie.is_shown(id, time))
    .map(id => (movie.place(id, time), movie.corners(id, time)))
}

type Distance = Int where 0 <= it <= 3000
type Start = Int where 0 <= it <= 11

// A browser drops an animation whose times are wrong, and jumps between paths of different forms.
test "in any valley, every animation is one that a browser can play" (rough: Rough) {
  set_time_limit(120s)
  svg = draw(whole_record(rough.text(), 3), false)
  expect not svg.contains("NaN") and not svg.contains("Infinity")
  for part in svg.split_text("<animate").list()[1..] {
    tag = part.cut('>').0
    times = attribute(tag, "keyTimes").split(';').map(time => time.to_float() else -1.0)
    listed = attribute(tag, "values")
    values = listed.split(';').list()
    expect times.size == values.size and times.is_sorted() and times[0] == 0.0
    expect tag.contains("discrete") or times.last() == 1.0
    if tag.contains("attributeName='d'") {
      expect values.all(value => form_of(value) == form_of(values[0]))
    }
  }
}

test "a title or a stone's name can't add markup" {
  valley = ramp("title <script>&\nclimate 0 4 5\nclimate 3 4 5\nstone 1 9 </text><script>")
  svg = draw(whole_record(valley, 15), false)
  expect not svg.contains("<script") and svg.contains("&lt;script&gt;&amp;")
}

test "whatever the ranger writes can be read in full" (
  glyphs: [Glyph; 2],
  repeats: Repeats,
  distance: Distance,
) {
  words = glyphs.map(glyph => u8(glyph)).utf8_lossy().repeat(repeats)
  check_title(words)
  check_name_is_on_page(words, distance)
}

test "the example talk's notes and landmarks can all be read" {
  check_note_times(bear, 1850, 2025)
  check_landmarks(bear)
}

test "the example's time-lapse shows what happened" {
  viewing = Viewing(record_until(larch, each(1723, 2000), 15))
  check_all(viewing)
  check_no_stone_goes_back(viewing)
}

test "in any valley, the time-lapse shows what happened" (rough: Rough) {
  set_time_limit(120s)
  check_all(Viewing(whole_record(rough.text(), 3)))
}

test "in any valley, a time-lapse that starts later shows what happened" (
  rough: Rough,
  from: Start,
) {
  set_time_limit(120s)
  check_all(Viewing(whole_record(rough.text(), 3, from)))
}

test "the example can open on its retreat, with the ridges that it has by then" {
  viewing = Viewing(whole_record(larch, 15, 1841))
  check_all(viewing)
  check_no_stone_goes_back(viewing)
  expect viewing.movie.all("class", "ridge").count(id => viewing.movie.is_shown(id, 0.0)) == 2
}

test "the example talk opens with A and B in their heap, and everything slows together" {
  viewing = Viewing(record_until(bear, 2025, 15, 1850))
  check_frames(viewing)
  check_no_stone_goes_back(viewing)

  movie = viewing.movie
  expect movie.seconds is some(seconds) and seconds > 54.0
  expect movie.all("class", "post").size == 4 and movie.all("class", "note on-rock").size == 3
  expect page.trails(movie, 0.0).map(id => movie.attribute(id, "class"))
    == ["trail old", "trail old", "trail"]
  for stone in movie.all("class", "marked")[..2] {
    expect movie.place(stone, 0.0) == movie.place(stone, none)
  }
}

test "the examples' files are at most half as big again as when stones went in straight lines" {
  for (valley, old_size) in [(larch, 5_019_151), (bear, 2_879_253)] {
    record = whole_record(valley, 15)
    expect draw(record, false).size <= old_size * 3 / 2
  }
}

test "over centuries in any falling valley, no stone is seen to go back" (lasting: Lasting) {
  set_time_limit(120s)
  check_lasting(lasting)
}

test "stones stay where they lie when the ice takes part of their mound" {
  cold = Spell { length: 0, warmth: 0 }
  check_lasting(Lasting {
    length: 0,
    drops: [0, 4, 0, 0],
    snowfall: 0,
    spells: [cold, cold, cold, Spell { length: 0, warmth: 1 }],
    rockfall: (10, 7),
  })
}

test "a still is the time-lapse's last frame" {
  record = record_until(larch, each(1723, 2000), 15)
  (still, movie) = (page.still(record), page.play(record))
  for class in [
    "stone", "marked", "ridge", "leader", "surface", "rubble", "layer", "ice", "ice blue", "trail",
    "trail old",
  ] {
    expect look_at(still, class, none) == look_at(movie, class, 0.999)
  }
}

test "a later start has as many layers, bands and stones as the whole history left" {
  later = page.play(record_until(larch, 1700, 15, 1700))
  in_full = page.still(record_until(larch, 1700, 15))
  for class in ["stone", "marked", "layer", "ice", "ice blue"] {
    expect look_at(later, class, none).size == look_at(in_full, class, none).size
  }
}

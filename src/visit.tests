// These tests watch the finished time-lapse, and set what it shows beside what was simulated.
import ./charts { check_charts }
import ./ice_picture { check_ice, check_layer_heights, check_layer_order }
import ./label_picture { check_labels, check_no_label_is_empty }
import ./landscape { check_snow_line }
import ./page
import ./picture
import ./playback { Movie }
import ./samples { Lasting, Rough, Spell, bear, larch, record_until, whole_record }
import ./stone_layout { check_mounds }
import ./stone_picture { check_no_stone_goes_back, check_no_stone_strays, check_stones }
import ./trail_picture { check_marked_stones }
import ./view { Point }
import ./viewing { Viewing }

// The history takes the first 45 of the loop's 50 seconds, at an even pace.
fn Viewing.check_pace(self) {
  expect @movie.seconds == 50.0
  (first_year, last_year) = (@record.frames[0].year, @record.glacier.year)
  for index, frame in @record.frames {
    share = F64(frame.year - first_year) / F64(last_year - first_year)
    expect @times[index].is_near(0.9 * share, 1e-5)
  }

  clocks = page.clocks(@movie)
  @each_frame((frame, time) => {
    shown = clocks.filter(id => @movie.is_shown(id, time))
    expect shown.map(id => @movie.text(id)) == ["{frame.year}"]
  })
}

fn Viewing.check(self) {
  @check_pace()
  @check_frames()
}

// This is all but the pace, which notes change.
fn Viewing.check_frames(self) {
  check_ice(self)
  check_layer_order(self)
  check_layer_heights(self)
  check_stones(self)
  check_mounds(self)
  check_marked_stones(self)
  check_labels(self)
  check_no_label_is_empty(self)
  check_charts(self)
  check_snow_line(self)
}

test "the example's time-lapse shows what happened" {
  viewing = Viewing(record_until(larch, each(1723, 2000), 15))
  viewing.check()
  check_no_stone_goes_back(viewing)
}

test "in any valley, the time-lapse shows what happened" (rough: Rough) {
  set_time_limit(120s)
  Viewing(whole_record(rough.text(), 3)).check()
}

type Start = Int where 0 <= it <= 11

test "in any valley, a time-lapse that starts later shows what happened" (
  rough: Rough,
  from: Start,
) {
  set_time_limit(120s)
  Viewing(whole_record(rough.text(), 3, from)).check()
}

test "the example can open on its retreat, with the ridges that it has by then" {
  viewing = Viewing(whole_record(larch, 15, 1841))
  viewing.check()
  check_no_stone_goes_back(viewing)
  expect viewing.movie.all("class", "ridge").count(id => viewing.movie.is_shown(id, 0.0)) == 2
}

test "the example talk opens with A and B in their heap, and everything slows together" {
  viewing = Viewing(record_until(bear, 2025, 15, 1850))
  viewing.check_frames()
  check_no_stone_goes_back(viewing)

  movie = viewing.movie
  expect movie.seconds is some(seconds) and seconds > 54.0
  expect movie.all("class", "post").size == 4 and movie.all("class", "note on-rock").size == 3
  expect page.trails(viewing.movie, 0.0).map(id => movie.attribute(id, "class"))
    == ["trail old", "trail old", "trail"]
  for stone in movie.all("class", "marked")[..2] {
    expect movie.place(stone, 0.0) == movie.place(stone, none)
  }
}

test "the examples' files are at most half as big again as when stones went in straight lines" {
  for (valley, old_size) in [(larch, 5_019_151), (bear, 2_879_253)] {
    record = whole_record(valley, 15)
    expect picture.draw(record, false).size <= old_size * 3 / 2
  }
}

fn watch_lasting(lasting: Lasting) {
  valley = lasting.text()
  viewing = Viewing(whole_record(valley, 5))
  viewing.check()
  check_no_stone_goes_back(viewing)
  check_no_stone_strays(viewing, viewing.moments(2))
}

test "over centuries in any falling valley, no stone is seen to go back" (lasting: Lasting) {
  set_time_limit(120s)
  watch_lasting(lasting)
}

test "stones stay where they lie when the ice takes part of their mound" {
  cold = Spell { length: 0, warmth: 0 }
  watch_lasting(Lasting {
    length: 0,
    drops: [0, 4, 0, 0],
    snowfall: 0,
    spells: [cold, cold, cold, Spell { length: 0, warmth: 1 }],
    rockfall: (10, 7),
  })
}

test "a still is the time-lapse's last frame" {
  record = record_until(larch, each(1723, 2000), 15)
  (still, movie) = (page.still(record), page.play(record))
  for class in [
    "stone", "marked", "ridge", "leader", "surface", "rubble", "layer", "ice", "ice blue", "trail",
    "trail old",
  ] {
    expect look_at(still, class, none) == look_at(movie, class, 0.999)
  }
}

test "a later start has as many layers, bands and stones as the whole history left" {
  later = page.play(record_until(larch, 1700, 15, 1700))
  in_full = page.still(record_until(larch, 1700, 15))
  for class in ["stone", "marked", "layer", "ice", "ice blue"] {
    expect look_at(later, class, none).size == look_at(in_full, class, none).size
  }
}

fn look_at(movie: Movie, class: Str, time: F64?) -> List<(Point, List<Point>)> {
  movie.all("class", class)
    .filter(id => movie.is_shown(id, time))
    .map(id => (movie.place(id, time), movie.corners(id, time)))
}

// These tests watch the finished time-lapse, and set what it shows beside what was simulated.
import ./label_picture { check_labels, check_no_label_is_empty }
import ./lettering { Writing }
import ./page { scene }
import ./picture
import ./playback { Movie, y_at }
import ./samples {
  Bumpy, Lasting, Rough, Spell, bear, larch, long_history, long_ramp, record_until, whole_record,
}
import ./stone_picture { check_no_stone_strays }
import ./trail_picture { check_marked_stones, check_trails_keep_up }
import ./view { Point }
import ./viewing { Viewing, slack }

fn Viewing.check_ice(self) {
  @each_frame((frame, time) => {
    surface = @surface(time)
    for cell, bed in @record.glacier.terrain.bed {
      x = @x_of(cell * 1_000_000 + 500_000)
      expect y_at(@ground, x).is_near(@up.at(bed), slack)
      expect y_at(surface, x).is_near(@up.at(bed + frame.thickness[cell]), slack)
    }
  })
}

// The history takes the first 45 of the loop's 50 seconds, at an even pace.
fn Viewing.check_pace(self) {
  expect @movie.seconds == 50.0
  (first_year, last_year) = (@record.frames[0].year, @record.glacier.year)
  for index, frame in @record.frames {
    share = F64(frame.year - first_year) / F64(last_year - first_year)
    expect @times[index].is_near(0.9 * share, 1e-5)
  }

  clocks = page.clocks(@movie)
  @each_frame((frame, time) => {
    shown = clocks.filter(id => @movie.is_shown(id, time))
    expect shown.map(id => @movie.text(id)) == ["{frame.year}"]
  })
}

// Returns the lines or the bands that are showing, as their heights on the page in each cell that
// they reach.
fn Viewing.showing(self, ids: [Int], time: F64) -> List<List<F64>> {
  ids.filter(id => @movie.is_shown(id, time)).map(id => {
    corners = @movie.corners(id, time)

    // A band's bottom.
    end = corners.find_where(corner => corner.y == scene.bottom) else corners.size
    page.cell_middles(corners[..end]).map(corner => corner.y)
  })
}

// The layers stay in order between the ground and the surface, even as they glide. There are many,
// so this looks at only every fifth frame, and halfway to the next.
fn Viewing.check_layer_order(self) {
  lines = @movie.all("class", "layer")
  bands = (@movie.all("class", "ice") + @movie.all("class", "ice blue")).sorted().reversed()
  for index in 0..@times.size - 1 by 5 {
    for time in [@times[index], (@times[index] + @times[index + 1]) / 2.0] {
      surface = @surface(time)
      for oldest_first in [lines, bands] {
        var floor = page.cell_middles(@ground).map(corner => corner.y)
        for ys in @showing(oldest_first, time) {
          for cell, y in ys {
            expect surface[cell + 1].y - slack < y < floor[cell] + slack
            floor[cell] = y
          }
        }
      }
    }
  }
}

// Each of the newest layers that's well inside the ice somewhere is drawn, just where it is. Frames
// may be ten layers apart, so the oldest ten of the 60 may be gone already.
fn Viewing.check_layer_heights(self) {
  (lines, bed) = (@movie.all("class", "layer"), @record.glacier.terrain.bed)
  for index in 0..@times.size by 5 {
    (frame, drawn) = (@record.frames[index], @showing(lines, @times[index]))
    for layer in frame.layers.filter(
      each => each.year > frame.year - 50 * @record.layering.layer_years
    ) {
      ys = List.filled_by(120, cell => @up.at(bed[cell] + layer.heights[cell]))
      inside = List
        .filled_by(120, cell => cell)
        .filter(cell => 0.1 < layer.heights[cell] < frame.thickness[cell] - 0.1)
      expect inside.is_empty() or drawn.any(line => {
        inside.all(cell => line.get(cell) is some(y) and y.is_near(ys[cell], slack))
      })
    }
  }
}

// Each stone is shown from its fall on, and is on the ice, inside it or on the ground.
fn Viewing.check_stones(self) {
  (circles, last_rubble) = (@circles(), @rubble(none))
  @each_frame((frame, time) => {
    (surface, rubble) = (@surface(time), @rubble(time))
    for (index, circle) in circles {
      expect @movie.is_shown(circle, time) == (@record.glacier.falls[index].year <= frame.year)
      stone = frame.stones[index] else continue
      at = @movie.place(circle, time)
      (ground, top, mound) = (y_at(@ground, at.x), y_at(surface, at.x), y_at(rubble, at.x))
      off = at.x - @x_of(stone.position)
      match stone.place {
        :on_ice => expect off.abs() < slack and rests_on(at, top, top)
        :in_ice(level) => {
          expect off.abs() < slack
          expect at.y.is_near(ground + (top - ground) * F64(level) / 1e6, slack)
        }
        :on_ground(_) => {
          // It may have tumbled down its mound, by no more than that comes to be high.
          x = at.x - max(off, 0.0)
          expect -slack < off < y_at(@ground, x) - y_at(last_rubble, x) + slack
          expect rests_on(at, ground, mound)
        }
      }
    }
  })
}

// A plain stone crosses the page at an even pace from one frame to the next, so it never jumps.
fn Viewing.check_stones_glide(self, parts: Int) {
  times = @moments(parts)
  for circle in @movie.all("class", "stone") {
    xs = times.map(time => @movie.place(circle, time).x)
    for index, x in xs {
      (from, to) = (xs[index / parts * parts], xs[index.round_up(parts)])
      expect x.is_near(from + (to - from) * F64(index % parts) / F64(parts), 1.0)
    }
  }
}

// Each mound is inside the scene, and no taller than a
// fifteenth of it, up to the tops of its stones. None of them tumbles over the scene's side, or has
// its name above it.
fn Viewing.check_mounds(self) {
  (circles, tallest) = (@circles(), (scene.bottom - scene.top) / 15.0)
  names = @movie.all("class", "name")
  @each_frame((frame, time) => {
    for corner in @rubble(time) {
      expect corner.y >= scene.top and y_at(@ground, corner.x) - corner.y <= tallest
    }

    for (index, circle) in circles {
      stone = frame.stones[index] else continue
      if stone.place is not :on_ground(_) { continue }

      // A marked stone has a white rim.
      name = page.name_of(names, circle)
      radius = @movie.number(circle, "r") + if name is none { 0.0 } else { 0.75 }
      at = @movie.place(circle, time)
      expect at.y - radius >= scene.top and y_at(@ground, at.x) - (at.y - radius) <= tallest
      expect scene.left <= at.x < max(scene.right - radius, @x_of(stone.position)) + slack
      if name is some(id) {
        expect @movie.place(id, time).y + @movie.number(id, "y") - Writing.stone_name.size
          > scene.top - slack
      }
    }
  })
}

// Whether a stone is drawn resting on something that's between two heights on the page.
fn rests_on(stone: Point, low: F64, high: F64) -> Bool { high - 2.4 - slack < stone.y < low }

// Looks at each frame and halfway to the next. This is for valleys whose ice only runs down.
fn Viewing.check_no_stone_goes_back(self) {
  times = @moments(2)
  for (_, circle) in @circles() {
    shown = times.filter(time => @movie.is_shown(circle, time))
    expect shown.map(time => @movie.place(circle, time).x).is_sorted()
  }
}

// The third chart is of the glacier's length, from its least to its greatest in the years shown, or
// level if those are the same in whole meters. The cursors keep pace.
fn Viewing.check_charts(self) {
  (cursors, plots) = (@movie.all("class", "cursor"), @movie.all("class", "plot"))
  expect cursors.size == 3 and plots.size == 3
  first_year = @record.frames[0].year
  fronts = @record.fronts.last_items(@record.glacier.year - first_year + 1)
  lines = plots.map(plot => @movie.corners(plot, none))
  @each_frame(
    (frame, time) => for index, line in lines {
      share = F64(frame.year - first_year) / F64(fronts.size - 1)
      expect @movie.place(cursors[index], time).x.is_near(line[0].x + 300.0 * share, slack)
    }
  )

  (shortest, longest) = (fronts.min() else 0.0, fronts.max() else 0.0)
  floor = @movie.place(plots[2], none).y + 70.0
  for index, corner in lines[2] {
    front = fronts[index * (fronts.size - 1) / (lines[2].size - 1)]
    is_level = shortest.round() == longest.round()
    share = if is_level { 0.5 } else { (front - shortest) / (longest - shortest) }
    expect (floor - corner.y).is_near(70.0 * share, slack)
  }
}

// The mountains are white down to where a year's snow just melts, if that's in the scene.
fn Viewing.check_snow_line(self) {
  (snow, valley) = (page.snow(@movie), @record.glacier.valley)
  @each_frame((frame, time) => {
    climate = valley.climate_in(frame.year)
    y = @up.at(valley.foot().height + (climate.warmth - climate.snowfall / 1.6) / 0.0065)
    if climate.snowfall > 0.0 and scene.top < y < scene.bottom {
      expect @movie.place(snow, time).y.is_near(y, slack)
    }
  })
}

fn Viewing.check(self) {
  @check_pace()
  @check_frames()
}

// This is all but the pace, which notes change.
fn Viewing.check_frames(self) {
  @check_ice()
  @check_layer_order()
  @check_layer_heights()
  @check_stones()
  @check_mounds()
  check_marked_stones(self)
  check_labels(self)
  check_no_label_is_empty(self)
  @check_charts()
  @check_snow_line()
}

test "the example's time-lapse shows what happened" {
  viewing = Viewing(record_until(larch, each(1723, 2000), 15))
  viewing.check()
  viewing.check_no_stone_goes_back()
}

test "in any valley, the time-lapse shows what happened" (rough: Rough) {
  set_time_limit(120s)
  Viewing(whole_record(rough.text(), 3)).check()
}

type Start = Int where 0 <= it <= 11

test "in any valley, a time-lapse that starts later shows what happened" (
  rough: Rough,
  from: Start,
) {
  set_time_limit(120s)
  Viewing(whole_record(rough.text(), 3, from)).check()
}

test "the example can open on its retreat, with the ridges that it has by then" {
  viewing = Viewing(whole_record(larch, 15, 1841))
  viewing.check()
  viewing.check_no_stone_goes_back()
  expect viewing.movie.all("class", "ridge").count(id => viewing.movie.is_shown(id, 0.0)) == 2
}

test "the example talk opens with A and B in their heap, and everything slows together" {
  viewing = Viewing(record_until(bear, 2025, 15, 1850))
  viewing.check_frames()
  viewing.check_no_stone_goes_back()

  movie = viewing.movie
  expect movie.seconds is some(seconds) and seconds > 54.0
  expect movie.all("class", "post").size == 4 and movie.all("class", "note on-rock").size == 3
  expect page.trails(viewing.movie, 0.0).map(id => movie.attribute(id, "class"))
    == ["trail old", "trail old", "trail"]
  for stone in movie.all("class", "marked")[..2] {
    expect movie.place(stone, 0.0) == movie.place(stone, none)
  }
}

test "between the frames of a long history, no stone is in the air or in the rock" {
  viewing = Viewing(whole_record(long_history, 15))
  check_no_stone_strays(viewing, viewing.moments(7) + [41.75 / 50.0])
  viewing.check_stones_glide(3)
  check_trails_keep_up(viewing)
  viewing.check_no_stone_goes_back()
}

test "no stone strays in Bear Glacier's whole history" {
  viewing = Viewing(whole_record(bear, 15))
  check_no_stone_strays(viewing, viewing.moments(5))
}

type Parts = Int where 2 <= it <= 9

test "over any humps and basins, stones keep to the ice and the ground at every moment" (
  bumpy: Bumpy,
  parts: Parts,
) {
  set_time_limit(120s)
  viewing = Viewing(whole_record(bumpy.text(), 3))
  check_no_stone_strays(viewing, viewing.moments(parts))
  viewing.check_stones_glide(parts)
}

test "the examples' files are at most half as big again as when stones went in straight lines" {
  for (valley, old_size) in [(larch, 5_019_151), (bear, 2_879_253)] {
    record = whole_record(valley, 15)
    expect picture.draw(record, false).size <= old_size * 3 / 2
  }
}

fn watch_lasting(lasting: Lasting) {
  valley = lasting.text()
  viewing = Viewing(whole_record(valley, 5))
  viewing.check()
  viewing.check_no_stone_goes_back()
  check_no_stone_strays(viewing, viewing.moments(2))
}

test "over centuries in any falling valley, no stone is seen to go back" (lasting: Lasting) {
  set_time_limit(120s)
  watch_lasting(lasting)
}

test "stones stay where they lie when the ice takes part of their mound" {
  cold = Spell { length: 0, warmth: 0 }
  watch_lasting(Lasting {
    length: 0,
    drops: [0, 4, 0, 0],
    snowfall: 0,
    spells: [cold, cold, cold, Spell { length: 0, warmth: 1 }],
    rockfall: (10, 7),
  })
}

test "a still is the time-lapse's last frame" {
  record = record_until(larch, each(1723, 2000), 15)
  (still, movie) = (page.still(record), page.play(record))
  for class in [
    "stone", "marked", "ridge", "leader", "surface", "rubble", "layer", "ice", "ice blue", "trail",
    "trail old",
  ] {
    expect look_at(still, class, none) == look_at(movie, class, 0.999)
  }
}

test "a later start has as many layers, bands and stones as the whole history left" {
  later = page.play(record_until(larch, 1700, 15, 1700))
  in_full = page.still(record_until(larch, 1700, 15))
  for class in ["stone", "marked", "layer", "ice", "ice blue"] {
    expect look_at(later, class, none).size == look_at(in_full, class, none).size
  }
}

fn look_at(movie: Movie, class: Str, time: F64?) -> List<(Point, List<Point>)> {
  movie.all("class", class)
    .filter(id => movie.is_shown(id, time))
    .map(id => (movie.place(id, time), movie.corners(id, time)))
}

test "a great mound at the valley's head stays below the caption" {
  bare = long_ramp("climate 0 3 10\nclimate 100 3 10\nrockfall 100 150 450")
  Viewing(whole_record(bare, 15)).check_mounds()
}

type Spot = Int where 0 <= it <= 10
type Twenties = Int where 1 <= it <= 30

// Stones fall in one place on bare ground, and three marked ones land on top of them.
fn pile(spot: Spot, stones: Int, is_level: Bool) -> Viewing {
  distance = 100 * spot
  valley = """
    ground 0 3000
    ground 1000 {if is_level { 3000 } else { 2000 }}
    climate 0 0 10
    climate 4 0 10
    rockfall {distance} {distance} {stones}
    {"stone 3 {distance} Top\n".repeat(3)}
    """
  Viewing(whole_record(valley, 15))
}

test "wherever a mound is and however great, it's low and inside the scene" (
  spot: Spot,
  twenties: Twenties,
  is_level: Bool,
) {
  viewing = pile(spot, 20 * twenties, is_level)
  viewing.check_mounds()
  viewing.check_stones()
  check_marked_stones(viewing)
}

test "a fuller heap looks bigger" {
  var last_height = 0.0, last_area = 0.0
  for stones in [5, 15, 30, 60, 120, 240, 440] {
    viewing = pile(5, stones, false)
    heights = page.cell_middles(viewing.rubble(none)).map(at => y_at(viewing.ground, at.x) - at.y)
    (height, area) = (heights.max() else 0.0, heights.sum())
    expect height > last_height and area > 1.3 * last_area
    last_height = height
    last_area = area
  }
}

import ./geometry { distance_to }
import ./picture
import ./playback { y_at }
import ./samples { Bumpy, bear, larch, long_history, whole_record }
import ./trail_picture { check_trails_keep_up }
import ./viewing { Viewing, slack }

// Whenever it's stopped, each stone is within 5 pixels of the ice, a mound or the ground's surface.
pub fn check_no_stone_strays(viewing: Viewing, times: [F64]) {
  circles = viewing.circles()
  for time in times {
    (surface, rubble) = (viewing.surface(time), viewing.rubble(time))
    for (_, circle) in circles {
      if not viewing.movie.is_shown(circle, time) { continue }

      at = viewing.movie.place(circle, time)
      expect min(y_at(surface, at.x), y_at(rubble, at.x)) - 4.0
          < at.y
          < y_at(viewing.ground, at.x) + 4.0
        or [surface, rubble, viewing.ground].any(line => distance_to(line, at) < 5.0)
    }
  }
}

const largest_radius = 2.4  // of a plain stone

// Whether a stone is drawn resting on something that's between two heights on the page.
fn rests_on(stone: Point, low: F64, high: F64) -> Bool {
  high - largest_radius - slack < stone.y < low
}

// Each stone is shown from its fall on, and is on the ice, inside it or on the ground.
pub fn check_stones(viewing: Viewing) {
  (circles, last_rubble) = (viewing.circles(), viewing.rubble(none))
  viewing.each_frame((frame, time) => {
    (surface, rubble) = (viewing.surface(time), viewing.rubble(time))
    for (index, circle) in circles {
      expect viewing.movie.is_shown(circle, time)
        == (viewing.record.glacier.falls[index].year <= frame.year)
      stone = frame.stones[index] else continue
      at = viewing.movie.place(circle, time)
      (ground, top, mound) = (y_at(viewing.ground, at.x), y_at(surface, at.x), y_at(rubble, at.x))
      off = at.x - viewing.x_of(stone.position)
      match stone.place {
        :on_ice => expect off.abs() < slack and rests_on(at, top, top)
        :in_ice(level) => {
          expect off.abs() < slack
          expect at.y.is_near(ground + (top - ground) * F64(level) / 1e6, slack)
        }
        :on_ground(_) => {
          // It may have tumbled down its mound, by no more than that comes to be high.
          x = at.x - max(off, 0.0)
          expect -slack < off < y_at(viewing.ground, x) - y_at(last_rubble, x) + slack
          expect rests_on(at, ground, mound)
        }
      }
    }
  })
}

// Looks at each frame and halfway to the next. This is for valleys whose ice only runs down.
pub fn check_no_stone_goes_back(viewing: Viewing) {
  times = viewing.moments(2)
  for (_, circle) in viewing.circles() {
    shown = times.filter(time => viewing.movie.is_shown(circle, time))
    expect shown.map(time => viewing.movie.place(circle, time).x).is_sorted()
  }
}

// A plain stone crosses the page at an even pace from one frame to the next, so it never jumps.
fn check_stones_glide(viewing: Viewing, parts: Int) {
  times = viewing.moments(parts)
  for circle in viewing.movie.all("class", "stone") {
    xs = times.map(time => viewing.movie.place(circle, time).x)
    for index, x in xs {
      (from, to) = (xs[index / parts * parts], xs[index.round_up(parts)])
      expect x.is_near(from + (to - from) * F64(index % parts) / F64(parts), 1.0)
    }
  }
}

type Parts = Int where 2 <= it <= 9

test "the example's picture has every stone" {
  still = picture.draw(whole_record(larch, 35), true)
  expect still.count("class='stone'") == 400 and still.count("class='marked'") == 3
}

test "between the frames of a long history, no stone is in the air or in the rock" {
  viewing = Viewing(whole_record(long_history, 15))
  check_no_stone_strays(viewing, viewing.moments(7) + [41.75 / 50.0])
  check_stones_glide(viewing, 3)
  check_trails_keep_up(viewing)
  check_no_stone_goes_back(viewing)
}

test "no stone strays in Bear Glacier's whole history" {
  viewing = Viewing(whole_record(bear, 15))
  check_no_stone_strays(viewing, viewing.moments(5))
}

test "over any humps and basins, stones keep to the ice and the ground at every moment" (
  bumpy: Bumpy,
  parts: Parts,
) {
  set_time_limit(120s)
  viewing = Viewing(whole_record(bumpy.text(), 3))
  check_no_stone_strays(viewing, viewing.moments(parts))
  check_stones_glide(viewing, parts)
}

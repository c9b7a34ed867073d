// Works out where each stone is drawn in each frame, and piles those on the ground into mounds.
import ./chronicle { Chronicle }
import ./frames { Frame }
import ./stone { Stone }
import ./story { Story }
import ./valley { cell_count }
import ./view { Point, View, bottom, cell_pixels, left, right, sample, top, x_of }

const max_radius = 2.4

// A marked stone reaches this far from its center, with its rim.
const marked_reach = 5.75

// Stones are drawn far larger than life, and smaller when there are many, so that heaps stay low.
fn radius_for(stones: Int) -> F64 { max_radius * (450.0 / F64(max(stones, 450))).sqrt() }

// With a marked stone on top, this is a fifteenth of the scene. There's more room than that above
// the highest ground.
const max_mound_height = (bottom - top) / 15.0 - max_radius - marked_reach

// Rubble that's piled higher than this is drawn ever more flattened. So a fuller mound is always
// taller, but never reaches the limit.
const unflattened_height = 18.0

fn flattened(piled: F64) -> F64 {
  if piled <= unflattened_height { return piled }

  (excess, room) = (piled - unflattened_height, max_mound_height - unflattened_height)
  unflattened_height + room * excess / (excess + room)
}

// The rubble in each cell, in pixels: how high it's piled, and how high it's drawn.
data Mounds {
  piled: List<F64> = List.filled(cell_count, 0.0),
  heights: List<F64> = List.filled(cell_count, 0.0),
}

// Each stone on the ground brings a low triangle of rubble, whose area is this many times the
// square of the stone's radius. That's a little under the stone's own, so a mound is about as big
// as the stones that are drawn on it.
const rubble_area = 2.8

// The rubble spreads at least this many pixels to either side.
const min_rubble_reach = 24.0

// From the top of a high pile it spreads this far for each pixel of height. That's a slope of 35°,
// about the steepest at which loose rock rests.
const reach_per_height = 1.4

fn Mounds.add_rubble(edit self, x: F64, radius: F64) {
  reach = max(min_rubble_reach, reach_per_height * sample(@piled, x))
  peak = rubble_area * radius * radius / reach
  for cell in 0..cell_count {
    away = (left + (F64(cell) + 0.5) * cell_pixels - x).abs()
    if away < reach {
      @piled[cell] += peak * (1.0 - away / reach)
      @heights[cell] = flattened(@piled[cell])
    }
  }
}

// Earlier arrivals go under later ones, so that a heap only grows at the top.
fn arrival_order(stone: Stone?) -> Int {
  if stone?.place is some(:on_ground(:deposited(year))) { year } else { Int.min_value() }
}

fn in_arrival_order(stones: [Stone?]) -> List<Int> {
  List.filled_by(stones.size, index => index).sorted_by(index => arrival_order(stones[index]))
}

// Stones that reached the foot are no ridge, so they aren't drawn as one.
fn is_heaped(stone: Stone) -> Bool { stone.place is :on_ground(:fell) | :on_ground(:deposited(_)) }

// A stone as the history leaves it, and where across the page it then lies.
data Rest { stone: Stone, x: F64 }

// Returns how far a stone tumbles, as a share of its mound's height. It looks like chance, but is
// the same in every run. Since 101 is prime, any 101 stones in a row get each hundredth from 0 to
// 1, and steps of 37 put each far from the one before.
fn tumble_share(index: Int) -> F64 { F64(index * 37 % 101) / 100.0 }

// Stones tumble down a mound's far side, so that they don't stand in a column. One that will be
// picked up again doesn't, since it would then seem to go back uphill. For the same reason, how far
// is worked out just once: a mound shrinks when the ice takes some of it.
fn rests_of(at_end: [Stone?], radius: F64) -> List<Rest?> {
  var rests: List<Rest?> = List.filled(at_end.size, none)
  var mounds = Mounds {}
  for index in in_arrival_order(at_end) {
    stone = at_end[index] else continue
    if not is_heaped(stone) { continue }

    dropped = x_of(stone.position)
    tumbled = dropped + tumble_share(index) * sample(mounds.heights, dropped)
    x = max(dropped, min(tumbled, right - marked_reach))
    rests[index] = Rest { stone, x }
    mounds.add_rubble(x, radius)
  }

  rests
}

// Where each stone that has fallen is drawn in a frame, and the mounds that they lie in.
pub data Arrangement { points: List<Point?>, mounds: List<F64> }

fn arrange(view: View, frame: Frame, rests: [Rest?], radius: F64) -> Arrangement {
  var points: List<Point?> = List.filled(frame.stones.size, none)
  var mounds = Mounds {}
  for index in in_arrival_order(frame.stones) {
    stone = frame.stones[index] else continue
    x = if rests[index] is some(rest) and rest.stone == stone {
      rest.x
    } else {
      x_of(stone.position)
    }

    lift = match stone.place {
      :on_ice | :on_ground(:reached_foot) => radius
      :in_ice(_) => 0.0
      :on_ground(_) => radius + sample(mounds.heights, x)
    }

    height = sample(view.bed, x) + stone.level() * sample(frame.thickness, x)
    points[index] = Point { x, y: view.y(height) - lift }
    if is_heaped(stone) { mounds.add_rubble(x, radius) }
  }

  Arrangement { points, mounds: mounds.heights }
}

// Any later marked stones share these.
const marked_colors: List<Text> = ["#d81e3f", "#e08600", "#0b8f5a", "#8a3ffc", "#d6339b", "#0a66c2"]

// `places` has where a marked stone is in each frame, if it has fallen.
pub data Marked { story: Story, color: Text, places: List<Point?> }

// There's an arrangement for each frame. `marked` leaves out the stones that haven't fallen by the
// last.
pub data StoneLayout { radius: F64, arrangements: List<Arrangement>, marked: List<Marked> }

pub fn place(view: View, chronicle: Chronicle) -> StoneLayout {
  at_end = chronicle.glacier.stones
  radius = radius_for(at_end.size)
  rests = rests_of(at_end, radius)
  arrangements = chronicle.frames.map(frame => arrange(view, frame, rests, radius))
  var marked = List<Marked>()
  for story in chronicle.stories {
    if at_end[story.index] is none { continue }

    color = marked_colors[marked.size % marked_colors.size]
    places = arrangements.map(each => each.points[story.index]?.rounded())
    marked.push(Marked { story, color, places })
  }

  StoneLayout { radius, arrangements, marked }
}

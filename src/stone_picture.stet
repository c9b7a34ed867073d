// Draws the stones, and the paths of the marked ones.
import markup
import ./chronicle { Chronicle, Frame, Story }
import ./glide { Cover, Gap, Stance, Bend }
import ./landscape { ground }
import ./name_picture { Marked }
import ./stone { Stone }
import ./timeline { Instant, Timeline }
import ./valley { cell_count }
import ./view {
  Area, Point, View, bottom, cell_pixels, filled, left, lengths_along, number, outline_scale,
  path_through, right, sample, top, x_of,
}

const plain_colors: List<Text> = ["#2f2a27", "#4a3f38", "#3b3d42"]
const marked_colors: List<Text> = ["#d81e3f", "#e08600", "#0b8f5a", "#8a3ffc", "#d6339b", "#0a66c2"]

const max_radius = 2.4

// A marked stone reaches this far from its center, with its rim.
const marked_reach = 5.75

// Stones are drawn far larger than life, and smaller when there are many, so that heaps stay low.
fn radius_for(stones: Int) -> F64 { max_radius * (450.0 / F64(max(stones, 450))).sqrt() }

// With a marked stone on top, this is a fifteenth of the scene. There's more room than that above
// the highest ground.
const max_mound_height = (bottom - top) / 15.0 - max_radius - marked_reach

// Rubble that's piled higher than this is drawn ever more flattened. So a fuller mound is always
// taller, but never reaches the limit.
const unflattened_height = 18.0

fn flattened(piled: F64) -> F64 {
  if piled <= unflattened_height { return piled }

  (excess, room) = (piled - unflattened_height, max_mound_height - unflattened_height)
  unflattened_height + room * excess / (excess + room)
}

// The rubble in each cell, in pixels: how high it's piled, and how high it's drawn.
data Mounds {
  piled: List<F64> = List.filled(cell_count, 0.0),
  heights: List<F64> = List.filled(cell_count, 0.0),
}

// Each stone on the ground brings a low triangle of rubble, whose area is this many times the
// square of the stone's radius. That's a little under the stone's own, so a mound is about as big
// as the stones that are drawn on it.
const rubble_area = 2.8

// The rubble spreads at least this many pixels to either side.
const min_rubble_reach = 24.0

// From the top of a high pile it spreads this far for each pixel of height. That's a slope of 35°,
// about the steepest at which loose rock rests.
const reach_per_height = 1.4

fn Mounds.add_rubble(edit self, x: F64, radius: F64) {
  reach = max(min_rubble_reach, reach_per_height * sample(@piled, x))
  peak = rubble_area * radius * radius / reach
  for cell in 0..cell_count {
    away = (left + (F64(cell) + 0.5) * cell_pixels - x).abs()
    if away < reach {
      @piled[cell] += peak * (1.0 - away / reach)
      @heights[cell] = flattened(@piled[cell])
    }
  }
}

// Earlier arrivals go under later ones, so that a heap only grows at the top.
fn arrival_order(stone: Stone?) -> Int {
  if stone?.place is some(:on_ground(:deposited(year))) { year } else { Int.min_value() }
}

fn in_arrival_order(stones: [Stone?]) -> List<Int> {
  List.filled_by(stones.size, index => index).sorted_by(index => arrival_order(stones[index]))
}

// Stones that reached the foot are no ridge, so they aren't drawn as one.
fn is_heaped(stone: Stone) -> Bool { stone.place is :on_ground(:fell) | :on_ground(:deposited(_)) }

// A stone as the history leaves it, and where across the page it then lies.
data Rest { stone: Stone, x: F64 }

// Returns how far a stone tumbles, as a share of its mound's height. It looks like chance, but is
// the same in every run. Since 101 is prime, any 101 stones in a row get each hundredth from 0 to
// 1, and steps of 37 put each far from the one before.
fn tumble_share(index: Int) -> F64 { F64(index * 37 % 101) / 100.0 }

// Stones tumble down a mound's far side, so that they don't stand in a column. One that will be
// picked up again doesn't, since it would then seem to go back uphill. For the same reason, how far
// is worked out just once: a mound shrinks when the ice takes some of it.
fn rests_of(at_end: [Stone?], radius: F64) -> List<Rest?> {
  var rests: List<Rest?> = List.filled(at_end.size, none)
  var mounds = Mounds {}
  for index in in_arrival_order(at_end) {
    stone = at_end[index] else continue
    if not is_heaped(stone) { continue }

    dropped = x_of(stone.position)
    tumbled = dropped + tumble_share(index) * sample(mounds.heights, dropped)
    x = max(dropped, min(tumbled, right - marked_reach))
    rests[index] = Rest { stone, x }
    mounds.add_rubble(x, radius)
  }

  rests
}

// Where each stone that has fallen is drawn in a frame, and the mounds that they lie in.
data Arrangement { points: List<Point?>, mounds: List<F64> }

fn arrange(view: View, frame: Frame, rests: [Rest?], radius: F64) -> Arrangement {
  var points: List<Point?> = List.filled(frame.stones.size, none)
  var mounds = Mounds {}
  for index in in_arrival_order(frame.stones) {
    stone = frame.stones[index] else continue
    x = if rests[index] is some(rest) and rest.stone == stone {
      rest.x
    } else {
      x_of(stone.position)
    }

    lift = match stone.place {
      :on_ice | :on_ground(:reached_foot) => radius
      :in_ice(_) => 0.0
      :on_ground(_) => radius + sample(mounds.heights, x)
    }

    height = sample(view.bed, x) + stone.level() * sample(frame.thickness, x)
    points[index] = Point { x, y: view.y(height) - lift }
    if is_heaped(stone) { mounds.add_rubble(x, radius) }
  }

  Arrangement { points, mounds: mounds.heights }
}

fn arrange_all(view: View, chronicle: Chronicle, radius: F64) -> List<Arrangement> {
  rests = rests_of(chronicle.glacier.stones, radius)
  chronicle.frames.map(frame => arrange(view, frame, rests, radius))
}

fn draw_mounds(view: View, arrangements: [Arrangement], timeline: Timeline) -> Html {
  shapes = arrangements.map(each => {
    filled(view.outline(each.mounds.map(pixels => pixels / view.pixels_per_meter())))
  })

  "<g transform='scale({outline_scale})'>{timeline.morph("rubble", shapes)}</g>"
}

fn gaps_between(
  view: View,
  frames: [Frame],
  arrangements: [Arrangement],
  radius: F64,
) -> List<Gap> {
  covers = List.filled_by(frames.size, index => Cover {
    ice: frames[index].thickness.map(meters => meters * view.pixels_per_meter()),
    mounds: arrangements[index].mounds,
  })

  List.filled_by(frames.size - 1, index => Gap(view, covers[index], covers[index + 1], radius))
}

// Returns the bends that a plain stone takes between two frames.
fn ride(gap: Gap, before: Stone?, from: Point, after: Stone?, to: Point) -> List<Bend> {
  (some(was), some(stone)) = (before, after) else panic("it has fallen")
  if stone == was and stone.place is :on_ground(_) { return [] }

  // A stone is put down where the ice melts away under it, so it gets there on top.
  level = if stone.place is :on_ground(:deposited(_)) { 1.0 } else { stone.level() }
  gap.ride(Stance { at: from, level: was.level() }, Stance { at: to, level })
}

// Shows the content from the frame in which a stone has fallen, and moves it along the stone's
// track. `bends_after` is given a frame, and which of the track's points is that frame's.
fn follow(
  timeline: Timeline,
  frame_count: Size,
  track: [Point],
  content: Html,
  bends_after: fn(Int, Int) -> List<Bend>,
) -> Html {
  first = frame_count - track.size
  var instants = List<Instant>(), places = List<Point>()
  for index, place in track {
    frame = first + index
    instants.push(Instant { frame })
    places.push(place)
    if timeline.is_still() or index + 1 == track.size { continue }

    for bend in bends_after(frame, index) {
      instants.push(Instant { frame, share: bend.share })
      places.push(bend.at)
    }
  }

  timeline.show(
    List.filled_by(frame_count, index => index >= first),
    timeline.at(instants).move(places, content),
  )
}

// A marked stone's whole path. `stops` has which of its points the stone is at, in each frame since
// it fell.
data Trail { points: List<Point> = [], stops: List<Int> = [] }

fn trail_of(
  view: View,
  story: Story,
  frames: [Frame],
  arrangements: [Arrangement],
  radius: F64,
) -> Trail {
  var trail = Trail {}, passed = 0
  for index, frame in frames {
    place = arrangements[index].points[story.index] else continue
    while story.trail.get(passed) is some(waypoint) and waypoint.year < frame.year {
      lift = if waypoint.stone.place is :on_ice { radius } else { 0.0 }
      at = Point { x: x_of(waypoint.stone.position), y: view.y(waypoint.height) - lift }
      trail.points.push(at.rounded())
      passed += 1
    }

    trail.stops.push(trail.points.size)
    trail.points.push(place.rounded())
  }

  trail
}

// Returns the part from one stop to the next.
fn Trail.leg(self, stop: Int) -> [Point] { @points[@stops[stop]..@stops[stop + 1] + 1] }

// Returns short dashes that cover just this length, and begin and end with a dash.
fn short_dashes(length: F64) -> Text {
  (dash, gap) = (5.0, 4.0)
  count = (length / (dash + gap)).floor().to_int() else panic("a trail has a length")
  number(length - F64(count) * (dash + gap)) + " {gap} {dash}".repeat(count)
}

// Draws a line that grows, by sliding its dashes into view. It's one long dash while the ice has
// the stone, and faint short ones while that lies on the ground. `is_lying` has an item for each
// stop.
fn Trail.draw(self, timeline: Timeline, frame_count: Size, is_lying: [Bool], color: Str) -> Html {
  lengths = lengths_along(@points)
  (whole, first) = (lengths[lengths.size - 1], frame_count - @stops.size)
  growth = timeline.animate(:dashes, @stops.map(stop => number(whole - lengths[stop])), first)
  lines = [false, true].map(is_old => {
    (class, dashes) = if is_old {
      ("trail old", short_dashes(whole))
    } else {
      ("trail", number(whole))
    }

    timeline.show(
      List.filled_by(frame_count, index => index >= first and is_lying[index - first] == is_old),
      "<path class='{class}' stroke='{color}' stroke-dasharray='{dashes} {number(whole + 9.0)}' d='{path_through(@points)}'>{growth}</path>",
    )
  })

  "{lines}"
}

// Returns the lines that the trails follow, which can cut through a hump of the ground.
pub fn trail_lines(view: View, chronicle: Chronicle) -> List<List<Point>> {
  radius = radius_for(chronicle.glacier.falls.size)
  arrangements = arrange_all(view, chronicle, radius)
  chronicle.stories.map(
    story => trail_of(view, story, chronicle.frames, arrangements, radius).points
  )
}

// Returns the marked stones' trails, and then the stones with their names.
fn draw_marked(
  view: View,
  chronicle: Chronicle,
  timeline: Timeline,
  arrangements: [Arrangement],
  gaps: [Gap],
  obstacles: [Area],
) -> (List<Html>, List<Html>) {
  (frames, radius) = (chronicle.frames, radius_for(chronicle.glacier.falls.size))
  stories = chronicle.stories.filter(story => chronicle.glacier.stones[story.index] is not none)
  stones = stories.map(story => Marked {
    name: story.name,
    places: arrangements.map(each => each.points[story.index]?.rounded()),
  })

  flags = name_picture.place(stones, frames.size, obstacles)
  var trails = List<Html>(), marks = List<Html>()
  for rank, story in stories {
    color = marked_colors[rank % marked_colors.size]
    is_lying = frames
      .filter_map(frame => frame.stones[story.index]?.place)
      .map(place => place is :on_ground(_))
    trail = trail_of(view, story, frames, arrangements, radius)
    trails.push(trail.draw(timeline, frames.size, is_lying, color))

    track = stones[rank].places.filter_map(place => place)
    mark = name_picture.draw(story.name, color, flags[rank], timeline, frames.size - track.size)
    marks.push(follow(timeline, frames.size, track, mark, (frame, stop) => {
      gaps[frame].go_along(trail.leg(stop))
    }))
  }

  (trails, marks)
}

// The ground is drawn here, since it goes over the mounds and under the stones. The marked stones'
// names stay clear of the obstacles.
pub fn draw_ground_and_stones(
  view: View,
  chronicle: Chronicle,
  timeline: Timeline,
  obstacles: [Area],
) -> Html {
  (falls, frames) = (chronicle.glacier.falls, chronicle.frames)
  radius = radius_for(falls.size)
  arrangements = arrange_all(view, chronicle, radius)
  gaps = gaps_between(view, frames, arrangements, radius)
  var plain = List<Html>()
  for index, fall in falls {
    track = arrangements.filter_map(each => each.points[index])
    if track.is_empty() or fall.name is not none { continue }

    color = plain_colors[index % plain_colors.size]
    dot: Html = "<circle class='stone' r='{radius.round_to(2)}' fill='{color}'/>"
    plain.push(follow(timeline, frames.size, track, dot, (frame, stop) => {
      (before, after) = (frames[frame].stones[index], frames[frame + 1].stones[index])
      ride(gaps[frame], before, track[stop], after, track[stop + 1])
    }))
  }

  (trails, marked) = draw_marked(view, chronicle, timeline, arrangements, gaps, obstacles)
  "{draw_mounds(view, arrangements, timeline)}{ground(view)}{trails}{plain}{marked}"
}

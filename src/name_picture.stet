// Puts each marked stone's name where it can be read, on a pole that joins it to the stone.
import markup
import ./stone_layout { Marked }
import ./timeline { Timeline }
import ./view { Area, Point, bottom, left, right, room_for, text_width, top }

const font_size = 14.0

// How far a name reaches above and below its baseline, with its white edge.
const ascent = 14.0
const descent = 4.5

// A name keeps this far from the center of a marked stone.
const stone_room = 6.0

// A stone that has moved less than a pixel hasn't been seen to move.
fn is_same_spot(place: Point?, spot: Point) -> Bool {
  place is some(at) and at.distance_to(spot) < 1.0
}

// Returns the last frame in which the stone is still at this spot, from `frame` on.
fn end_of_stay(stone: Marked, frame: Int, spot: Point) -> Int {
  var last = frame
  while last + 1 < stone.places.size and is_same_spot(stone.places[last + 1], spot) { last += 1 }

  last
}

// A name as it's put up: where its stone is, and the middle of its baseline. Its pole may end up to
// `reach` from that middle, which is within the letters even if their width was guessed.
pub type Flag { stone: Point, at: Point, width: F64, reach: F64, scale: F64 }

fn Flag.area(self) -> Area {
  Area {
    left: @at.x - @width / 2.0,
    top: @at.y - ascent * @scale,
    right: @at.x + @width / 2.0,
    bottom: @at.y + descent * @scale,
  }
}

fn Flag.offset(self) -> Point { Point { x: @at.x - @stone.x, y: @at.y - @stone.y } }

fn Flag.hangs(self) -> Bool { @at.y > @stone.y }

fn Flag.pole_end(self) -> Point {
  Point {
    x: @stone.x.clamp(@at.x - @reach, @at.x + @reach),
    y: @at.y + @scale * if @hangs() { -12.0 } else { 3.0 },
  }
}

fn Flag.pole_crosses(self, other: Flag) -> Bool { other.area().is_crossed(@stone, @pole_end()) }

// `rank` counts the marked stones from 0. Their flags take turns among three heights, so that
// stones which pass each other seldom have to move their names. A name shifts sideways where it
// would run out of the scene.
fn usual_flag(name: Str, rank: Int, stone: Point, scale: F64) -> Flag {
  width = min((room_for(name, font_size) + 4.0) * scale, right - left - 2.0)
  margin = width / 2.0 + 1.0
  at = Point {
    x: min(max(stone.x, left + margin), right - margin),
    y: stone.y - F64(12 + 15 * (rank % 3)),
  }

  Flag { stone, at: at.rounded(), width, reach: text_width(name, font_size) * scale / 4.0, scale }
}

// A name has to be wholly above or below its stone, or the pole would run through its letters.
fn Flag.fits(self, obstacles: [Area], others: [Flag]) -> Bool {
  area = @area()
  left <= area.left
    and area.right <= right
    and top <= area.top
    and area.bottom <= bottom
    and (area.bottom <= @stone.y - stone_room or area.top >= @stone.y + stone_room)
    and not others.any(other => area.overlaps(other.area()))
    and not obstacles.any(obstacle => area.overlaps(obstacle))
}

// Returns what counts against a place, as so many more pixels from the usual one. A pole through a
// name leaves doubt about whose it is, and a name shouldn't swap sides for a small gain.
fn Flag.drawbacks(self, others: [Flag], earlier: Flag?) -> F64 {
  crossings = others.count(other => @pole_crosses(other) or other.pole_crosses(self))
  shift = if earlier is some(flag) { @offset().distance_to(flag.offset()) } else { 0.0 }
  60.0 * F64(crossings) + shift / 2.0 + if @hangs() { 30.0 } else { 0.0 }
}

// The places that are tried are this many pixels apart.
const row_step = 5.0
const column_step = 8.0

// Counts 0, -1, 1, -2, 2 and so on.
fn outward(count: Int) -> F64 {
  F64(if count % 2 == 0 { count / 2 } else { -(count + 1) / 2 })
}

// Returns the best free place in the scene, if there's any.
fn best_flag(usual: Flag, obstacles: [Area], others: [Flag], earlier: Flag?) -> Flag? {
  var best: Flag? = none, least = F64.infinity(), row = 0
  while (row_step * outward(row)).abs() < min(least, bottom - top) {
    var column = 0
    loop {
      (across, down) = (column_step * outward(column), row_step * outward(row))
      flag = Flag { ..usual, at: Point { x: usual.at.x + across, y: usual.at.y + down } }
      distance = flag.at.distance_to(usual.at)
      if distance >= least or across.abs() > right - left - usual.width { break }

      if flag.fits(obstacles, others) {
        cost = distance + flag.drawbacks(others, earlier)
        if cost < least {
          best = flag
          least = cost
        }
      }

      column += 1
    }

    row += 1
  }

  best
}

fn stone_areas(stones: [Marked], frame: Int) -> List<Area> {
  stones.filter_map(stone => stone.places[frame]).map(at => Area {
    left: at.x - stone_room,
    top: at.y - stone_room,
    right: at.x + stone_room,
    bottom: at.y + stone_room,
  })
}

// One stone's name through the frames so far. `flags` has one for each since the stone fell, and
// `standing` is the latest as it was put up.
data Placing { flags: List<Flag> = [], standing: Flag? = none }

// A name stays where it is for as long as its stone does. Returns its flag if it's staying.
fn Placing.stay(edit self, place: Point) -> Flag? {
  flag = try @standing
  if not is_same_spot(place, flag.stone) { return none }

  @flags.push(Flag { ..flag, stone: place })
  flag
}

fn Placing.put_up(edit self, flag: Flag) {
  @flags.push(flag)
  @standing = flag
}

// Adds a frame for names that are kept apart. Those that have to move are put up anew, and those
// that will then stay the longest choose first. Returns whether they all found room.
fn add_frame(
  edit placings: List<Placing>,
  stones: [Marked],
  frame: Int,
  obstacles: [Area],
  scale: F64,
) -> Bool {
  var standing = List<Flag>(), waiting = List<(Int, Point, Int)>(), has_room = true
  for rank, stone in stones {
    place = stone.places[frame] else continue
    if placings[rank].stay(place) is some(flag) {
      standing.push(flag)
    } else {
      waiting.push((rank, place, end_of_stay(stone, frame, place)))
    }
  }

  for (rank, place, last_frame) in waiting.sorted_by(((_, _, last)) => -last) {
    // It covers no marked stone, nor one that will come to lie there.
    taken = obstacles + stone_areas(stones, frame) + stone_areas(stones, last_frame)
    usual = usual_flag(stones[rank].story.name, rank, place, scale)
    best = best_flag(usual, taken, standing, placings[rank].standing)
    if best is none { has_room = false }
    placings[rank].put_up(best else usual)
    standing.push(best else usual)
  }

  has_room
}

// Eight of the widest names have needed 0.55, in a scene full of signs and notes.
const scales: List<F64> = [1.0, 0.85, 0.7, 0.55, 0.4]

// Keeps the names clear of each other and of the obstacles. If one finds no room, they all start
// again at the next scale, for as long as there is one. Returns their flags, and their scale.
fn place_apart(stones: [Marked], frame_count: Size, obstacles: [Area]) -> (List<List<Flag>>, F64) {
  var placings = List.filled(stones.size, Placing {}), frame = 0, attempt = 0
  while frame < frame_count {
    has_room = add_frame(edit placings, stones, frame, obstacles, scales[attempt])
    frame += 1
    if not has_room and attempt + 1 < scales.size {
      placings = List.filled(stones.size, Placing {})
      frame = 0
      attempt += 1
    }
  }

  (placings.map(placing => placing.flags), scales[attempt])
}

// Keeps a name in the scene, and takes no notice of what else is there.
fn place_alone(stone: Marked, rank: Int, scale: F64) -> List<Flag> {
  var placing = Placing {}
  for place in stone.places.filter_map(each => each) {
    if placing.stay(place) is not none { continue }

    usual = usual_flag(stone.story.name, rank, place, scale)
    placing.put_up(best_flag(usual, [], [], none) else usual)
  }

  placing.flags
}

// Any later names are placed alone, since a search of a full scene is slow.
const max_kept_apart = 16

// Returns each stone's flags, one for each frame since it fell.
pub fn place(stones: [Marked], frame_count: Size, obstacles: [Area]) -> List<List<Flag>> {
  (apart, scale) = place_apart(stones.first_items(max_kept_apart), frame_count, obstacles)
  var flags = apart
  for rank in flags.size..stones.size { flags.push(place_alone(stones[rank], rank, scale)) }

  flags
}

// Draws a stone with its pole and its name, all measured from the stone's center.
pub fn draw(stone: Marked, flags: [Flag], timeline: Timeline, first_frame: Size) -> Html {
  poles: List<Text> = flags.map(flag => {
    end = flag.pole_end()
    "M0 0l{Point { x: end.x - flag.stone.x, y: end.y - flag.stone.y }.text()}"
  })

  text: Html = "<text class='name' transform='scale({flags[0].scale})'>{stone.story.name}</text>"
  """
    <g stroke='{stone.color}'>{timeline.morph("pole", poles, first_frame)}</g><circle class='marked' r='5' fill='{stone.color}'/>
    {timeline.move(flags.map(flag => flag.offset()), text, first_frame)}
    """
}

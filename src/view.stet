// Where things in the valley go in the picture.
import ./stone { valley_end }
import ./valley { Cell, blend, cell_count }

pub const page_width = 1200.0

// The edges of the scene, which is the valley's part of the page.
pub const left = 80.0
pub const right = 1160.0
pub const top = 96.0
pub const bottom = 640.0

// Room for mountains above the highest ice, and for labels below the lowest ground.
const sky_room = 44.0
const ground_room = 76.0

pub const cell_pixels = (right - left) / F64(cell_count)

pub data Point { x: F64, y: F64 }

// Returns the point as its text gives it.
pub fn Point.rounded(self) -> Point { Point { x: @x.round_to(1), y: @y.round_to(1) } }

pub fn Point.distance_to(self, other: Point) -> F64 {
  (across, down) = (other.x - @x, other.y - @y)
  (across * across + down * down).sqrt()
}

pub fn Point.toward(self, other: Point, share: F64) -> Point {
  Point { x: blend(@x, other.x, share), y: blend(@y, other.y, share) }
}

pub data Area { left: F64, top: F64, right: F64, bottom: F64 }

pub fn Area.overlaps(self, other: Area) -> Bool {
  @left < other.right and other.left < @right and @top < other.bottom and other.top < @bottom
}

// Whether a straight line passes through the area.
pub fn Area.is_crossed(self, from: Point, to: Point) -> Bool {
  bounds = Area {
    left: min(from.x, to.x),
    top: min(from.y, to.y),
    right: max(from.x, to.x),
    bottom: max(from.y, to.y),
  }

  if not @overlaps(bounds) { return false }

  // It does if there are corners on both of its sides.
  sides = [(@left, @top), (@right, @top), (@left, @bottom), (@right, @bottom)].map(
    ((x, y)) => (x - from.x) * (to.y - from.y) - (y - from.y) * (to.x - from.x)
  )
  sides.any(side => side < 0.0) and sides.any(side => side > 0.0)
}

pub fn number(value: F64) -> Text { "{value.round_to(1) + 0.0}" }  // Adding 0 turns -0 into 0.

pub fn Point.text(self) -> Text { "{number(@x)} {number(@y)}" }

pub fn path_through(points: [Point]) -> Text { "M" + points.map(point => point.text()).join("L") }

// Returns how far along a line each of its points is.
pub fn lengths_along(line: [Point]) -> List<F64> {
  var lengths = List.filled(line.size, 0.0)
  for index in 1..line.size {
    lengths[index] = lengths[index - 1] + line[index - 1].distance_to(line[index])
  }

  lengths
}

// The widths from ' ' to '~' in the bold fonts that style.html asks for, in thousandths of the
// size.
const glyph_widths: List<Int> = [
  278, 333, 474, 556, 556, 889, 722, 238, 333, 333, 389, 584, 278, 333, 278, 278, 556, 556, 556,
  556, 556, 556, 556, 556, 556, 556, 333, 333, 584, 584, 584, 611, 975, 722, 722, 722, 722, 667,
  611, 778, 722, 278, 556, 722, 611, 833, 722, 778, 667, 778, 722, 667, 611, 722, 667, 944, 667,
  667, 611, 333, 278, 333, 584, 556, 333, 556, 611, 556, 611, 556, 333, 611, 611, 278, 278, 556,
  278, 889, 611, 611, 611, 611, 389, 556, 333, 611, 556, 778, 556, 556, 500, 389, 280, 389, 584,
]

// Returns how many pixels wide a bold line is. Beyond ASCII it's a generous guess, in which the
// scripts from East Asia's on are square.
pub fn text_width(text: Str, font_size: F64) -> F64 {
  var width = 0
  for char in text.chars {
    width += glyph_widths.get(Int(char) - 32) else if char < '\u{2E80}' { 750 } else { 1000 }
  }

  F64(width) / 1000.0 * font_size
}

// Returns a width that a bold line stays within, even if it's all of letters such as Æ, or emoji.
pub fn room_for(text: Str, font_size: F64) -> F64 {
  text_width(text, font_size) + 0.3 * font_size * F64(text.char_list().count(char => char > '~'))
}

// `low` and `high` are the heights that the scene has to show, in meters.
pub data View { bed: List<F64>, length: F64, low: F64, high: F64 }

pub fn View.pixels_per_meter(self) -> F64 {
  (bottom - ground_room - top - sky_room) / (@high - @low)
}

pub fn View.x(self, distance: F64) -> F64 { blend(left, right, distance / @length) }

pub fn x_of(position: Int) -> F64 { blend(left, right, F64(position) / F64(valley_end)) }

pub fn View.y(self, height: F64) -> F64 {
  bottom - ground_room - (height - @low) * @pixels_per_meter()
}

// Reads a value that's given for the middle of each cell from `first_cell` on, as the drawn
// outlines do.
pub fn sample(values: [F64], x: F64, first_cell: Cell = 0) -> F64 {
  place = ((x - left) / cell_pixels - 0.5).clamp(0.0, F64(cell_count - 1))
  cell = place.floor().to_int_clamped(0, cell_count - 2)
  blend(values[cell - first_cell], values[cell - first_cell + 1], place - F64(cell))
}

pub fn View.ground_y(self, x: F64) -> F64 { @y(sample(@bed, x)) }

// Returns how far down the page the ground gets, anywhere from one x to another.
pub fn View.lowest_ground_y(self, from: F64, to: F64) -> F64 {
  var lowest = max(@ground_y(from), @ground_y(to))
  for cell, height in @bed {
    if from < left + (F64(cell) + 0.5) * cell_pixels < to { lowest = max(lowest, @y(height)) }
  }

  lowest
}

// Outlines make up most of the file. So they're in small whole steps, and are drawn inside a group
// that scales them down by this much.
pub const outline_scale = 0.25

fn steps(pixels: F64) -> Int {
  (pixels / outline_scale).round().to_int() else panic("it's on the page")
}

// Returns a line that's `heights` meters above the bed, from the valley's head across `cells`
// cells.
pub fn View.outline(self, heights: [F64], cells: Int = cell_count) -> Text {
  var y = steps(@y(@bed[0] + heights[0]))
  var path = "M{steps(left)} {y}l{steps(cell_pixels / 2.0)} 0"
  for cell in 1..cells {
    next = steps(@y(@bed[cell] + heights[cell]))
    path.add(" {steps(cell_pixels)}{if next < y { "" } else { " " }}{next - y}")
    y = next
  }

  if cells == cell_count { path.add("H{steps(right)}") }

  path
}

// Closes an outline along the bottom of the scene, so that it can be filled.
pub fn filled(outline: Str) -> Text { "{outline}V{steps(bottom)}H{steps(left)}Z" }

test "an outline and a sample agree on where the ground is" {
  view = View {
    bed: List.filled_by(cell_count, cell => F64(cell % 2)),
    length: 120.0,
    low: 0.0,
    high: 424.0,
  }

  expect view.outline(List.filled(cell_count, 0.0), cells: 3) == "M320 2256l18 0 36-4 36 4"
  expect view.ground_y(view.x(1.5)) == 563.0 and view.ground_y(view.x(2.0)) == 563.5
}

test "a line crosses an area only if it goes inside" {
  area = Area { left: 0.0, top: 0.0, right: 4.0, bottom: 2.0 }
  for (from, to, crosses) in [
    ((2.0, -1.0), (2.0, 3.0), true),
    ((-1.0, 2.0), (2.0, -1.0), true),
    ((-2.0, 1.0), (1.0, -2.0), false),
    ((1.0, -5.0), (2.0, 0.0), false),
  ] {
    expect area.is_crossed(Point { x: from.0, y: from.1 }, Point { x: to.0, y: to.1 }) == crosses
  }
}

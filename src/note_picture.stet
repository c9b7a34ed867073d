// Sets the ranger's notes in the plain rock under the glacier, or else below the scene.
import markup
import unicode
import ./frames { Frame }
import ./notes { Note }
import ./timeline { Timeline }
import ./valley { Cell, blend, cell_count }
import ./view { Area, Point, View, bottom, cell_pixels, left, number, right, room_for, top }

const font_size = 18.0
const line_height = 24.0
const margin = 12.0

// The widths to wrap a note to in the rock, from the best to the worst.
const line_widths: List<F64> = [
  400.0,
  540.0,
  300.0,
  720.0,
  right - left - 2.0 * margin,
  200.0,
  140.0,
]

// Breaks a text at its spaces, and inside any word that's wider than a line.
fn wrap(text: Str, width: F64) -> List<Text> {
  var lines = List<Text>()
  for word in text.words() {
    if lines.last() is some(line) and room_for("{line} {word}", font_size) <= width {
      lines[lines.size - 1].add(" {word}")
      continue
    }

    var piece = ""
    for letter in unicode.graphemes(word) {
      if not piece.is_empty() and room_for("{piece}{letter}", font_size) > width {
        lines.push(replace(edit piece, ""))
      }

      piece.add(letter)
    }

    lines.push(piece)
  }

  lines
}

// For each cell, how far down the page the plain rock begins. Nothing is drawn from there down.
pub type Rock { tops: List<F64> }

// The scene down to here is left for the names that hang below stones, where there's little sky.
const lowest_hanging_name = top + 120.0

pub fn Rock.new(view: View) -> Rock {
  var rock = Rock { tops: List.filled(cell_count, lowest_hanging_name) }
  rock.leave_line(List.filled_by(2 * cell_count + 1, half => {
    x = left + F64(half) * cell_pixels / 2.0
    Point { x, y: view.ground_y(x) }
  }))

  rock
}

// Returns the cell that's drawn this many pixels across the page.
fn cell_at_pixel(x: F64) -> Cell { ((x - left) / cell_pixels).to_int_clamped(0, cell_count - 1) }

// Gives up an area, and all that's above it.
pub fn Rock.leave_area(edit self, area: Area) {
  for cell in cell_at_pixel(area.left)..=cell_at_pixel(area.right) {
    @tops[cell] = max(@tops[cell], area.bottom)
  }
}

// The same for a line through these points.
pub fn Rock.leave_line(edit self, points: [Point]) {
  for index in 1..points.size {
    (from, to) = (points[index - 1], points[index])
    (first, last) = (cell_at_pixel(min(from.x, to.x)), cell_at_pixel(max(from.x, to.x)))
    for cell in first..=last {
      // A straight line is lowest at one of the cell's edges, or where it ends.
      for edge in [cell, cell + 1] {
        x = left + F64(edge) * cell_pixels
        y = if first == last {
          max(from.y, to.y)
        } else {
          blend(from.y, to.y, ((x - from.x) / (to.x - from.x)).clamp(0.0, 1.0))
        }

        @tops[cell] = max(@tops[cell], y)
      }
    }
  }
}

// Returns the top left corner of a block that's halfway down the rock, as near the head as it fits.
fn Rock.find_room(self, width: F64, height: F64) -> Point? {
  for first in 0..cell_count {
    x = left + F64(first) * cell_pixels + margin
    if x + width + margin > right { break }

    ceiling =
      @tops[first..cell_at_pixel(x + width + margin) + 1].max() else panic("a block has a width")
    spare = bottom - ceiling - height
    if spare >= 2.0 * margin { return Point { x, y: ceiling + spare / 2.0 } }
  }

  none
}

pub type Block { note: Note, lines: List<Text>, corner: Point, is_in_rock: Bool }

fn height_of(lines: [Text]) -> F64 { line_height * F64(lines.size) }

fn width_of(lines: [Text]) -> F64 {
  lines.map(line => room_for(line, font_size)).max() else panic("a note has words")
}

pub fn Block.area(self) -> Area {
  Area {
    left: @corner.x,
    top: @corner.y,
    right: @corner.x + width_of(@lines),
    bottom: @corner.y + height_of(@lines),
  }
}

pub fn place(note: Note, rock: Rock) -> Block {
  for limit in line_widths {
    lines = wrap(note.words, limit)
    if rock.find_room(width_of(lines), height_of(lines)) is some(corner) {
      return Block { note, lines, corner, is_in_rock: true }
    }
  }

  // This is just under the scale of distances.
  corner = Point { x: left, y: bottom + 32.0 }
  Block { note, lines: wrap(note.words, right - left), corner, is_in_rock: false }
}

// Returns how much taller the page has to be, between the scene and the charts.
pub fn room_below(blocks: [Block]) -> F64 {
  blocks.filter(block => not block.is_in_rock).map(block => height_of(block.lines) + margin).max()
    else 0.0
}

fn Block.draw(self) -> Html {
  rows: List<Html> = List.filled_by(@lines.size, index => {
    "<text y='{number(font_size + line_height * F64(index))}'>{@lines[index]}</text>"
  })

  class = if @is_in_rock { "note on-rock" } else { "note" }
  "<g class='{class}' transform='translate({@corner.text()})'>{rows}</g>"
}

pub fn draw(blocks: [Block], frames: [Frame], timeline: Timeline) -> Html {
  shown = blocks.map(block => {
    timeline.show(frames.map(frame => block.note.has_year(frame.year)), block.draw())
  })

  "{shown}"
}

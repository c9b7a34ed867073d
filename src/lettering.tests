// Measures the picture's writing as a browser would set it. The widths are the tests' own, so that
// they're a check on those in view.stet.
import ./page
import ./playback { Movie }
import ./view { Area, Point }

// Helvetica Bold's widths from ' ' to '~', in thousandths of its size. Arial's are the same.
const glyph_widths: List<Int> = [
  278, 333, 474, 556, 556, 889, 722, 238, 333, 333, 389, 584, 278, 333, 278, 278, 556, 556, 556,
  556, 556, 556, 556, 556, 556, 556, 333, 333, 584, 584, 584, 611, 975, 722, 722, 722, 722, 667,
  611, 778, 722, 278, 556, 722, 611, 833, 722, 778, 667, 778, 722, 667, 611, 722, 667, 944, 667,
  667, 611, 333, 278, 333, 584, 556, 333, 556, 611, 556, 611, 556, 333, 611, 611, 278, 278, 556,
  278, 889, 611, 611, 611, 611, 389, 556, 333, 611, 556, 778, 556, 556, 500, 389, 280, 389, 584,
]

// The tests' only other letter is square.
pub fn set_width(text: Str, size: F64) -> F64 {
  widths =
    text.char_list().map(char => if char == '氷' { 1000 } else { glyph_widths[Int(char) - 32] })
  F64(widths.sum()) / 1000.0 * size
}

pub fn unescaped(text: Str) -> Text {
  text
    .replace("&lt;", "<")
    .replace("&gt;", ">")
    .replace("&quot;", "\"")
    .replace("&#39;", "'")
    .replace("&amp;", "&")
}

// How style.html sets each kind of writing. `anchor` is the share of a line that's left of its x.
pub table Writing | size: F64 | anchor: F64 {
  title           | 30.0      | 0.0
  clock           | 30.0      | 1.0
  key             | 12.5      | 1.0
  ridge_dates     | 16.0      | 0.5
  ridge_count     | 12.5      | 0.5
  sign            | 13.0      | 0.5
  note            | 18.0      | 0.0
  stone_name      | 14.0      | 0.5
}

// Returns where a line of text is on the page.
pub fn area_of_text(movie: Movie, id: Int, writing: Writing, time: F64? = none) -> Area {
  (x, y) = (movie.number(id, "x"), movie.number(id, "y"))
  (size, anchor) = (writing.size, writing.anchor)
  width = set_width(unescaped(movie.text(id)), size)
  from = movie.place(id, time, Point { x: x - anchor * width, y: y - 0.9 * size })
  to = movie.place(id, time, Point { x: x + (1.0 - anchor) * width, y: y + 0.22 * size })
  Area { left: from.x, top: from.y, right: to.x, bottom: to.y }
}

pub fn label_areas(movie: Movie, text: page.LabelText) -> List<Area> {
  [area_of_text(movie, text.dates, :ridge_dates), area_of_text(movie, text.count, :ridge_count)]
}

// Returns each line of the key and of the ridges' labels, in all their wordings.
pub fn key_and_labels(movie: Movie) -> List<Area> {
  key = page.key_lines(movie).map(id => area_of_text(movie, id, :key))
  expect key.size >= 4
  key + page.label_texts(movie).flat_map(text => label_areas(movie, text))
}

pub fn sign_areas(movie: Movie) -> List<Area> {
  page.signs(movie).map(sign => area_of_text(movie, sign.name, :sign))
}

pub fn note_areas(movie: Movie, note: Int) -> List<Area> {
  movie.children(note).map(line => area_of_text(movie, line, :note))
}

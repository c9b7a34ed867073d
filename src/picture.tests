import ./captions { check_title }
import ./landmark_picture { check_landmarks }
import ./name_picture { check_name_is_on_page }
import ./note_picture { check_note_times }
import ./samples { Glyph, Repeats, Rough, bear, ramp, whole_record }

fn attribute(tag: Str, name: Str) -> Text {
  rest = tag.cut_text(" {name}='").1 else panic("the animation has that attribute")
  rest.cut('\'').0
}

// A path's commands, and how many numbers it has.
fn form_of(path: Str) -> (List<u8>, Int) {
  (
    path.bytes.filter(byte => byte.is_letter()),
    path.split_in(separators).filter(part => not part.is_empty()).size,
  )
}

const separators = ascii_set(" -MlHVZ")

// A browser drops an animation whose times are wrong, and jumps between paths of different forms.
test "in any valley, every animation is one that a browser can play" (rough: Rough) {
  set_time_limit(120s)
  svg = draw(whole_record(rough.text(), 3), false)
  expect not svg.contains("NaN") and not svg.contains("Infinity")
  for part in svg.split_text("<animate").list()[1..] {
    tag = part.cut('>').0
    times = attribute(tag, "keyTimes").split(';').map(time => time.to_float() else -1.0)
    listed = attribute(tag, "values")
    values = listed.split(';').list()
    expect times.size == values.size and times.is_sorted() and times[0] == 0.0
    expect tag.contains("discrete") or times.last() == 1.0
    if tag.contains("attributeName='d'") {
      expect values.all(value => form_of(value) == form_of(values[0]))
    }
  }
}

test "a title or a stone's name can't add markup" {
  valley = ramp("title <script>&\nclimate 0 4 5\nclimate 3 4 5\nstone 1 9 </text><script>")
  svg = draw(whole_record(valley, 15), false)
  expect not svg.contains("<script") and svg.contains("&lt;script&gt;&amp;")
}

type Distance = Int where 0 <= it <= 3000

test "whatever the ranger writes can be read in full" (
  glyphs: [Glyph; 2],
  repeats: Repeats,
  distance: Distance,
) {
  words = glyphs.map(glyph => u8(glyph)).utf8_lossy().repeat(repeats)
  check_title(words)
  check_name_is_on_page(words, distance)
}

test "the example talk's notes and landmarks can all be read" {
  check_note_times(bear, 1850, 2025)
  check_landmarks(bear)
}

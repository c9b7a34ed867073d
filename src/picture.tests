import ./chronicle
import ./samples { Rough, ramp }

fn attribute(tag: Str, name: Str) -> Text {
  rest = tag.cut_text(" {name}='").1 else panic("the animation has that attribute")
  rest.cut('\'').0
}

// A path's commands, and how many numbers it has.
fn form_of(path: Str) -> (List<u8>, Int) {
  (
    path.bytes.filter(byte => byte.is_letter()),
    path.split_in(separators).filter(part => not part.is_empty()).size,
  )
}

const separators = ascii_set(" -MlHVZ")

// A browser drops an animation whose times are wrong, and jumps between paths of different forms.
test "in any valley, every animation is one that a browser can play" (rough: Rough) {
  set_time_limit(120s)
  svg = draw(chronicle.record(rough.scenario(), 12, 3), false)
  expect not svg.contains("NaN") and not svg.contains("Infinity")
  for part in svg.split_text("<animate").list()[1..] {
    tag = part.cut('>').0
    times = attribute(tag, "keyTimes").split(';').map(time => time.to_float() else -1.0)
    listed = attribute(tag, "values")
    values = listed.split(';').list()
    expect times.size == values.size and times.is_sorted() and times[0] == 0.0
    expect tag.contains("discrete") or times.last() == 1.0
    if tag.contains("attributeName='d'") {
      expect values.all(value => form_of(value) == form_of(values[0]))
    }
  }
}

test "a title or a stone's name can't add markup" {
  scenario = ramp("title <script>&\nclimate 0 4 5\nclimate 3 4 5\nstone 1 9 </text><script>")
  svg = draw(chronicle.record(scenario, 3, 15), false)
  expect not svg.contains("<script") and svg.contains("&lt;script&gt;&amp;")
}

test "each year's layer is drawn, and a long history's key says how many years a layer is" {
  still = draw(chronicle.record(ramp("climate 0 4 5\nclimate 25 4 5"), 25, 15), true)
  expect still.count("class='layer'") == 24 and still.count("class='ice") == 3
  expect still.contains("is 1 year of snow, and each band is 10.")

  long = draw(chronicle.record(ramp("climate -600 0 5\nclimate 600 0 5"), 600, 15), true)
  expect long.contains("is 5 years of snow, and each band is 50.")
}

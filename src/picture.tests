import ./captions { check_title }
import ./landmark_picture { check_landmarks }
import ./name_picture { check_name_is_on_page }
import ./note_picture { check_note_times }
import ./page
import ./samples { Glyph, Repeats, Rough, bear, long_ramp, ramp, record_until, whole_record }

fn attribute(tag: Str, name: Str) -> Text {
  rest = tag.cut_text(" {name}='").1 else panic("the animation has that attribute")
  rest.cut('\'').0
}

// A path's commands, and how many numbers it has.
fn form_of(path: Str) -> (List<u8>, Int) {
  (
    path.bytes.filter(byte => byte.is_letter()),
    path.split_in(separators).filter(part => not part.is_empty()).size,
  )
}

const separators = ascii_set(" -MlHVZ")

// A browser drops an animation whose times are wrong, and jumps between paths of different forms.
test "in any valley, every animation is one that a browser can play" (rough: Rough) {
  set_time_limit(120s)
  svg = draw(whole_record(rough.text(), 3), false)
  expect not svg.contains("NaN") and not svg.contains("Infinity")
  for part in svg.split_text("<animate").list()[1..] {
    tag = part.cut('>').0
    times = attribute(tag, "keyTimes").split(';').map(time => time.to_float() else -1.0)
    listed = attribute(tag, "values")
    values = listed.split(';').list()
    expect times.size == values.size and times.is_sorted() and times[0] == 0.0
    expect tag.contains("discrete") or times.last() == 1.0
    if tag.contains("attributeName='d'") {
      expect values.all(value => form_of(value) == form_of(values[0]))
    }
  }
}

test "a title or a stone's name can't add markup" {
  valley = ramp("title <script>&\nclimate 0 4 5\nclimate 3 4 5\nstone 1 9 </text><script>")
  svg = draw(whole_record(valley, 15), false)
  expect not svg.contains("<script") and svg.contains("&lt;script&gt;&amp;")
}

test "each year's layer is drawn, and a long history's key says how many years a layer is" {
  still = draw(whole_record(ramp("climate 0 4 5\nclimate 25 4 5"), 15), true)
  expect still.count("class='layer'") == 24 and still.count("class='ice") == 3
  expect still.contains("is 1 year of snow, and each band is 10.")

  long = draw(whole_record(ramp("climate -600 0 5\nclimate 600 0 5"), 15), true)
  expect long.contains("is 5 years of snow, and each band is 50.")
}

test "ice that's far older than a late start has bands too, and the key says how wide" {
  // This ice hardly moves and never melts, so it keeps every band.
  cold = """
    ground 0 9
    ground 900000 9
    climate 0 0.05 -9
    climate 1300 0.05 -9
    rockfall 0 0 0
    """
  still = draw(whole_record(cold, 15, 1290), true)
  expect still.count("class='layer'") == 60 and still.count("class='ice") == 6 + 101
  expect still.contains("is 1 year of snow, and each band is 10.")
  expect still.contains("In ice from before 290, each band is 50 years.")

  younger = draw(record_until(cold, 1000, 15, 990), true)
  expect younger.count("class='ice") == 100 and not younger.contains("In ice from before")
}

type Distance = Int where 0 <= it <= 3000

test "whatever the ranger writes can be read in full" (
  glyphs: [Glyph; 2],
  repeats: Repeats,
  distance: Distance,
) {
  words = glyphs.map(glyph => u8(glyph)).utf8_lossy().repeat(repeats)
  check_title(words)
  check_name_is_on_page(words, distance)
}

test "the example talk's notes and landmarks can all be read" {
  check_note_times(bear, 1850, 2025)
  check_landmarks(bear)
}

test "the charts are of the years shown, and a settled glacier's length is level" {
  valley = ramp("climate 0 9 5\nclimate 100 4 5.4\nclimate 1500 4 5.4\nclimate 1600 3 7")
  late = page.still(record_until(valley, 1550, 15, 1400))
  expect page.chart_scales(late)[..4] == ["4.0", "3.5", "6.2", "5.4"]
  expect page.chart_years(late)[..2] == ["1400", "1550"]

  settled = page.still(record_until(valley, 1000, 15, 700))
  line = settled.corners(settled.all("class", "plot")[2], none)
  expect line.all(corner => corner.y == line[0].y)
}

test "a dry valley's snowfall doesn't read as none" {
  dry = long_ramp("climate 0 0.04 1\nclimate 500 0.02 1")
  expect page.chart_scales(page.still(whole_record(dry, 15)))[..4] == ["0.04", "0.02", "1.0", "1.0"]
}

// Returns what the ends of a scale should read, given in ten-thousandths.
fn fitting_scale(ends: [Int]) -> List<Text> {
  (high, low) = (max(ends[0], ends[1]), min(ends[0], ends[1]))
  for (places, unit) in [(1, 1000), (2, 100), (3, 10)] {
    shown = [high, low].map(end => end.sign() * ((end.abs() + unit / 2) / unit))
    is_clear = (shown[0] == shown[1]) == (high == low)
      and (shown[0] == 0) == (high == 0)
      and (shown[1] == 0) == (low == 0)
    if is_clear or places == 3 {
      return shown.map(end => (F64(end * unit) / 1e4).to_fixed(places))
    }
  }

  panic("three places are always taken")
}

type Digit = Int where -4 <= it <= 4
type Power = Int where 0 <= it <= 4

// Two values that are close to zero, to each other or to neither, and never halfway between marks.
data Ends { base: Digit, steps: [(Digit, Power); 2] }

fn Ends.in_ten_thousandths(self) -> List<Int> {
  [0, 1].map(at => @base / 2 * 10_000 + @steps[at].0 * Int(10).pow(@steps[at].1))
}

test "a scale has the fewest decimals that tell its ends from each other and from zero" (
  snow: Ends,
  warmth: Ends,
) {
  (snows, warmths) = (snow.in_ten_thousandths().map(end => end.abs()), warmth.in_ten_thousandths())
  lines = [0, 1].map(year => {
    "climate {year} {(F64(snows[year]) / 1e4).to_fixed(4)} {(F64(warmths[year]) / 1e4).to_fixed(4)}\n"
  })

  valley = ramp("{lines.join("")}rockfall 0 0 0")
  scales = page.chart_scales(page.still(whole_record(valley, 15)))
  expect scales[..4] == fitting_scale(snows) + fitting_scale(warmths)
  expect not scales[4].contains(".")
}

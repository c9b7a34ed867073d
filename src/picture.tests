import ./geometry { are_clear, has_point }
import ./landmark_picture { check_landmarks }
import ./lettering {
  Writing, area_of_text, key_and_labels, note_areas, set_width, sign_areas, unescaped,
}
import ./note_picture { check_note_times }
import ./page
import ./playback { Movie }
import ./samples {
  Bumpy, Glyph, Posts, Repeats, Rough, Twentieths, ages, bear, larch, larch_with_pearl, long_ramp,
  ramp, record_until, scenario_of, whole_record,
}
import ./view { Area, Point }

fn attribute(tag: Str, name: Str) -> Text {
  rest = tag.cut_text(" {name}='").1 else panic("the animation has that attribute")
  rest.cut('\'').0
}

// A path's commands, and how many numbers it has.
fn form_of(path: Str) -> (List<u8>, Int) {
  (
    path.bytes.filter(byte => byte.is_letter()),
    path.split_in(separators).filter(part => not part.is_empty()).size,
  )
}

const separators = ascii_set(" -MlHVZ")

// A browser drops an animation whose times are wrong, and jumps between paths of different forms.
test "in any valley, every animation is one that a browser can play" (rough: Rough) {
  set_time_limit(120s)
  svg = draw(whole_record(rough.text(), 3), false)
  expect not svg.contains("NaN") and not svg.contains("Infinity")
  for part in svg.split_text("<animate").list()[1..] {
    tag = part.cut('>').0
    times = attribute(tag, "keyTimes").split(';').map(time => time.to_float() else -1.0)
    listed = attribute(tag, "values")
    values = listed.split(';').list()
    expect times.size == values.size and times.is_sorted() and times[0] == 0.0
    expect tag.contains("discrete") or times.last() == 1.0
    if tag.contains("attributeName='d'") {
      expect values.all(value => form_of(value) == form_of(values[0]))
    }
  }
}

test "a title or a stone's name can't add markup" {
  valley = ramp("title <script>&\nclimate 0 4 5\nclimate 3 4 5\nstone 1 9 </text><script>")
  svg = draw(whole_record(valley, 15), false)
  expect not svg.contains("<script") and svg.contains("&lt;script&gt;&amp;")
}

test "each year's layer is drawn, and a long history's key says how many years a layer is" {
  still = draw(whole_record(ramp("climate 0 4 5\nclimate 25 4 5"), 15), true)
  expect still.count("class='layer'") == 24 and still.count("class='ice") == 3
  expect still.contains("is 1 year of snow, and each band is 10.")

  long = draw(whole_record(ramp("climate -600 0 5\nclimate 600 0 5"), 15), true)
  expect long.contains("is 5 years of snow, and each band is 50.")
}

test "ice that's far older than a late start has bands too, and the key says how wide" {
  // This ice hardly moves and never melts, so it keeps every band.
  cold = """
    ground 0 9
    ground 900000 9
    climate 0 0.05 -9
    climate 1300 0.05 -9
    rockfall 0 0 0
    """
  still = draw(whole_record(cold, 15, 1290), true)
  expect still.count("class='layer'") == 60 and still.count("class='ice") == 6 + 101
  expect still.contains("is 1 year of snow, and each band is 10.")
  expect still.contains("In ice from before 290, each band is 50 years.")

  younger = draw(record_until(cold, 1000, 15, 990), true)
  expect younger.count("class='ice") == 100 and not younger.contains("In ice from before")
}

test "the key explains the trails" {
  still = draw(whole_record(ramp("climate 0 4 5\nclimate 5 4 5"), 15), true)
  expect still.contains("path, dashed while it lies on the ground.")
}

// Draws a valley under the widest years, with a stone at the given distance.
fn movie_with(title: Str, name: Str, distance: Int) -> Movie {
  history = "climate -100000 0 5\nclimate -99999 0 5\nrockfall 0 0 0"
  valley = ramp("title {title}\n{history}\nstone -100000 {distance} {name}")
  page.play(whole_record(valley, 15))
}

fn check_title(title: Str) {
  movie = movie_with(title, "A", 0)
  end = movie.place(page.title(movie), none, Point {
    x: set_width(title, Writing.title.size),
    y: 0.0,
  })

  for year in page.clocks(movie) {
    expect end.x < movie.number(year, "x") - set_width(movie.text(year), Writing.clock.size)
  }
}

fn check_name(name: Str, distance: Int) {
  movie = movie_with("A", name, distance)
  middle = movie.place(movie.only("class", "name"), none).x
  half = set_width(name, Writing.stone_name.size) / 2.0
  expect middle - half >= 0.0 and middle + half <= page.width
  expect (middle - movie.place(movie.only("class", "marked"), none).x).abs() < half + 20.0
}

test "a title in capitals stays clear of the year" {
  check_title("THE GREAT WESTERN MOUNTAIN MEADOW GLACIER OF WYOMING")
}

test "the name of a stone at the valley's foot is all on the page" {
  check_name("The great granite boulder", 3000)
}

type Distance = Int where 0 <= it <= 3000

test "whatever the ranger writes can be read in full" (
  glyphs: [Glyph; 2],
  repeats: Repeats,
  distance: Distance,
) {
  words = glyphs.map(glyph => u8(glyph)).utf8_lossy().repeat(repeats)
  check_title(words)
  check_name(words, distance)
}

test "the example talk's notes and landmarks can all be read" {
  check_note_times(bear, 1850, 2025)
  check_landmarks(bear)
}

// In every frame, each marked stone's name is in the scene, has a line to its stone, and is clear
// of the other names, the signs, the labels, the notes and the key. It stays put while its stone
// does.
fn check_names(valley: Str, is_still: Bool = false) {
  movie = page.play(whole_record(valley, 3), is_still)
  (names, stones) = (movie.all("class", "name"), movie.all("class", "marked"))
  poles = movie.all("class", "pole")
  expect names.map(id => unescaped(movie.text(id)))
    == scenario_of(valley).falls.filter_map(fall => fall.name)

  notes = page.notes(movie).flat_map(note => note_areas(movie, note))
  fixed = key_and_labels(movie) + sign_areas(movie) + notes
  var times: List<F64?> = page.clocks(movie).map(clock => some(movie.entrance(clock)))
  times.push(none)
  var before: List<(Point, Area)?> = List.filled(names.size, none)
  for time in times {
    var taken = copy fixed
    for index, id in names {
      expect movie.is_shown(id, time) == movie.is_shown(stones[index], time)
      if not movie.is_shown(id, time) { continue }

      (stone, name) = (movie.place(stones[index], time), area_of_text(movie, id, :stone_name, time))
      expect page.is_in_scene(name) and taken.all(other => are_clear(name, other))
      taken.push(name)

      [start, end] = movie.corners(poles[index], time) else panic("a pole is one line")
      expect start == stone and not has_point(name, stone)
      expect name.left <= end.x <= name.right and name.top - 1.0 < end.y < name.bottom + 1.0

      if before[index] is some((stone_was, name_was)) and stone_was == stone {
        expect name == name_was
      }

      before[index] = (stone, name)
    }
  }
}

test "the examples' names can be read in every frame" {
  set_time_limit(120s)
  check_names(each(larch_with_pearl, bear, ages))
}

type NameLength = Int where 1 <= it <= 20

// A marked stone: when and where it falls, in twentieths of the history and the valley, and its
// name.
data Marked { year: Twentieths, distance: Twentieths, glyph: Glyph, length: NameLength }

fn marked_lines(stones: [Marked], years: Int, meters: F64) -> Text {
  lines = stones.map(stone => {
    name = [u8(stone.glyph)].utf8_lossy().repeat(stone.length)
    "stone {years * stone.year / 20} {meters * F64(stone.distance) / 20.0} {name}\n"
  })

  lines.join("")
}

test "in any valley, eight names can be read among the landmarks and notes" (
  rough: Rough,
  posts: Posts,
  stones: [Marked; 8],
  is_still: Bool,
) {
  set_time_limit(120s)
  meters = scenario_of(rough.text()).valley.length()
  notes = "note 0 4 {"WWWWWWW ".repeat(20)}\nnote 9 12 Watch the stones.\n"
  talk = posts.lines(meters) + notes + marked_lines(stones, 12, meters)
  check_names(rough.text() + talk, is_still)
}

test "over any humps and basins, eight names can be read as their stones travel" (
  bumpy: Bumpy,
  stones: [Marked; 8],
) {
  set_time_limit(120s)
  check_names(bumpy.text() + marked_lines(stones, 505, F64(bumpy.meters()) / 2.0))
}

test "eight of the widest names fit in one place, beside twelve of the widest signs" {
  distance = each(0, 2500, 4500, 5000)
  profile = each(long_ramp(""), "ground 0 3000\nground 4900 3000\nground 5000 2000\n")
  history = "climate 0 3 {each(5, 20)}\nclimate 20 3 20\nnote 0 20 {"WWWWWWW ".repeat(20)}\n"
  posts = "landmark {distance} {"@".repeat(30)}\n".repeat(12)
  stones = "stone 2 {distance} {"@".repeat(20)}\n".repeat(8)
  check_names(profile + history + posts + stones)
}

test "names are set smaller if a scene is too full for them" {
  plateau = "ground 0 3000\nground 4900 3000\nground 5000 2000\nclimate 0 3 20\nclimate 20 3 20\n"
  posts = "landmark 2000 {"氷".repeat(30)}\n".repeat(12)
  words = "{"氷".repeat(12)} ".repeat(20).char_list()
  notes = List
    .filled_by(20, year => {
      "note {year} {year} {words[..8 * year + 8].map(char => "{char}").join("")}\n"
    })
    .join("")

  stones = List.filled_by(8, at => "stone {2 * at} {600 * at} {"氷".repeat(20)}\n").join("")
  valley = plateau + posts + notes + stones
  check_names(valley)
  expect draw(whole_record(valley, 3), false).contains("class='name' transform='scale(0.")
}

test "the names of stones in one ridge don't hide each other" {
  set_time_limit(120s)
  still = page.still(whole_record(each(larch_with_pearl, ages), 15))
  names = still.all("class", "name").map(id => area_of_text(still, id, :stone_name))
  for index, name in names { expect names[..index].all(other => are_clear(name, other)) }
}

test "the charts are of the years shown, and a settled glacier's length is level" {
  valley = ramp("climate 0 9 5\nclimate 100 4 5.4\nclimate 1500 4 5.4\nclimate 1600 3 7")
  late = page.still(record_until(valley, 1550, 15, 1400))
  expect page.chart_scales(late)[..4] == ["4.0", "3.5", "6.2", "5.4"]
  expect page.chart_years(late)[..2] == ["1400", "1550"]

  settled = page.still(record_until(valley, 1000, 15, 700))
  line = settled.corners(settled.all("class", "plot")[2], none)
  expect line.all(corner => corner.y == line[0].y)
}

test "a dry valley's snowfall doesn't read as none" {
  dry = long_ramp("climate 0 0.04 1\nclimate 500 0.02 1")
  expect page.chart_scales(page.still(whole_record(dry, 15)))[..4] == ["0.04", "0.02", "1.0", "1.0"]
}

// Returns what the ends of a scale should read, given in ten-thousandths.
fn fitting_scale(ends: [Int]) -> List<Text> {
  (high, low) = (max(ends[0], ends[1]), min(ends[0], ends[1]))
  for (places, unit) in [(1, 1000), (2, 100), (3, 10)] {
    shown = [high, low].map(end => end.sign() * ((end.abs() + unit / 2) / unit))
    is_clear = (shown[0] == shown[1]) == (high == low)
      and (shown[0] == 0) == (high == 0)
      and (shown[1] == 0) == (low == 0)
    if is_clear or places == 3 {
      return shown.map(end => (F64(end * unit) / 1e4).to_fixed(places))
    }
  }

  panic("three places are always taken")
}

type Digit = Int where -4 <= it <= 4
type Power = Int where 0 <= it <= 4

// Two values that are close to zero, to each other or to neither, and never halfway between marks.
data Ends { base: Digit, steps: [(Digit, Power); 2] }

fn Ends.in_ten_thousandths(self) -> List<Int> {
  [0, 1].map(at => @base / 2 * 10_000 + @steps[at].0 * Int(10).pow(@steps[at].1))
}

test "a scale has the fewest decimals that tell its ends from each other and from zero" (
  snow: Ends,
  warmth: Ends,
) {
  (snows, warmths) = (snow.in_ten_thousandths().map(end => end.abs()), warmth.in_ten_thousandths())
  lines = [0, 1].map(year => {
    "climate {year} {(F64(snows[year]) / 1e4).to_fixed(4)} {(F64(warmths[year]) / 1e4).to_fixed(4)}\n"
  })

  valley = ramp("{lines.join("")}rockfall 0 0 0")
  scales = page.chart_scales(page.still(whole_record(valley, 15)))
  expect scales[..4] == fitting_scale(snows) + fitting_scale(warmths)
  expect not scales[4].contains(".")
}

test "the example's picture has every stone" {
  still = draw(whole_record(larch, 35), true)
  expect still.count("class='stone'") == 400 and still.count("class='marked'") == 3
}

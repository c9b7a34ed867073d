import ./geometry { are_clear, has_point }
import ./lettering {
  Writing, area_of_text, key_and_labels, note_areas, set_width, sign_areas, unescaped,
}
import ./page
import ./picture
import ./samples {
  Bumpy, Glyph, Posts, Rough, Twentieths, ages, bear, larch_with_pearl, long_ramp, scenario_of,
  whole_record, with_writing,
}
import ./story { Story }

fn marked(name: Str, places: [Point?]) -> Marked {
  Marked { story: Story { index: 0, name }, color: "red", places }
}

fn at(x: F64, y: F64) -> Point? { Point { x, y } }

fn offsets(flags: [Flag]) -> List<(F64, F64)> {
  flags.map(flag => (flag.offset().x, flag.offset().y))
}

pub fn check_name_is_on_page(name: Str, distance: Int) {
  movie = page.play(whole_record(with_writing("A", name, distance), 15))
  middle = movie.place(movie.only("class", "name"), none).x
  half = set_width(name, Writing.stone_name.size) / 2.0
  expect middle - half >= 0.0 and middle + half <= page.width
  expect (middle - movie.place(movie.only("class", "marked"), none).x).abs() < half + 20.0
}

// In every frame, each marked stone's name is in the scene, has a line to its stone, and is clear
// of the other names, the signs, the labels, the notes and the key. It stays put while its stone
// does.
fn check_names(valley: Str, is_still: Bool = false) {
  movie = page.play(whole_record(valley, 3), is_still)
  (names, stones) = (movie.all("class", "name"), movie.all("class", "marked"))
  poles = movie.all("class", "pole")
  expect names.map(id => unescaped(movie.text(id)))
    == scenario_of(valley).falls.filter_map(fall => fall.name)

  notes = page.notes(movie).flat_map(note => note_areas(movie, note))
  fixed = key_and_labels(movie) + sign_areas(movie) + notes
  var times: List<F64?> = page.clocks(movie).map(clock => some(movie.entrance(clock)))
  times.push(none)
  var before: List<(Point, Area)?> = List.filled(names.size, none)
  for time in times {
    var taken = copy fixed
    for index, id in names {
      expect movie.is_shown(id, time) == movie.is_shown(stones[index], time)
      if not movie.is_shown(id, time) { continue }

      (stone, name) = (movie.place(stones[index], time), area_of_text(movie, id, :stone_name, time))
      expect page.is_in_scene(name) and taken.all(other => are_clear(name, other))
      taken.push(name)

      [start, end] = movie.corners(poles[index], time) else panic("a pole is one line")
      expect start == stone and not has_point(name, stone)
      expect name.left <= end.x <= name.right and name.top - 1.0 < end.y < name.bottom + 1.0

      if before[index] is some((stone_was, name_was)) and stone_was == stone {
        expect name == name_was
      }

      before[index] = (stone, name)
    }
  }
}

type NameLength = Int where 1 <= it <= 20

// A marked stone: when and where it falls, in twentieths of the history and the valley, and its
// name.
data NamedStone { year: Twentieths, distance: Twentieths, glyph: Glyph, length: NameLength }

fn marked_lines(stones: [NamedStone], years: Int, meters: F64) -> Text {
  lines = stones.map(stone => {
    name = [u8(stone.glyph)].utf8_lossy().repeat(stone.length)
    "stone {years * stone.year / 20} {meters * F64(stone.distance) / 20.0} {name}\n"
  })

  lines.join("")
}

test "a name is straight above its stone, or hangs below it where there's no sky" {
  stone = marked("Ruby", [none, at(300.0, 400.0), at(400.0, 110.0)])
  expect offsets(place([stone], 3, [])[0]) == [(0.0, -12.0), (0.0, 23.0)]
}

test "a passing stone's name gives way to a lying one's, and then goes back" {
  passing = marked("Ruby", [200.0, 500.0, 800.0].map(x => at(x, 385.0)))
  lying = marked("Jade", List.filled(3, at(500.0, 400.0)))
  [moved, kept] = place([passing, lying], 3, []) else panic("there are two")
  expect offsets(kept) == List.filled(3, (0.0, -27.0))
  expect offsets(moved).map(offset => offset == (0.0, -12.0)) == [true, false, true]
}

test "three short names in one heap each have a pole that crosses no other" {
  stones = List.filled(3, marked("Ruby", [at(500.0, 400.0)]))
  flags = place(stones, 1, []).map(each => each[0])
  for index, flag in flags {
    expect not flags[..index].any(other => flag.pole_crosses(other) or other.pole_crosses(flag))
  }
}

test "every stone has its name, however many and however long" {
  name = "W".repeat(each(1, 20, 200))
  stones = List.filled(40, marked(name, [at(80.0, 140.0)]))
  expect place(stones, 1, []).all(flags => flags.size == 1)
}

test "the name of a stone at the valley's foot is all on the page" {
  check_name_is_on_page("The great granite boulder", 3000)
}

test "the examples' names can be read in every frame" {
  set_time_limit(120s)
  check_names(each(larch_with_pearl, bear, ages))
}

test "in any valley, eight names can be read among the landmarks and notes" (
  rough: Rough,
  posts: Posts,
  stones: [NamedStone; 8],
  is_still: Bool,
) {
  set_time_limit(120s)
  meters = scenario_of(rough.text()).valley.length()
  notes = "note 0 4 {"WWWWWWW ".repeat(20)}\nnote 9 12 Watch the stones.\n"
  talk = posts.lines(meters) + notes + marked_lines(stones, 12, meters)
  check_names(rough.text() + talk, is_still)
}

test "over any humps and basins, eight names can be read as their stones travel" (
  bumpy: Bumpy,
  stones: [NamedStone; 8],
) {
  set_time_limit(120s)
  check_names(bumpy.text() + marked_lines(stones, 505, F64(bumpy.meters()) / 2.0))
}

test "eight of the widest names fit in one place, beside twelve of the widest signs" {
  distance = each(0, 2500, 4500, 5000)
  profile = each(long_ramp(""), "ground 0 3000\nground 4900 3000\nground 5000 2000\n")
  history = "climate 0 3 {each(5, 20)}\nclimate 20 3 20\nnote 0 20 {"WWWWWWW ".repeat(20)}\n"
  posts = "landmark {distance} {"@".repeat(30)}\n".repeat(12)
  stones = "stone 2 {distance} {"@".repeat(20)}\n".repeat(8)
  check_names(profile + history + posts + stones)
}

test "names are set smaller if a scene is too full for them" {
  plateau = "ground 0 3000\nground 4900 3000\nground 5000 2000\nclimate 0 3 20\nclimate 20 3 20\n"
  posts = "landmark 2000 {"氷".repeat(30)}\n".repeat(12)
  words = "{"氷".repeat(12)} ".repeat(20).char_list()
  notes = List
    .filled_by(20, year => {
      "note {year} {year} {words[..8 * year + 8].map(char => "{char}").join("")}\n"
    })
    .join("")

  stones = List.filled_by(8, at => "stone {2 * at} {600 * at} {"氷".repeat(20)}\n").join("")
  valley = plateau + posts + notes + stones
  check_names(valley)
  expect picture.draw(whole_record(valley, 3), false).contains("class='name' transform='scale(0.")
}

test "the names of stones in one ridge don't hide each other" {
  set_time_limit(120s)
  still = page.still(whole_record(each(larch_with_pearl, ages), 15))
  names = still.all("class", "name").map(id => area_of_text(still, id, :stone_name))
  for index, name in names { expect names[..index].all(other => are_clear(name, other)) }
}

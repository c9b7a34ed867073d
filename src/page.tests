// Says how to find each thing in the finished picture. Elements are numbered in the order that
// they're written, so some are found by what they come after. The measures here are the tests' own.
import ./chronicle { Chronicle }
import ./geometry { along }
import ./picture
import ./playback { Movie, number_in }
import ./view { Area, Point }

pub const width = 1200.0
pub const scene = Area { left: 80.0, top: 96.0, right: 1160.0, bottom: 640.0 }

pub fn play(record: Chronicle, is_still: Bool = false) -> Movie {
  Movie(picture.draw(record, is_still))
}

pub fn still(record: Chronicle) -> Movie { play(record, is_still: true) }

pub fn is_in_scene(area: Area) -> Bool {
  scene.left <= area.left
    and area.right <= scene.right
    and scene.top <= area.top
    and area.bottom <= scene.bottom
}

// Returns how far across the page a share of the valley's length is.
pub fn x_at(share: F64) -> F64 { scene.left + (scene.right - scene.left) * share }

const paper_color = "#faf7f0"
const rock_color = "#6b5a4b"

pub fn height(movie: Movie) -> F64 { movie.number(movie.only("fill", paper_color), "height") }

// Returns the ground's surface, from the head to the foot.
pub fn ground(movie: Movie) -> List<Point> { movie.corners(movie.only("stroke", rock_color), none) }

// An outline has a corner at the head, one in the middle of each cell and one at the foot. A filled
// one then goes on along the bottom of the scene.
pub fn head_to_foot(outline: [Point]) -> List<Point> { outline[..122] }
pub fn cell_middles(outline: [Point]) -> List<Point> { outline[1..min(outline.size, 121)] }

// Returns the white on the mountains, whose place is the snow line.
pub fn snow(movie: Movie) -> Int { movie.only("fill", "url(#snow)") }

pub fn title(movie: Movie) -> Int { movie.only("class", "large") }

// Returns the year that's shown with each frame.
pub fn clocks(movie: Movie) -> List<Int> { movie.all("class", "large end") }

// The key's lines all end just inside the scene.
pub fn key_lines(movie: Movie) -> List<Int> { movie.all("x", "{scene.right - 12.0}") }

// Each number on the scene's two scales comes just after its tick.
fn marks(movie: Movie, class: Str) -> List<Int> {
  ticks = movie.all("class", "tick")
  movie.all("class", class).filter(id => ticks.has(id - 1))
}

pub fn distance_marks(movie: Movie) -> List<Int> { marks(movie, "small middle") }
pub fn height_marks(movie: Movie) -> List<Int> { marks(movie, "small end") }

// Returns the top and the bottom of each chart's scale, which end 6 pixels left of it.
pub fn chart_scales(movie: Movie) -> List<Text> { movie.all("x", "-6").map(id => movie.text(id)) }

// Returns each chart's first and last years, which are 89 pixels below its top.
pub fn chart_years(movie: Movie) -> List<Text> { movie.all("y", "89").map(id => movie.text(id)) }

// One thing that a ridge's label says: a group, and the two lines in it.
pub data LabelText { group: Int, dates: Int, count: Int }

// Returns all that the labels say, whenever it's shown.
pub fn label_texts(movie: Movie) -> List<LabelText> {
  (movie.all("class", "ridge growing") + movie.all("class", "ridge")).sorted()
    .map(group => LabelText { group, dates: group + 1, count: group + 2 })
}

pub data Sign { tether: Int, post: Int, name: Int }

// A landmark's tether comes just before its post. Its sign is a group of a board and then the name.
pub fn signs(movie: Movie) -> List<Sign> {
  (posts, groups) = (movie.all("class", "post"), movie.all("class", "sign"))
  expect groups.size == posts.size
  List.filled_by(posts.size, at => Sign {
    tether: posts[at] - 1,
    post: posts[at],
    name: groups[at] + 2,
  })
}

// Returns each note's group, whose children are its lines.
pub fn notes(movie: Movie) -> List<Int> {
  (movie.all("class", "note on-rock") + movie.all("class", "note")).sorted()
}

// A marked stone's circle is followed by the group that moves its name, and then the name.
pub fn name_of(names: [Int], circle: Int) -> Int? {
  names.first_where(id => circle < id <= circle + 2)
}

// Returns the trails that are showing, which are one for each marked stone that has fallen.
pub fn trails(movie: Movie, time: F64?) -> List<Int> {
  (movie.all("class", "trail") + movie.all("class", "trail old")).sorted()
    .filter(id => movie.is_shown(id, time))
}

// Returns the lengths of a trail's dashes and of the gaps between them. After those comes a gap
// that's longer than the whole trail, so that they never repeat.
pub fn dashes(movie: Movie, trail: Int) -> List<F64> {
  var lengths = movie.attribute(trail, "stroke-dasharray").words().map(word => number_in(word))
  last_gap = lengths.pop() else panic("a trail has dashes")
  expect lengths.size % 2 == 1 and last_gap > lengths.sum()
  lengths
}

// A trail grows by sliding its dashes into view. Returns how far they have got.
pub fn end_of_trail(movie: Movie, trail: Int, time: F64?) -> Point {
  drawn = dashes(movie, trail).sum() - movie.number(trail, "stroke-dashoffset", time)
  along(movie.corners(trail, time), drawn)
}

// Plays an SVG as a browser would, so that tests can look at what a visitor sees. It knows only
// the little of SVG and SMIL that the picture uses, and shares no code with what draws it.
import ./view { Point }

data Animation { times: List<F64>, values: List<Text>, is_discrete: Bool }

// Returns the values on each side of a time, and how far it is from the first to the second.
fn Animation.around(self, time: F64) -> (Str, Str, F64) {
  next = @times.partition_point(each => each <= time)
  if @is_discrete or next == @times.size { return (@values[next - 1], @values[next - 1], 0.0) }

  share = (time - @times[next - 1]) / (@times[next] - @times[next - 1])
  (@values[next - 1], @values[next], share)
}

data Element {
  name: Text,
  attributes: Map<Text, Text>,
  text: Text = "",
  parent: Int?,
  animations: Map<Text, Animation> = Map(),
}

fn Element.get(self, name: Str) -> Text { @attributes.get(name) else "" }

// With no time, this is what a viewer that can't animate goes by.
fn Element.around(self, name: Str, time: F64?) -> (Text, Text, F64) {
  if time is some(now) and @animations.get(name) is some(animation) {
    (before, after, share) = animation.around(now)
    return (before, after, share)
  }

  (@get(name), @get(name), 0.0)
}

fn attributes_of(tag: Str) -> Map<Text, Text> {
  parts = tag.split('\'').list()
  var attributes = Map<Text, Text>()
  for index in 1..parts.size by 2 {
    name = parts[index - 1].words().last() else panic("a value has a name")
    attributes[name.trim_suffix("=")] = parts[index]
  }

  attributes
}

pub fn number_in(text: Str) -> F64 { text.to_float() else panic("it's a number") }

fn numbers_in(text: Str) -> List<F64> {
  text.replace("-", " -").words().map(word => number_in(word))
}

fn mix(from: F64, to: F64, share: F64) -> F64 { from + (to - from) * share }

// A time is a share of the way through the loop.
pub type Movie { elements: List<Element>, pub readonly seconds: F64? }

pub fn Movie.new(svg: Str) -> Movie {
  var elements = List<Element>(), open = List<Int>(), durations = Set<Text>()
  for part in svg.split('<').list()[1..] {
    (tag, text) = part.cut('>')
    if tag.starts_with("/") {
      _ = open.pop()
      continue
    }

    element = Element {
      name: tag.cut(' ').0,
      attributes: attributes_of(tag),
      text: text else "",
      parent: open.last(),
    }

    if element.name.starts_with("animate") {
      durations.add("{element.get("dur")} {element.get("repeatCount")}")
      expect element.get("attributeName") != "transform" or element.get("type") == "translate"
      elements[open[open.size - 1]].animations[element.get("attributeName")] = Animation {
        times: element.get("keyTimes").split(';').map(time => number_in(time)),
        values: element.get("values").split(';').map(value => "{value}"),
        is_discrete: element.get("calcMode") == "discrete",
      }
    } else {
      if not tag.ends_with("/") { open.push(elements.size) }
      elements.push(element)
    }
  }

  // All the animations keep time with each other.
  expect open.is_empty() and durations.size <= 1
  seconds = durations.keys().first().map(each => number_in(each.trim_suffix("s indefinite")))
  Movie { elements, seconds }
}

// Returns the elements that have this attribute, in the order that they're painted.
pub fn Movie.all(self, attribute: Str, value: Str) -> List<Int> {
  List.filled_by(@elements.size, id => id).filter(id => @elements[id].get(attribute) == value)
}

pub fn Movie.only(self, attribute: Str, value: Str) -> Int {
  [id] = @all(attribute, value) else panic("the picture has exactly one")
  id
}

pub fn Movie.children(self, parent: Int) -> List<Int> {
  List.filled_by(@elements.size, id => id).filter(id => @elements[id].parent == parent)
}

pub fn Movie.text(self, id: Int) -> Text { @elements[id].text }

pub fn Movie.attribute(self, id: Int, name: Str) -> Text { @elements[id].get(name) }

pub fn Movie.number(self, id: Int, name: Str, time: F64? = none) -> F64 {
  (before, after, share) = @elements[id].around(name, time)
  if before.is_empty() { 0.0 } else { mix(number_in(before), number_in(after), share) }
}

pub fn Movie.is_shown(self, id: Int, time: F64?) -> Bool {
  element = @elements[id]
  if element.around("display", time).0 == "none" { return false }

  parent = element.parent else return true
  @is_shown(parent, time)
}

// Returns the first time at which an element is shown.
pub fn Movie.entrance(self, id: Int) -> F64 {
  var times: List<F64> = [0.0], holder: Int? = id
  while holder is some(at) {
    if @elements[at].animations.get("display") is some(display) { times.extend(display.times) }
    holder = @elements[at].parent
  }

  times.filter(time => @is_shown(id, time)).min() else panic("it's shown at some time")
}

fn arguments_of(transform: Str, function: Str) -> List<F64>? {
  numbers_in((try transform.cut_text("{function}(").1).cut(')').0)
}

// Returns where on the page an element's own point is.
pub fn Movie.place(self, id: Int, time: F64?, point: Point = Point { x: 0.0, y: 0.0 }) -> Point {
  element = @elements[id]
  var shift = arguments_of(element.get("transform"), "translate") else [0.0, 0.0]
  var scale = (arguments_of(element.get("transform"), "scale") else [1.0])[0]
  if time is some(now) and element.animations.get("transform") is some(animation) {
    (before, after, share) = animation.around(now)
    (from, to) = (numbers_in(before), numbers_in(after))
    shift = [mix(from[0], to[0], share), mix(from[1], to[1], share)]
    scale = 1.0
  }

  outer = Point { x: shift[0] + scale * point.x, y: shift[1] + scale * point.y }
  parent = element.parent else return outer
  @place(parent, time, outer)
}

fn corners_of(path: Str) -> List<Point> {
  var corners = List<Point>(), at = Point { x: 0.0, y: 0.0 }
  commands = path.bytes.filter(byte => byte.is_letter())
  for index, arguments in path.split_in(letters).list()[1..] {
    command = commands[index]
    for step in numbers_in(arguments).chunks(if command is 'M' | 'L' | 'l' { 2 } else { 1 }) {
      at = match command {
        'M' | 'L' => Point { x: step[0], y: step[1] }
        'l' => Point { x: at.x + step[0], y: at.y + step[1] }
        'H' => Point { ..at, x: step[0] }
        'h' => Point { ..at, x: at.x + step[0] }
        'V' => Point { ..at, y: step[0] }
        'v' => Point { ..at, y: at.y + step[0] }
        else => panic("the player knows that command")
      }

      corners.push(at)
    }
  }

  corners
}

const letters = ascii_set_where(c => c is 'a'..='z' | 'A'..='Z')

// Returns a path's corners on the page.
pub fn Movie.corners(self, id: Int, time: F64?) -> List<Point> {
  (before, after, share) = @elements[id].around("d", time)
  from = corners_of(before)
  to = if share == 0.0 { from } else { corners_of(after) }
  origin = @place(id, time)
  scale = @place(id, time, Point { x: 1.0, y: 0.0 }).x - origin.x
  List.filled_by(from.size, index => Point {
    x: origin.x + scale * mix(from[index].x, to[index].x, share),
    y: origin.y + scale * mix(from[index].y, to[index].y, share),
  })
}

// Returns where a line that runs from left to right is at `x`.
pub fn y_at(line: [Point], x: F64) -> F64 {
  next = max(line.find_where(corner => corner.x >= x) else panic("the line gets there"), 1)
  (from, to) = (line[next - 1], line[next])
  mix(from.y, to.y, (x - from.x) / (to.x - from.x))
}

test "the player hides, moves, scales and morphs" {
  timing = "dur='50s' repeatCount='indefinite' keyTimes='0;0.5;1'"
  movie = Movie("""
    <g display='none'><animate attributeName='display' calcMode='discrete' {timing} values='none;inline;none'/>
    <g transform='translate(7 7)'><animateTransform attributeName='transform' type='translate' {timing} values='0 0;10 -4;20 0'/>
    <path class='a' transform='scale(0.5)' d='M0 0'><animate attributeName='d' {timing} values='M0 0l4-4H8;M0 0l4-4H8;M0 0l4 4H8'/></path></g></g>
    """)
  path = movie.only("class", "a")
  expect movie.entrance(path) == 0.5
    and movie.is_shown(path, 0.9)
    and not movie.is_shown(path, none)
  expect movie.place(path, none) == Point { x: 7.0, y: 7.0 }
  expect movie.corners(path, 0.25).map(at => (at.x, at.y))
    == [(5.0, -2.0), (7.0, -4.0), (9.0, -4.0)]
  expect y_at(movie.corners(path, 0.75), 16.0) == -2.0
}

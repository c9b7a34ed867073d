// Draws each marked stone's trail, which grows as the ice carries the stone.
import markup
import ./frames { Frame }
import ./stone_layout { Marked }
import ./story { Waypoint }
import ./timeline { Timeline }
import ./view { Point, View, lengths_along, number, path_through, sample, x_of }

// Returns a waypoint's meters above the sea, going by the ice and the ground as they're drawn.
pub fn height_of(waypoint: Waypoint, bed: [F64]) -> F64 {
  x = x_of(waypoint.stone.position)
  sample(bed, x) + waypoint.stone.level() * sample(waypoint.thickness, x, waypoint.first_cell)
}

// A marked stone's whole path, which can cut through a hump of the ground. The other two lists have
// an item for each frame since it fell: which point it's at, and whether it's on the ground.
pub type Trail {
  color: Text,
  pub readonly points: List<Point> = [],
  stops: List<Int> = [],
  is_lying: List<Bool> = [],
}

// `radius` is a plain stone's, which is how far above the ice one rides.
pub fn place(view: View, frames: [Frame], stone: Marked, radius: F64) -> Trail {
  var trail = Trail { color: stone.color }, passed = 0
  for index, frame in frames {
    stop = stone.places[index] else continue
    while stone.story.trail.get(passed) is some(waypoint) and waypoint.year < frame.year {
      lift = if waypoint.stone.place is :on_ice { radius } else { 0.0 }
      at = Point {
        x: x_of(waypoint.stone.position),
        y: view.y(height_of(waypoint, view.bed)) - lift,
      }

      trail.points.push(at.rounded())
      passed += 1
    }

    trail.stops.push(trail.points.size)
    trail.points.push(stop)
    trail.is_lying.push(frame.stones[stone.story.index]?.place is some(:on_ground(_)))
  }

  trail
}

// Returns the part from one stop to the next.
pub fn Trail.leg(self, stop: Int) -> [Point] { @points[@stops[stop]..@stops[stop + 1] + 1] }

// Returns short dashes that cover just this length, and begin and end with a dash.
fn short_dashes(length: F64) -> Text {
  (dash, gap) = (5.0, 4.0)
  count = (length / (dash + gap)).floor().to_int() else panic("a trail has a length")
  number(length - F64(count) * (dash + gap)) + " {gap} {dash}".repeat(count)
}

// Draws a line that grows, by sliding its dashes into view. It's one long dash while the ice has
// the stone, and faint short ones while that lies on the ground.
fn Trail.draw(self, timeline: Timeline, frame_count: Size) -> Html {
  lengths = lengths_along(@points)
  (whole, first) = (lengths[lengths.size - 1], frame_count - @stops.size)
  growth = timeline.animate(:dashes, @stops.map(stop => number(whole - lengths[stop])), first)
  lines = [false, true].map(is_old => {
    (class, dashes) = if is_old {
      ("trail old", short_dashes(whole))
    } else {
      ("trail", number(whole))
    }

    timeline.show(
      List.filled_by(frame_count, index => index >= first and @is_lying[index - first] == is_old),
      "<path class='{class}' stroke='{@color}' stroke-dasharray='{dashes} {number(whole + 9.0)}' d='{path_through(@points)}'>{growth}</path>",
    )
  })

  "{lines}"
}

pub fn draw(trails: [Trail], frames: [Frame], timeline: Timeline) -> Html {
  "{trails.map(trail => trail.draw(timeline, frames.size))}"
}

// The tests' own measures of lines and areas, which share no code with those in view.stet.
import ./playback { y_at }
import ./view { Area, Point }

pub fn are_clear(one: Area, other: Area) -> Bool {
  max(one.left, other.left) >= min(one.right, other.right)
    or max(one.top, other.top) >= min(one.bottom, other.bottom)
}

pub fn has_point(area: Area, point: Point) -> Bool {
  area.left < point.x < area.right and area.top < point.y < area.bottom
}

// Whether all of the area is lower on the page than the ground.
pub fn is_below(ground: [Point], area: Area) -> Bool {
  y_at(ground, area.left) < area.top
    and y_at(ground, area.right) < area.top
    and ground.all(corner => corner.y < area.top or not (area.left < corner.x < area.right))
}

// Returns the point that's `length` along a line.
pub fn along(line: [Point], length: F64) -> Point {
  var left = length
  for index in 1..line.size {
    (from, to) = (line[index - 1], line[index])
    step = (to.x - from.x).hypot(to.y - from.y)
    if left < step {
      return Point {
        x: from.x + (to.x - from.x) * left / step,
        y: from.y + (to.y - from.y) * left / step,
      }
    }

    left -= step
  }

  line[line.size - 1]
}

// Returns how far a point is from the nearest part of a line.
pub fn distance_to(line: [Point], point: Point) -> F64 {
  var least = (line[0].x - point.x).hypot(line[0].y - point.y)
  for index in 1..line.size {
    (from, to) = (line[index - 1], line[index])
    (across, down) = (to.x - from.x, to.y - from.y)
    reach = (point.x - from.x) * across + (point.y - from.y) * down
    share = (reach / max(across * across + down * down, 1e-9)).clamp(0.0, 1.0)
    least = min(least, (from.x + share * across - point.x).hypot(from.y + share * down - point.y))
  }

  least
}

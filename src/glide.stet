// How a stone gets from one frame to the next. A straight line would take it through the air over a
// hollow and through the rock of a hump, so it's given bends along the way.
import ./valley { blend, cell_count }
import ./view { Point, View, lengths_along, sample }

// Where a stone is, at `share` of the time from one frame to the next.
pub data Bend { share: F64, at: Point }

// How many pixels of ice and of rubble a frame shows in each cell.
pub data Cover { ice: List<F64>, mounds: List<F64> }

// The time between two frames, in which the ice and the mounds change evenly. `ground` is how far
// down the page each cell's bed is, and `change` is the most pixels that any cell's cover changes.
pub type Gap { ground: List<F64>, before: Cover, after: Cover, change: F64, stone_radius: F64 }

pub fn Gap.new(view: View, before: Cover, after: Cover, stone_radius: F64) -> Gap {
  var change = 0.0
  for cell in 0..cell_count {
    ice = (after.ice[cell] - before.ice[cell]).abs()
    change = max(change, ice + (after.mounds[cell] - before.mounds[cell]).abs())
  }

  Gap { ground: view.bed.map(height => view.y(height)), before, after, change, stone_radius }
}

fn Gap.ice_at(self, x: F64, share: F64) -> F64 {
  blend(sample(@before.ice, x), sample(@after.ice, x), share)
}

// Moves a stone up out of the rock, or down out of the air.
fn Gap.settle(self, at: Point, share: F64) -> Point {
  ground = sample(@ground, at.x)
  mound = blend(sample(@before.mounds, at.x), sample(@after.mounds, at.x), share)
  highest = ground - max(@ice_at(at.x, share), mound) - @stone_radius
  Point { x: at.x, y: at.y.clamp(highest, ground) }
}

// A bend is left out if the stone then passes within this many pixels of it, at the same moment.
const tolerance = 0.75

// Returns the bends that are needed between the first of these and the last.
fn needed(bends: [Bend]) -> List<Bend> {
  (first, last) = (bends[0], bends[bends.size - 1])
  var worst: Int? = none, most = tolerance
  for index in 1..bends.size - 1 {
    bend = bends[index]
    straight = first.at.toward(last.at, (bend.share - first.share) / (last.share - first.share))
    miss = straight.distance_to(bend.at)
    if miss > most {
      worst = index
      most = miss
    }
  }

  index = worst else return []
  needed(bends[..index + 1]) + [bends[index]] + needed(bends[index..])
}

// Returns the bends that take a stone along a route, as nearly as the ice and the ground allow. The
// route gives a place for each share of the time, and crosses `pixels` of the page at an even pace.
fn Gap.bends(self, pixels: F64, route: fn(F64) -> Point) -> List<Bend> {
  // In each step the stone goes a pixel at most, and the cover changes by two.
  steps = (pixels + @change / 2.0).to_int_clamped(0) + 1
  needed(List.filled_by(steps + 1, step => {
    share = F64(step) / F64(steps)
    Bend { share, at: @settle(route(share), share) }
  }))
}

// Returns the bends of a stone that goes along a line, and so stays at the end of a growing trail.
pub fn Gap.go_along(self, line: [Point]) -> List<Bend> {
  lengths = lengths_along(line)
  whole = lengths[line.size - 1]
  @bends(whole, share => {
    next = lengths.partition_point(length => length <= share * whole)
    if next == line.size { return line[next - 1] }

    part = (share * whole - lengths[next - 1]) / (lengths[next] - lengths[next - 1])
    line[next - 1].toward(line[next], part)
  })
}

// Where a stone is in a frame. `level` is the share of the ice's thickness that it rides at.
pub data Stance { at: Point, level: F64 }

// Returns the bends of a stone that rides with the ice, and so rises and falls with its bed.
pub fn Gap.ride(self, from: Stance, to: Stance) -> List<Bend> {
  // What the levels leave out, such as a mound, comes on gradually.
  first_lift = @y_at(from.at.x, from.level, 0.0) - from.at.y
  last_lift = @y_at(to.at.x, to.level, 1.0) - to.at.y
  @bends((to.at.x - from.at.x).abs(), share => {
    (x, level) = (blend(from.at.x, to.at.x, share), blend(from.level, to.level, share))
    Point { x, y: @y_at(x, level, share) - blend(first_lift, last_lift, share) }
  })
}

fn Gap.y_at(self, x: F64, level: F64, share: F64) -> F64 {
  sample(@ground, x) - level * @ice_at(x, share)
}

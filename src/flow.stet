// How ice flows: the shallow-ice approximation, along a valley of even width.
//
// Thick ice is so quick to level itself that explicit steps would have to be minutes long. So each
// step solves for the flow at its own end, with the flow law taken as linear over the step.
import ./ice { Ice, from_meters, has_sign_of, to_meters }
import ./valley { Cell, cell_count }

// The flux in m² a year is softness × depth⁵ × sin³(slope). This is Glen's law for temperate ice,
// raised to allow for sliding.
const softness = 3.6e-5

// A step may take this share of a cell's ice across each of its edges, and change its thickness
// by this many meters. Beyond that the linear law isn't accurate.
const max_share_moved = 0.4
const max_change = 2.0

// A step lasts a whole number of ticks.
pub const ticks_per_year = 1 << 16
const max_step_ticks = ticks_per_year / 8

pub data Terrain { bed: List<F64>, cell_width: F64 }

// The flux across a cell's lower edge, and how it changes for each meter that the surface rises
// in that cell and in the next.
data Edge { flux: F64, by_own: F64, by_next: F64 }

fn edge_below(terrain: Terrain, ice: Ice, cell: Cell) -> Edge {
  bed = terrain.bed[cell]
  surface = bed + ice.meters(cell)

  // Ice that passes the valley's foot is gone, so the ground beyond is always bare.
  is_last = cell + 1 == cell_count
  next_bed = if is_last { bed } else { terrain.bed[cell + 1] }
  next_surface = if is_last { bed } else { next_bed + ice.meters(cell + 1) }

  // Only ice that stands above both beds can cross, so a hollow fills before it spills.
  depth = max(surface, next_surface) - max(bed, next_bed)
  slope = (surface - next_surface) / terrain.cell_width
  cosine = 1.0 / (1.0 + slope * slope).sqrt()
  sine = slope * cosine
  ease = softness * depth.powi(4) * sine * sine
  by_depth = 5.0 * ease * sine
  by_drop = 3.0 * ease * depth * cosine.powi(3) / terrain.cell_width
  Edge {
    flux: ease * depth * sine,
    by_own: by_drop + max(by_depth, 0.0),
    by_next: min(by_depth, 0.0) - by_drop,
  }
}

// Returns the meters of thickness that cross each edge, where `rate` is the step's years over the
// cell width. The cells' rises form a tridiagonal system, which the Thomas algorithm solves.
fn crossings(edges: [Edge], rate: F64) -> List<F64> {
  var rises = List.filled(cell_count + 1, 0.0), couplings = List.filled(cell_count, 0.0)
  var above = Edge { flux: 0.0, by_own: 0.0, by_next: 0.0 }, rise = 0.0, coupling = 0.0
  for cell, below in edges {
    pivot = 1.0 + rate * (below.by_own - above.by_next + above.by_own * coupling)
    rise = rate * (above.flux - below.flux + above.by_own * rise) / pivot
    coupling = rate * below.by_next / pivot
    rises[cell] = rise
    couplings[cell] = coupling
    above = below
  }

  for cell in reverse 0..cell_count { rises[cell] -= couplings[cell] * rises[cell + 1] }

  List.filled_by(cell_count, cell => {
    edge = edges[cell]
    rate * (edge.flux + edge.by_own * rises[cell] + edge.by_next * rises[cell + 1])
  })
}

// The cell that ice comes from, when it crosses the edge below `cell`.
pub fn source(cell: Cell, crossing: F64) -> Cell {
  if crossing < 0.0 and cell + 1 < cell_count { cell + 1 } else { cell }
}

fn is_gentle(ice: Ice, crossed: [F64]) -> Bool {
  var entered = 0.0
  for cell, left in crossed {
    // A micrometer of slack keeps rounding on bare ground from shortening the step.
    allowed = max_share_moved * ice.meters(source(cell, left)) + to_meters(1)
    if left.abs() > allowed or (entered - left).abs() > max_change { return false }
    entered = left
  }

  true
}

// Returns the longest accurate step of at most `ticks_left`, and what crosses each edge in it.
fn plan_step(terrain: Terrain, ice: Ice, ticks_left: Int) -> (Int, List<F64>) {
  edges = List.filled_by(cell_count, cell => edge_below(terrain, ice, cell))
  var ticks = min(ticks_left, max_step_ticks)
  loop {
    crossed = crossings(edges, F64(ticks) / F64(ticks_per_year) / terrain.cell_width)
    if ticks == 1 or is_gentle(ice, crossed) { return (ticks, crossed) }
    ticks /= 2
  }
}

// What one step did: each cell's thickness before it, and the thickness that crossed each cell's
// lower edge, in meters.
pub data Motion { ticks: Int, before: List<F64>, crossed: List<F64> }

// Ice crossed one of the cell's two edges toward the valley's head, or toward its foot.
pub spec fn ran_up(motion: Motion, cell: Int) -> Bool {
  (motion.crossed.get(cell - 1) else 0.0) < 0.0 or (motion.crossed.get(cell) else 0.0) < 0.0
}

pub spec fn ran_down(motion: Motion, cell: Int) -> Bool {
  (motion.crossed.get(cell - 1) else 0.0) > 0.0 or (motion.crossed.get(cell) else 0.0) > 0.0
}

pub fn Motion.years(self) -> F64 { F64(@ticks) / F64(ticks_per_year) }

pub fn step(edit ice: Ice, terrain: Terrain, ticks_left: Int) -> Motion {
  // Flowing makes no ice and destroys none.
  claim ice.snowed == old ice.snowed and ice.melted == old ice.melted
  claim ice.departed >= old ice.departed

  // The motion, which stones and layers follow, has each edge crossed the way that the ice went.
  claim result.crossed.size == cell_count
  claim every cell in 0..cell_count {
    has_sign_of(result.crossed[cell], (old ice).held_down_to(cell) - ice.held_down_to(cell))
  }

  before = ice.all_meters()
  (ticks, wanted) = plan_step(terrain, ice, ticks_left)
  var crossed = List<F64>()
  for cell in 0..cell_count {
    invariant crossed.size == cell
    invariant every later in cell..cell_count {
      ice.held_down_to(later) == (old ice).held_down_to(later)
    }

    invariant every done in 0..cell {
      has_sign_of(crossed[done], (old ice).held_down_to(done) - ice.held_down_to(done))
    }

    crossed.push(to_meters(ice.pass_on(cell, from_meters(wanted[cell]))))
  }

  Motion { ticks, before, crossed }
}

// Part of the flow is the whole depth sliding over the bed. The rest is the ice bending, which
// carries the top along fastest.
const sliding_share = 0.4

// Returns the speed at a level, as a multiple of the mean speed. A level is a share of the
// thickness, from 0 at the bed to 1 at the surface.
pub fn speed_at(level: F64) -> F64 {
  claim if 0.0 <= level <= 1.0 { 0.0 < result < 2.0 }

  sliding_share + (1.0 - sliding_share) * 1.25 * (1.0 - (1.0 - level).powi(4))
}

// Returns the share of the flux that passes below a level, which is the integral of `speed_at`.
pub fn flux_below(level: F64) -> F64 {
  bending = 1.25 * level - 0.25 * (1.0 - (1.0 - level).powi(5))
  sliding_share * level + (1.0 - sliding_share) * bending
}

// Returns how many cells the ice traveled, on average over its depth, at a cell's lower edge.
pub fn Motion.travel_below(self, cell: Cell) -> F64 {
  claim if result < 0.0 { @crossed[cell] < 0.0 }
  claim if result > 0.0 { @crossed[cell] > 0.0 }

  thickness = @before[source(cell, @crossed[cell])]
  if thickness > 0.0 { @crossed[cell] / thickness } else { 0.0 }
}

// The same, at `share` of the way from a cell's upper edge to its lower one.
pub fn Motion.travel(self, cell: Cell, share: F64) -> F64 {
  require 0.0 <= share <= 1.0
  claim if result < 0.0 { ran_up(self, cell) }
  claim if result > 0.0 { ran_down(self, cell) }

  above = if cell == 0 { 0.0 } else { @travel_below(cell - 1) }
  above * (1.0 - share) + @travel_below(cell) * share
}

// Returns how the fastest part of the surface moves, in cells a year. That's negative if it runs
// toward the head, and faster than any runs toward the foot.
pub fn Motion.top_velocity(self) -> F64 {
  var up = 0.0, down = 0.0
  for cell in 0..cell_count {
    travel = @travel_below(cell)
    up = min(up, travel)
    down = max(down, travel)
  }

  farthest = if -up > down { up } else { down }
  farthest * speed_at(1.0) / @years()
}

// Returns where ice that was at `level` is after the step, in meters above the bed. It rests on
// what was below it, along with what flowed in below it.
pub fn Motion.meters_above_bed(self, cell: Cell, level: F64) -> F64 {
  entered = if cell == 0 { 0.0 } else { @crossed[cell - 1] }
  level * @before[cell] + flux_below(level) * (entered - @crossed[cell])
}

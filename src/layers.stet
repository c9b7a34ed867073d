// The yearly layers: each is an old surface of the glacier, since buried and bent by the flow.
import ./flow { Motion }
import ./ice { Ice }
import ./valley { Year, cell_count }

// A layer is forgotten once there's less ice than this below it everywhere, in meters.
const trace_thickness = 0.05

// `heights` has the meters of ice in each cell that are older than `year`.
pub data Layer { year: Year, heights: List<F64> }

pub type Layers { pub readonly oldest_first: List<Layer> = [] }

pub fn Layers.new() -> Layers { Layers {} }

spec fn is_under(heights: [F64], ceiling: [F64]) -> Bool {
  heights.size == cell_count
    and ceiling.size == cell_count
    and every cell in 0..cell_count { 0.0 <= heights[cell] <= ceiling[cell] }
}

// No layer is below the bed, above the surface, or above a younger one.
pub spec fn are_stacked(layers: [Layer], surface: [F64]) -> Bool {
  (every layer in layers { is_under(layer.heights, surface) }) and every older in 0..layers.size {
    every younger in older + 1..layers.size {
      is_under(layers[older].heights, layers[younger].heights)
    }
  }
}

// Starts a layer at the surface, as `year` begins.
pub fn Layers.lay(edit self, year: Year, ice: Ice) {
  @oldest_first.push(Layer { year, heights: ice.all_meters() })
  @oldest_first.retain(layer => layer.heights.any(height => height >= trace_thickness))
}

// Each layer takes the part of the flow that passes below it.
fn Layer.flow(edit self, motion: Motion) {
  var entered = 0.0
  for cell in 0..cell_count {
    // A cell's height isn't changed until the flow across both its edges is known.
    crossed = motion.crossed[cell]
    from = flow.source(cell, crossed)
    left = if crossed == 0.0 or @heights[from] == 0.0 {
      0.0
    } else {
      crossed * flow.flux_below(@heights[from] / motion.before[from])
    }

    @heights[cell] += entered - left
    entered = left
  }
}

// Lowers the layer to the ceiling where it's higher, and leaves it as the ceiling for the next.
fn Layer.hold_under(edit self, edit ceiling: List<F64>) {
  require @heights.size == cell_count and ceiling.size == cell_count
  proved require every limit in ceiling { limit >= 0.0 }
  claim is_under(@heights, old ceiling) and identical(ceiling, @heights)

  for cell in 0..cell_count {
    if @heights[cell].is_nan() { panic("a layer's height is a number") }
    @heights[cell] = @heights[cell].clamp(0.0, ceiling[cell])
    ceiling[cell] = @heights[cell]
  }
}

// Follows a step in which the ice moved by `motion`, and the weather then left it as `ice`.
pub fn Layers.follow(edit self, motion: Motion, ice: Ice) {
  claim are_stacked(@oldest_first, ice.all_meters())

  // Melting cuts the layers off at the surface. Holding each under the next one up does that, and
  // also keeps rounding from crossing two that touch.
  var ceiling = ice.all_meters()
  for index in reverse 0..@oldest_first.size {
    invariant is_under(ceiling, ice.all_meters())
    invariant every done in index..@oldest_first.size {
      is_under(ceiling, @oldest_first[done].heights)
        and is_under(@oldest_first[done].heights, ice.all_meters())
    }

    invariant every older in index..@oldest_first.size {
      every younger in older + 1..@oldest_first.size {
        is_under(@oldest_first[older].heights, @oldest_first[younger].heights)
      }
    }

    edit layer = @oldest_first[index]
    layer.flow(motion)
    layer.hold_under(edit ceiling)
  }
}

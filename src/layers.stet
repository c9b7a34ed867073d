// The yearly layers: each is an old surface of the glacier, since buried and bent by the flow.
import ./flow { Motion }
import ./ice { Ice }
import ./valley { Year, cell_count }

// A layer is forgotten once there's less ice than this below it everywhere, in meters.
const trace_thickness = 0.05

// `heights` has the meters of ice in each cell that are older than `year`.
pub data Layer { year: Year, heights: List<F64> }

pub type Layers { pub readonly oldest_first: List<Layer> = [] }

pub fn Layers.new() -> Layers { Layers {} }

// Starts a layer at the surface, as `year` begins.
pub fn Layers.lay(edit self, year: Year, ice: Ice) {
  @oldest_first.push(Layer { year, heights: ice.all_meters() })
  @oldest_first.retain(layer => layer.heights.any(height => height >= trace_thickness))
}

// Each layer takes the part of the flow that passes below it.
fn Layer.flow(edit self, motion: Motion) {
  var entered = 0.0
  for cell in 0..cell_count {
    // A cell's height isn't changed until the flow across both its edges is known.
    crossed = motion.crossed[cell]
    from = flow.source(cell, crossed)
    left = if crossed == 0.0 or @heights[from] == 0.0 {
      0.0
    } else {
      crossed * flow.flux_below(@heights[from] / motion.before[from])
    }

    @heights[cell] += entered - left
    entered = left
  }
}

// Follows a step in which the ice moved by `motion`, and the weather then left it as `ice`.
pub fn Layers.follow(edit self, motion: Motion, ice: Ice) {
  // Melting cuts the layers off at the surface. Holding each under the next one up does that, and
  // also keeps rounding from crossing two that touch.
  var ceiling = ice.all_meters()
  for index in reverse 0..@oldest_first.size {
    edit layer = @oldest_first[index]
    layer.flow(motion)
    for cell in 0..cell_count {
      layer.heights[cell] = layer.heights[cell].clamp(0.0, ceiling[cell])
      ceiling[cell] = layer.heights[cell]
    }
  }
}

// Draws the ice, with a fine line for each layer and a colored band for every ten.
import markup
import ./chronicle { Chronicle }
import ./frames { Frame }
import ./layers { Layer }
import ./timeline { Timeline }
import ./valley { Cell, cell_count }
import ./view { View, filled, outline_scale }

const too_thin_to_see = 0.01  // meters

// Returns the meters of ice in each cell that are older than `year`, or none if it has all gone.
fn older_ice(frame: Frame, year: Int) -> List<F64>? {
  if year >= frame.year { return frame.thickness }

  layer = try frame.layers.get(frame.layers.partition_point(each => each.year < year))
  if layer.year == year { layer.heights } else { none }
}

// Returns the last frame that isn't after `year`, or else the first.
fn frame_at(frames: [Frame], year: Int) -> Size {
  max(frames.partition_point(frame => frame.year <= year) - 1, 0)
}

// Returns the ice that's older than `year` in each frame, up to the first in which it has gone.
fn stages_of(frames: [Frame], year: Int) -> List<List<F64>> {
  var stages = List<List<F64>>()
  for frame in frames {
    heights = older_ice(frame, year) else {
      stages.push(List.filled(cell_count, 0.0))
      break
    }

    stages.push(heights)
  }

  stages
}

// Returns how many cells an outline has to cross, to get past all those that matter.
fn cells_to_draw(matters: fn(Cell) -> Bool) -> Int {
  for cell in reverse 0..cell_count {
    if matters(cell) { return min(cell + 2, cell_count) }
  }

  0
}

// Fills all the ice that's older than `end_year`, from the time that `start_year` begins.
fn draw_band(
  view: View,
  frames: [Frame],
  timeline: Timeline,
  start_year: Int,
  end_year: Int,
  class: Str,
) -> Html {
  first = frame_at(frames, start_year)
  stages = stages_of(frames[first..], end_year)
  cells = cells_to_draw(cell => stages.any(heights => heights[cell] > too_thin_to_see))
  if cells == 0 { return "" }

  shapes = stages.map(heights => filled(view.outline(heights, cells)))
  is_shown = List.filled_by(
    frames.size,
    index => index >= first and older_ice(frames[index], end_year) is not none,
  )
  timeline.show(is_shown, timeline.morph(class, shapes, first))
}

// Draws the buried surface of `year` as a line, until `last_year`.
fn draw_line(view: View, frames: [Frame], timeline: Timeline, year: Int, last_year: Int) -> Html {
  first = frame_at(frames, year)
  stages = stages_of(frames[first..frame_at(frames, last_year) + 1], year)
  cells = cells_to_draw(cell => {
    for index, heights in stages {
      if too_thin_to_see < heights[cell] < frames[first + index].thickness[cell] - too_thin_to_see {
        return true
      }
    }

    false
  })

  if cells == 0 { return "" }

  // It's hidden on reaching its last stage, unless the history ends there.
  end = first + stages.size
  is_shown =
    List.filled_by(frames.size, index => first <= index and (index + 1 < end or end == frames.size))
  timeline.show(
    is_shown,
    timeline.morph("layer", stages.map(heights => view.outline(heights, cells)), first),
  )
}

// The ground has to be drawn afterward, since it hides what these shapes fill below the bed.
pub fn draw(view: View, chronicle: Chronicle, timeline: Timeline) -> Html {
  (frames, layering) = (chronicle.frames, chronicle.layering)
  (first_year, last_year) = (chronicle.glacier.valley.first_year(), chronicle.glacier.year)
  var parts = List<Html>()

  // Each band fills all the ice below it, so the older ones are painted over the younger.
  var end_year = last_year, is_blue = last_year.ceil_div(layering.band_years()) % 2 == 0
  for year in reverse first_year..last_year {
    if year > first_year and not layering.begins_band(year) { continue }

    class = if is_blue { "ice blue" } else { "ice" }
    parts.push(draw_band(view, frames, timeline, year, end_year, class))
    end_year = year
    is_blue = not is_blue
  }

  for year in first_year + 1..last_year {
    if layering.has_line(year) {
      parts.push(draw_line(view, frames, timeline, year, layering.end_of_line(year)))
    }
  }

  parts.push(timeline.morph("surface", frames.map(frame => view.outline(frame.thickness))))
  "<g transform='scale({outline_scale})'>{parts}</g>"
}

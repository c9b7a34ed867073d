// The words above the scene, which set the front's motion beside the ice's.
import markup
import ./chronicle { Chronicle }
import ./frames { Frame }
import ./numbers { whole }
import ./timeline { Timeline }
import ./valley { cell_count }
import ./view { Area, View, left, right, text_width, top }

// The front's speed is taken over this many years before and after, since it moves in jerks.
const smoothing_years = 4

// A jerk changes the speed by up to this factor. The smoothing may do no more than that, or a
// sudden thaw would show in the years around it.
const max_jerk = 3.0

// Returns meters a year, which is negative in a retreat. `fronts` has a distance for each year.
fn front_speed(fronts: [F64], index: Int) -> F64 {
  if fronts.size < 2 { return 0.0 }

  (from, to) = (max(index - smoothing_years, 0), min(index + smoothing_years, fronts.size - 1))
  mean = (fronts[to] - fronts[from]) / F64(to - from)

  // The last frame has no year to come, so it goes by the one before.
  next = min(index + 1, fronts.size - 1)
  moved = fronts[next] - fronts[next - 1]
  (slowest, fastest) = (moved / max_jerk, moved * max_jerk)
  mean.clamp(min(slowest, fastest), max(slowest, fastest))
}

fn speed_text(speed: F64) -> Text {
  "{if speed < 9.95 { speed.to_fixed(1) } else { whole(speed) }} m a year"
}

const max_paused_speed = 3.0  // meters a year

// A front has paused if it would take over ten years to cross a cell. But a long valley's cells are
// so wide that a brisk retreat takes that long too.
fn front_caption(speed: F64, cell_width: F64) -> Html {
  if speed.abs() < min(cell_width / 10.0, max_paused_speed) {
    "<tspan class='paused'>■ The front has paused</tspan>"
  } else if speed > 0.0 {
    "<tspan class='advancing'>► The front is advancing {speed_text(speed)}</tspan>"
  } else {
    "<tspan class='retreating'>◄ The front is melting back {speed_text(-speed)}</tspan>"
  }
}

fn ice_caption(velocity: F64) -> Html {
  (speed, arrow) = (velocity.abs(), if velocity < 0.0 { "◄" } else { "►" })
  if speed < 0.05 {
    "<tspan class='paused'>■ The ice is barely moving</tspan>"
  } else {
    "<tspan class='advancing'>{arrow} The ice is flowing downhill at up to {speed_text(speed)}</tspan>"
  }
}

fn frame_caption(chronicle: Chronicle, frame: Frame) -> Html {
  year: Html = "<text x='{right}' y='46' class='large end'>{frame.year}</text>"
  if frame.thickness.all(meters => meters == 0.0) {
    return "{year}<text x='{left}' y='80' class='status'>There is no ice</text>"
  }

  speed = front_speed(chronicle.fronts, frame.year - chronicle.glacier.valley.first_year())
  front: Html = if frame.thickness[cell_count - 1] > 0.0 {
    "<tspan class='advancing'>► The ice runs on out of the valley</tspan>"
  } else {
    front_caption(speed, chronicle.glacier.terrain.cell_width)
  }

  """
    {year}<text x='{left}' y='80' class='status'>{ice_caption(frame.ice_velocity)}</text>
    <text x='{left + 560.0}' y='80' class='status'>{front}</text>
    """
}

fn key_lines(view: View, chronicle: Chronicle) -> List<Text> {
  layering = chronicle.layering
  stretch = view.pixels_per_meter() * view.length / (right - left)
  var lines: List<Text> = [
    "Each fine layer in the ice is {layering.layer_years.with_noun("year", "years")} of snow, and each band is {layering.band_years().with_commas()}.",
    "The mountains are white where snow outlasts the summer.",
    "A trail is a marked stone's path, dashed while it lies on the ground.",
    "Heights are drawn at {stretch.round_to(if stretch < 1.0 { 3 } else { 1 })} times the scale of distances.",
  ]
  has_old_ice = chronicle.frames[0].layers.any(layer => layer.year <= layering.old_until())
  if has_old_ice and layering.old_band_years > layering.band_years() {
    years = layering.old_band_years.with_commas()
    lines.insert(1, "In ice from before {layering.old_until()}, each band is {years} years.")
  }

  lines
}

fn key_baseline(line: Int) -> F64 { top + 22.0 + 17.0 * F64(line) }

pub fn key_area(view: View, chronicle: Chronicle) -> Area {
  lines = key_lines(view, chronicle)
  width = lines.map(line => text_width(line, 12.5)).max() else panic("the key has lines")
  Area { left: right - 12.0 - width, top, right, bottom: key_baseline(lines.size - 1) + 5.0 }
}

fn key(view: View, chronicle: Chronicle) -> Html {
  lines = key_lines(view, chronicle)
  rows: List<Html> = List.filled_by(lines.size, index => {
    "<text x='{right - 12.0}' y='{key_baseline(index)}' class='small end'>{lines[index]}</text>"
  })

  "{rows}"
}

// A title that's wider than this is set smaller, to stay clear of the longest year.
const title_room = 950.0

pub fn draw(view: View, chronicle: Chronicle, timeline: Timeline) -> Html {
  frames = chronicle.frames
  captions = List.filled_by(
    frames.size,
    index => timeline.show(
      List.filled_by(frames.size, other => other == index),
      frame_caption(chronicle, frames[index]),
    ),
  )

  title = chronicle.glacier.valley.title
  scale = (title_room / max(text_width(title, 30.0), title_room)).round_to(3)
  """
    <text transform='translate({left} 46) scale({scale})' class='large'>{title}</text>
    {key(view, chronicle)}{captions}
    """
}

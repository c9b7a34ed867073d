// Draws the sky, the mountains, the ground and its scales.
import markup
import ./frames { Frame }
import ./numbers { round_step, whole }
import ./timeline { Timeline }
import ./valley { blend, cell_count }
import ./view { Point, View, bottom, filled, left, number, outline_scale, path_through, right, top }

// A made-up skyline, which follows the valley `rise` pixels above it.
fn skyline(view: View, rise: F64, phase: F64) -> Text {
  peaks = 54
  points = List.filled_by(peaks + 1, index => {
    x = blend(left, right, F64(index) / F64(peaks))
    angle = F64(index) + phase
    crags =
      34.0 * (angle * 0.37).sin().abs() + 13.0 * (angle * 1.1).sin() + 5.0 * (angle * 2.9).sin()
    Point { x, y: blend(view.ground_y(x), top + 120.0, 0.3) - rise + crags }
  })

  "{path_through(points)}V{bottom}H{left}Z"
}

// The mountains are white above the snow line, which rises and falls with the climate.
pub fn backdrop(view: View, frames: [Frame], timeline: Timeline) -> Html {
  (far, near) = (skyline(view, 122.0, 4.0), skyline(view, 84.0, 17.0))
  snow_lines = frames.map(frame => Point {
    x: 0.0,
    y: frame.snow_line.map(height => view.y(height).clamp(top, bottom + 20.0)) else top,
  })

  snow: Html = "<rect y='-700' width='{right}' height='715' fill='url(#snow)'/>"
  """
    <linearGradient id='sky' x2='0' y2='1'><stop stop-color='#79b1dd'/><stop offset='.6' stop-color='#e4eff4'/></linearGradient>
    <linearGradient id='snow' x2='0' y2='1'><stop offset='.96' stop-color='#fff' stop-opacity='.6'/><stop offset='1' stop-color='#fff' stop-opacity='0'/></linearGradient>
    <clipPath id='mountains'><path d='{far}'/><path d='{near}'/></clipPath>
    <rect x='{left}' y='{top}' width='{right - left}' height='{bottom - top}' fill='url(#sky)'/>
    <path d='{far}' fill='#8ea6c2'/><path d='{near}' fill='#9db5a6'/>
    <g clip-path='url(#mountains)'>{timeline.move(snow_lines, snow)}</g>
    """
}

pub fn ground(view: View) -> Html {
  outline = view.outline(List.filled(cell_count, 0.0))
  """
    <g transform='scale({outline_scale})'><path d='{filled(outline)}' fill='#6b5a4b'/>
    <path d='{outline}' fill='none' stroke='#6b5a4b' stroke-width='7'/></g>
    """
}

pub fn scales(view: View) -> Html {
  var marks = List<Html>()
  distance_step = F64(round_step(view.length / 9.0))
  var distance = 0.0
  while distance <= view.length {
    x = number(view.x(distance))
    marks.push("<path d='M{x} {bottom}v5' class='tick'/>")
    marks.push("<text x='{x}' y='{bottom + 19.0}' class='small middle'>{whole(distance)} m</text>")
    distance += distance_step
  }

  height_step = F64(round_step((view.high - view.low) / 7.0))
  var height = (view.low / height_step).ceil() * height_step + 0.0
  while height <= view.high {
    y = number(view.y(height))
    marks.push("<path d='M{left} {y}h-5' class='tick'/>")
    marks.push("<text x='{left - 8.0}' y='{y}' dy='4' class='small end'>{whole(height)} m</text>")
    height += height_step
  }

  "{marks}"
}

// Draws the ice.
import markup
import ./chronicle { Frame }
import ./timeline { Timeline }
import ./view { View, filled, outline_scale }

// Returns a path that takes each of these shapes in turn, from frame `first` on.
fn morph(timeline: Timeline, class: Str, shapes: [Text], first: Size = 0) -> Html {
  "<path class='{class}' d='{shapes[shapes.size - 1]}'>{timeline.animate(:shape, shapes, first)}</path>"
}

// The ground has to be drawn afterward, since it hides what these shapes fill below the bed.
pub fn draw(view: View, frames: [Frame], timeline: Timeline) -> Html {
  surfaces = frames.map(frame => view.outline(frame.thickness))
  body = morph(timeline, "ice", surfaces.map(surface => filled(surface)))
  "<g transform='scale({outline_scale})'>{body}{morph(timeline, "surface", surfaces)}</g>"
}

// Animates SVG elements through a series of frames, by SMIL, which needs no script.
//
// An element's own attributes always describe the last frame. So a viewer that can't animate shows
// how the history ends, and a still is the same picture with the animations left out.
import markup
import ./notes { Note }
import ./valley { blend }
import ./view { Point }

const playing_seconds = 45.0  // unless notes slow it
const resting_seconds = 5.0   // on the last frame, before it starts again
const usual_seconds = playing_seconds + resting_seconds

// This is a little over five, since the times are rounded.
const note_seconds = 5.01

// `times` has each frame's share of the way through the loop, and is empty for a still.
pub type Timeline { times: List<F64>, seconds: F64 = usual_seconds }

pub fn Timeline.still() -> Timeline { Timeline { times: [] } }

// Returns the seconds to add to each frame, so that every note is up for long enough. `times` has
// the frames' shares of the way through the usual loop.
fn delays_for(notes: [Note], years: [Int], times: [F64]) -> List<F64> {
  ends = times[1..] + [1.0]
  lengths = List.filled_by(times.size, index => (ends[index] - times[index]) * usual_seconds)
  var delays = List.filled(times.size, 0.0)
  for note in notes {
    frames = List.filled_by(years.size, index => index).filter(index => note.has_year(years[index]))
    seconds = frames.sum(index => lengths[index])
    if seconds >= note_seconds { continue }

    for index in frames {
      delays[index] = lengths[index] * (note_seconds / seconds - 1.0)
    }
  }

  delays
}

// `years` has each frame's year, in rising order.
pub fn Timeline.through(years: [Int], notes: [Note] = []) -> Timeline {
  if years.size < 2 { return Timeline.still() }

  span = F64(years[years.size - 1] - years[0])
  times = years.map(year => F64(year - years[0]) / span * (playing_seconds / usual_seconds))
  delays = delays_for(notes, years, times)
  seconds = usual_seconds + delays.sum()
  Timeline {
    times: List.filled_by(times.size, index => {
      (times[index] * (usual_seconds / seconds) + delays[..index].sum() / seconds).round_to(5)
    }),
    seconds,
  }
}

pub fn Timeline.is_still(self) -> Bool { @times.is_empty() }

// A share of the way from a frame to the next.
pub data Instant { frame: Size, share: F64 = 0.0 }

// Returns a timeline that keeps time with this one, but has its frames at these instants. Their
// times are finer, since two frames can be as close as their own times can say.
pub fn Timeline.at(self, instants: [Instant]) -> Timeline {
  if @is_still() { return self }

  times = instants.map(instant => {
    time = @times[instant.frame]
    if instant.share == 0.0 { return time }
    blend(time, @times[instant.frame + 1], instant.share).round_to(8)
  })

  Timeline { times, seconds: @seconds }
}

pub table Attribute | opening: Literal                                      | glides: Bool {
  shape             | "animate attributeName='d'"                           | true
  dashes            | "animate attributeName='stroke-dashoffset'"           | true
  position          | "animateTransform attributeName='transform' type='translate'" | true
  display           | "animate attributeName='display' calcMode='discrete'" | false
}

const value_characters =
  ascii_set_where(c => c is 'a'..='z' | 'A'..='Z' | '0'..='9' | ' ' | '.' | '-')

// Returns an animation that gives an attribute these values, one for each frame from `first` on.
// The attribute keeps the first value until then, and the last one afterward.
pub fn Timeline.animate(self, attribute: Attribute, values: [Text], first: Size = 0) -> Html {
  // Html takes no data in `values`, so this is what makes it safe to go around its escaping.
  require values.all(value => value.skip(0, value_characters) == value.size)

  if @is_still() or values.all(value => value == values[0]) { return "" }

  var keys = List<(F64, Str)>()
  if @times[first] > 0.0 { keys.push((0.0, values[0])) }
  for index, value in values {
    is_repeat = index > 0 and value == values[index - 1]
    is_about_to_glide = attribute.glides and index + 1 < values.size and value != values[index + 1]
    if not is_repeat or is_about_to_glide { keys.push((@times[first + index], value)) }
  }

  if attribute.glides { keys.push((1.0, values[values.size - 1])) }

  times = keys.map(key => key.0.without_exponent()).join(";")
  markup.any_html(
    "<{attribute.opening} dur='{@seconds.round_to(3)}s' repeatCount='indefinite'"
      + " keyTimes='{times}' values='{keys.map(key => key.1).join(";")}'/>"
  )
}

// Displays the content only during the frames that are marked true.
pub fn Timeline.show(self, is_shown: [Bool], content: Html) -> Html {
  values: List<Text> = is_shown.map(is_on => if is_on { "inline" } else { "none" })
  is_shown_last = is_shown[is_shown.size - 1]
  animation = @animate(:display, values)
  if animation.text().is_empty() {
    return if is_shown_last { content } else { "" }
  }

  if is_shown_last {
    "<g>{animation}{content}</g>"
  } else {
    "<g display='none'>{animation}{content}</g>"
  }
}

// Moves the content through these places, one for each frame from `first` on.
pub fn Timeline.move(self, places: [Point], content: Html, first: Size = 0) -> Html {
  values = places.map(place => place.text())
  "<g transform='translate({values[values.size - 1]})'>{@animate(:position, values, first)}{content}</g>"
}

// Returns a path that takes these shapes in turn, one for each frame from `first` on.
pub fn Timeline.morph(self, class: Str, shapes: [Text], first: Size = 0) -> Html {
  "<path class='{class}' d='{shapes[shapes.size - 1]}'>{@animate(:shape, shapes, first)}</path>"
}

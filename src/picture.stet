// Puts the whole SVG together.
import markup
import ./captions
import ./charts
import ./chronicle { Chronicle }
import ./ice_picture
import ./label_picture { Label }
import ./landmark_picture { Signpost }
import ./landscape
import ./name_picture { Flag }
import ./note_picture { Block, Rock }
import ./stone_layout { StoneLayout }
import ./stone_picture
import ./timeline { Timeline }
import ./trail_picture { Trail }
import ./view { View, bottom, left, page_width, right, top }

const style: Html = embed "style.html"
const usual_page_height = 810.0

// A flat, bare valley is still given this many meters of height to show.
const min_relief = 50.0

fn view_of(chronicle: Chronicle) -> View {
  bed = chronicle.glacier.terrain.bed
  low = bed.min() else panic("a valley has cells")
  var high = low + min_relief
  for frame in chronicle.frames {
    for cell, height in bed { high = max(high, height + frame.thickness[cell]) }
  }

  for story in chronicle.stories {
    for waypoint in story.trail { high = max(high, trail_picture.height_of(waypoint, bed)) }
  }

  View { bed, length: chronicle.glacier.valley.length(), low, high }
}

// Returns the plain rock that's left for notes, below all that's drawn in it.
fn rock_under(view: View, labels: [Label], trails: [Trail], signposts: [Signpost]) -> Rock {
  var rock = Rock(view)
  for label in labels {
    rock.leave_area(label.area())
    rock.leave_line(label.leader())
  }

  for trail in trails { rock.leave_line(trail.points) }
  for signpost in signposts {
    rock.leave_area(signpost.sign)
    rock.leave_line(signpost.tether())
  }

  rock
}

// Where everything goes that has to make room for something else. `trails` and `flags` have an item
// for each of the marked stones.
data Layout {
  stones: StoneLayout,
  trails: List<Trail>,
  labels: List<Label>,
  signposts: List<Signpost>,
  notes: List<Block>,
  flags: List<List<Flag>>,
}

fn lay_out(view: View, chronicle: Chronicle, is_still: Bool) -> Layout {
  frames = chronicle.frames
  stones = stone_layout.place(view, chronicle)
  trails = stones.marked.map(stone => trail_picture.place(view, frames, stone, stones.radius))

  // Each kind of writing keeps clear of those before it, and the stones' names come last.
  labels = label_picture.place(view, chronicle.ridges)
  var taken = labels.map(label => label.area())
  taken.push(captions.key_area(view, chronicle))
  signposts = landmark_picture.place(view, chronicle, taken)

  drawn_frames = if is_still { frames.last_items(1) } else { frames }
  due = chronicle.notes.filter(note => drawn_frames.any(frame => note.has_year(frame.year)))
  rock = rock_under(view, labels, trails, signposts)
  notes = due.map(note => note_picture.place(note, rock))

  taken += signposts.map(signpost => signpost.sign) + notes.map(note => note.area())
  flags = name_picture.place(stones.marked, frames.size, taken)
  Layout { stones, trails, labels, signposts, notes, flags }
}

pub fn draw(chronicle: Chronicle, is_still: Bool) -> Text {
  (frames, view) = (chronicle.frames, view_of(chronicle))
  timeline = if is_still {
    Timeline.still()
  } else {
    Timeline.through(frames.map(frame => Int(frame.year)), chronicle.notes)
  }

  Layout { stones, trails, labels, signposts, notes, flags } = lay_out(view, chronicle, is_still)
  gap = note_picture.room_below(notes)
  page_height = usual_page_height + gap

  // A mound is filled down to the bottom of the scene, so the ground goes over it.
  ground: Html = "{stone_picture.draw_mounds(view, stones, timeline)}{landscape.ground(view)}"
  moving = stone_picture.draw(view, chronicle, timeline, stones, trails, flags)
  page: Html = """
    <svg xmlns='http://www.w3.org/2000/svg' viewBox='0 0 {page_width} {page_height}'>
    <title>{chronicle.glacier.valley.title}</title>
    {style}
    <rect width='{page_width}' height='{page_height}' fill='#faf7f0'/>
    <clipPath id='scene'><rect x='{left}' y='{top}' width='{right - left}' height='{bottom - top}'/></clipPath>
    <g clip-path='url(#scene)'>
    {landscape.backdrop(view, frames, timeline)}
    {ice_picture.draw(view, chronicle, timeline)}
    </g>
    {ground}{trail_picture.draw(trails, frames, timeline)}{moving}
    {label_picture.draw(labels, chronicle, timeline)}
    {landmark_picture.draw(signposts)}
    {note_picture.draw(notes, frames, timeline)}
    {landscape.scales(view)}
    {captions.draw(view, chronicle, timeline)}
    {charts.draw(chronicle, timeline, gap)}
    </svg>

    """
  page.xml()
}

// Puts the whole SVG together.
import markup
import ./captions
import ./charts
import ./chronicle { Chronicle, Frame }
import ./ice_picture
import ./label_picture { Label }
import ./landmark_picture { Signpost }
import ./landscape
import ./note_picture { Block, Rock }
import ./stone_picture
import ./timeline { Timeline }
import ./view { View, bottom, left, page_width, right, top }

const style: Html = embed "style.html"
const usual_page_height = 810.0

// A flat, bare valley is still given this many meters of height to show.
const min_relief = 50.0

fn view_of(chronicle: Chronicle) -> View {
  bed = chronicle.glacier.terrain.bed
  low = bed.min() else panic("a valley has cells")
  var high = low + min_relief
  for frame in chronicle.frames {
    for cell, height in bed { high = max(high, height + frame.thickness[cell]) }
  }

  for story in chronicle.stories {
    for waypoint in story.trail { high = max(high, waypoint.height) }
  }

  View { bed, length: chronicle.glacier.valley.length(), low, high }
}

// Places the notes that are up in any of these frames.
fn place_notes(
  view: View,
  chronicle: Chronicle,
  frames: [Frame],
  labels: [Label],
  signposts: [Signpost],
) -> List<Block> {
  notes = chronicle.notes.filter(note => frames.any(frame => note.has_year(frame.year)))
  if notes.is_empty() { return [] }

  var rock = Rock(view)
  for label in labels {
    rock.leave_area(label.area())
    rock.leave_line(label.leader())
  }

  for line in stone_picture.trail_lines(view, chronicle) { rock.leave_line(line) }
  for signpost in signposts {
    rock.leave_area(signpost.sign)
    rock.leave_line(signpost.tether())
  }

  notes.map(note => note_picture.place(note, rock))
}

pub fn draw(chronicle: Chronicle, is_still: Bool) -> Text {
  (frames, view) = (chronicle.frames, view_of(chronicle))
  timeline = if is_still {
    Timeline.still()
  } else {
    Timeline.through(frames.map(frame => Int(frame.year)), chronicle.notes)
  }

  // Each kind of writing keeps clear of those before it, and the stones' names come last.
  labels = label_picture.place(view, chronicle.ridges)
  var taken = labels.map(label => label.area())
  taken.push(captions.key_area(view, chronicle))
  signposts = landmark_picture.place(view, chronicle, taken)
  drawn_frames = if is_still { frames.last_items(1) } else { frames }
  notes = place_notes(view, chronicle, drawn_frames, labels, signposts)
  taken += signposts.map(signpost => signpost.sign) + notes.map(note => note.area())
  gap = note_picture.room_below(notes)
  page_height = usual_page_height + gap
  page: Html = """
    <svg xmlns='http://www.w3.org/2000/svg' viewBox='0 0 {page_width} {page_height}'>
    <title>{chronicle.glacier.valley.title}</title>
    {style}
    <rect width='{page_width}' height='{page_height}' fill='#faf7f0'/>
    <clipPath id='scene'><rect x='{left}' y='{top}' width='{right - left}' height='{bottom - top}'/></clipPath>
    <g clip-path='url(#scene)'>
    {landscape.backdrop(view, frames, timeline)}
    {ice_picture.draw(view, chronicle, timeline)}
    </g>
    {stone_picture.draw_ground_and_stones(view, chronicle, timeline, taken)}
    {label_picture.draw(labels, chronicle, timeline)}
    {landmark_picture.draw(signposts)}
    {note_picture.draw(notes, frames, timeline)}
    {landscape.scales(view)}
    {captions.draw(view, chronicle, timeline)}
    {charts.draw(chronicle, timeline, gap)}
    </svg>

    """
  page.xml()
}

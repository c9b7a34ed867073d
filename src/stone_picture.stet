// Draws the mounds and the stones where the layout has them, and moves them from frame to frame.
import markup
import ./chronicle { Chronicle }
import ./frames { Frame }
import ./glide { Bend, Cover, Gap, Stance }
import ./name_picture { Flag }
import ./stone { Stone }
import ./stone_layout { Marked, StoneLayout }
import ./timeline { Instant, Timeline }
import ./trail_picture { Trail }
import ./view { Point, View, filled, outline_scale }

const plain_colors: List<Text> = ["#2f2a27", "#4a3f38", "#3b3d42"]

pub fn draw_mounds(view: View, layout: StoneLayout, timeline: Timeline) -> Html {
  shapes = layout.arrangements.map(each => {
    filled(view.outline(each.mounds.map(pixels => pixels / view.pixels_per_meter())))
  })

  "<g transform='scale({outline_scale})'>{timeline.morph("rubble", shapes)}</g>"
}

fn gaps_between(view: View, frames: [Frame], layout: StoneLayout) -> List<Gap> {
  covers = List.filled_by(frames.size, index => Cover {
    ice: frames[index].thickness.map(meters => meters * view.pixels_per_meter()),
    mounds: layout.arrangements[index].mounds,
  })

  List.filled_by(
    frames.size - 1,
    index => Gap(view, covers[index], covers[index + 1], layout.radius),
  )
}

// Returns the bends that a plain stone takes between two frames.
fn ride(gap: Gap, before: Stone?, from: Point, after: Stone?, to: Point) -> List<Bend> {
  (some(was), some(stone)) = (before, after) else panic("it has fallen")
  if stone == was and stone.place is :on_ground(_) { return [] }

  // A stone is put down where the ice melts away under it, so it gets there on top.
  level = if stone.place is :on_ground(:deposited(_)) { 1.0 } else { stone.level() }
  gap.ride(Stance { at: from, level: was.level() }, Stance { at: to, level })
}

// Shows the content from the frame in which a stone has fallen, and moves it along the stone's
// track. `bends_after` is given a frame, and which of the track's points is that frame's.
fn follow(
  timeline: Timeline,
  frame_count: Size,
  track: [Point],
  content: Html,
  bends_after: fn(Int, Int) -> List<Bend>,
) -> Html {
  first = frame_count - track.size
  var instants = List<Instant>(), places = List<Point>()
  for index, place in track {
    frame = first + index
    instants.push(Instant { frame })
    places.push(place)
    if timeline.is_still() or index + 1 == track.size { continue }

    for bend in bends_after(frame, index) {
      instants.push(Instant { frame, share: bend.share })
      places.push(bend.at)
    }
  }

  timeline.show(
    List.filled_by(frame_count, index => index >= first),
    timeline.at(instants).move(places, content),
  )
}

fn draw_plain(
  chronicle: Chronicle,
  timeline: Timeline,
  layout: StoneLayout,
  gaps: [Gap],
) -> List<Html> {
  frames = chronicle.frames
  var stones = List<Html>()
  for index, fall in chronicle.glacier.falls {
    track = layout.arrangements.filter_map(each => each.points[index])
    if track.is_empty() or fall.name is not none { continue }

    color = plain_colors[index % plain_colors.size]
    dot: Html = "<circle class='stone' r='{layout.radius.round_to(2)}' fill='{color}'/>"
    stones.push(follow(timeline, frames.size, track, dot, (frame, stop) => {
      (before, after) = (frames[frame].stones[index], frames[frame + 1].stones[index])
      ride(gaps[frame], before, track[stop], after, track[stop + 1])
    }))
  }

  stones
}

// A marked stone goes along its trail, and takes its name with it.
fn draw_marked(
  stone: Marked,
  trail: Trail,
  flags: [Flag],
  timeline: Timeline,
  gaps: [Gap],
) -> Html {
  (frame_count, track) = (stone.places.size, stone.places.filter_map(place => place))
  mark = name_picture.draw(stone, flags, timeline, frame_count - track.size)
  follow(timeline, frame_count, track, mark, (frame, stop) => gaps[frame].go_along(trail.leg(stop)))
}

// `trails` and `flags` have an item for each of the layout's marked stones.
pub fn draw(
  view: View,
  chronicle: Chronicle,
  timeline: Timeline,
  layout: StoneLayout,
  trails: [Trail],
  flags: [List<Flag>],
) -> Html {
  gaps = gaps_between(view, chronicle.frames, layout)
  marked = List.filled_by(layout.marked.size, rank => {
    draw_marked(layout.marked[rank], trails[rank], flags[rank], timeline, gaps)
  })

  "{draw_plain(chronicle, timeline, layout, gaps)}{marked}"
}

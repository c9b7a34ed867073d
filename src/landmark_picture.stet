// Draws each landmark as a post on the ground, with a line to a sign that bears its name.
import markup
import ./chronicle { Chronicle }
import ./view {
  Area, Point, View, bottom, left, number, path_through, right, room_for, sample, top,
}

const post_height = 18.0
const font_size = 13.0
const sign_height = 19.0
const sign_gap = 3.0

// A sign is best this far above the highest ice, and above the ground. The marked stones' names
// then pass below it, even on a mound.
const above_ice = 68.0
const above_ground = 104.0

// `foot` is where the post stands, and `wanted` is the best place for the middle of its sign.
data Post { name: Text, foot: Point, wanted: Point }

fn Post.area(self) -> Area {
  Area { left: @foot.x - 4.0, top: @foot.y - post_height, right: @foot.x + 4.0, bottom: @foot.y }
}

// Returns the free place in the scene that's nearest to the wanted one. Going down counts triple,
// since the glacier is there. Signs keep to rows, so that they pack tightly.
fn nearest_free(wanted: Point, width: F64, height: F64, taken: [Area]) -> Area? {
  var best: Area? = none, least = F64.infinity(), y = top + sign_gap
  while y + height + sign_gap <= bottom {
    drop = y + height / 2.0 - wanted.y
    for step in -180..=180 {
      x = (wanted.x + 6.0 * F64(step) - width / 2.0).clamp(
        left + sign_gap,
        right - sign_gap - width,
      )
      cost = (x + width / 2.0 - wanted.x).hypot(if drop > 0.0 { 3.0 * drop } else { drop })
      padded = Area { left: x - sign_gap, top: y, right: x + width + sign_gap, bottom: y + height }
      if cost < least and not taken.any(other => padded.overlaps(other)) {
        best = Area { ..padded, left: x, right: x + width }
        least = cost
      }
    }

    y += height + sign_gap
  }

  best
}

fn signs_at_scale(posts: [Post], obstacles: [Area], scale: F64) -> List<Area>? {
  var taken = obstacles + posts.map(post => post.area())
  for post in posts {
    width = room_for(post.name, font_size) + 10.0
    taken.push(try nearest_free(post.wanted, width * scale, sign_height * scale, taken))
  }

  taken.last_items(posts.size)
}

// Signs shrink if they don't all fit. Small enough ones always do, in the sky beside the key.
fn place_signs(posts: [Post], obstacles: [Area]) -> List<Area> {
  var scale = 1.0
  loop {
    if signs_at_scale(posts, obstacles, scale) is some(areas) { return areas }
    scale *= 0.9
  }
}

pub type Signpost { post: Post, pub readonly sign: Area }

// The signs stay clear of the obstacles.
pub fn place(view: View, chronicle: Chronicle, obstacles: [Area]) -> List<Signpost> {
  posts = chronicle.landmarks.map(landmark => {
    x = view.x(landmark.distance)
    deepest = chronicle.frames.map(frame => sample(frame.thickness, x)).max()
      else panic("a chronicle has frames")
    foot = Point { x, y: view.ground_y(x) }
    rise = max(deepest * view.pixels_per_meter() + above_ice, above_ground)
    Post { name: landmark.name, foot, wanted: Point { x, y: foot.y - rise } }
  })

  signs = place_signs(posts, obstacles)
  List.filled_by(posts.size, index => Signpost { post: posts[index], sign: signs[index] })
}

// Returns a line from the top of the post to the sign.
pub fn Signpost.tether(self) -> List<Point> {
  (foot, sign) = (@post.foot, @sign)
  end = Point {
    x: foot.x.clamp(sign.left + 2.0, sign.right - 2.0),
    y: (sign.top + sign.bottom) / 2.0,
  }

  [Point { x: foot.x, y: foot.y - post_height }, end]
}

fn Signpost.draw_post(self) -> Html {
  """
    <path class='tether' d='{path_through(@tether())}'/>
    <path class='post' d='M{@post.foot.text()}h-2v{-post_height}h4v{post_height}Z'/>
    """
}

fn Signpost.draw_sign(self) -> Html {
  scale = (@sign.bottom - @sign.top) / sign_height
  width = (@sign.right - @sign.left) / scale
  """
    <g class='sign' transform='translate({number(@sign.left)} {number(@sign.top)}) scale({scale.round_to(3)})'>
    <rect width='{number(width)}' height='{sign_height}' rx='3'/>
    <text x='{number(width / 2.0)}' y='14'>{@post.name}</text></g>
    """
}

// The signs come last, so that no line crosses a name.
pub fn draw(signposts: [Signpost]) -> Html {
  "{signposts.map(each => each.draw_post())}{signposts.map(each => each.draw_sign())}"
}

// Labels each ridge with its dates and its count, on the rock below it.
import markup
import ./chronicle { Chronicle }
import ./ridges { Ridge }
import ./timeline { Timeline }
import ./view { Area, Point, View, left, path_through, right, text_width, x_of }

// A label's two lines.
data Wording { dates: Text, count: Text }

fn finished_wording(ridge: Ridge) -> Wording {
  Wording {
    dates: "{ridge.first_year} to {ridge.last_year}",
    count: "ridge of {ridge.stones.with_commas()} stones",
  }
}

fn growing_wording(ridge: Ridge, count: Int) -> Wording {
  Wording { dates: "since {ridge.first_year}", count: "ridge of {count.with_noun("stone")} so far" }
}

fn Wording.width(self) -> F64 { max(text_width(@dates, 16.0), text_width(@count, 12.5)) }

// This is room for all that a label will say, since no count is wider than its last. It includes
// the space between it and the next.
fn label_width(ridge: Ridge) -> F64 {
  max(finished_wording(ridge).width(), growing_wording(ridge, ridge.stones).width()) + 8.0
}

// Moves labels apart until they're `gap` from each other and inside the scene. They keep their
// order across it.
fn spread(wanted: [F64], gap: F64) -> List<F64> {
  right_to_left = List.filled_by(wanted.size, index => index).sorted_by(index => -wanted[index])
  var xs = copy wanted, limit = right - gap / 2.0
  for index in right_to_left {
    xs[index] = min(xs[index], limit)
    limit = xs[index] - gap
  }

  limit = left + gap / 2.0
  for index in right_to_left.reversed() {
    xs[index] = max(xs[index], limit)
    limit = xs[index] + gap
  }

  xs
}

// How far the baselines of a label's two lines are below its top.
const dates_baseline = 17.0
const count_baseline = 33.0

// This leaves room for the tails of the count's letters.
const label_height = count_baseline + 5.0

// `at` is the middle of a label's top.
pub type Label { ridge: Ridge, foot: Point, at: Point, width: F64, scale: F64 }

pub fn Label.area(self) -> Area {
  Area {
    left: @at.x - @width / 2.0,
    top: @at.y,
    right: @at.x + @width / 2.0,
    bottom: @at.y + label_height * @scale,
  }
}

// Returns a line from the ridge to its label.
pub fn Label.leader(self) -> List<Point> { [@foot, @at] }

// Where the leader of a deep label would cross a higher one, that goes down beside it. This ends,
// since a label only ever goes down to where another is.
fn lower_out_of_leaders(edit labels: List<Label>) {
  var has_moved = true
  while has_moved {
    has_moved = false
    for index in 0..labels.size {
      area = labels[index].area()
      if labels.first_where(other => area.is_crossed(other.foot, other.at))?.at is some(end) {
        labels[index].at.y = end.y
        has_moved = true
      }
    }
  }
}

pub fn place(view: View, ridges: [Ridge]) -> List<Label> {
  widest = ridges.map(ridge => label_width(ridge)).max() else return []
  gap = min(widest, (right - left) / F64(ridges.size))
  xs = spread(ridges.map(ridge => x_of(ridge.middle)), gap)
  var labels = List.filled_by(ridges.size, index => {
    (x, ridge_x, reach) = (xs[index], x_of(ridges[index].middle), gap / 2.0)
    foot = Point { x: ridge_x, y: view.ground_y(ridge_x) + 2.0 }
    y = max(foot.y, view.lowest_ground_y(x - reach, x + reach)) + 18.0
    Label { ridge: ridges[index], foot, at: Point { x, y }, width: gap, scale: gap / widest }
  })

  lower_out_of_leaders(edit labels)
  labels
}

fn Label.draw_wording(self, class: Str, wording: Wording) -> Html {
  """
    <g class='{class}' transform='translate({@at.text()}) scale({@scale.round_to(2)})'>
    <text y='{dates_baseline}' class='dates'>{wording.dates}</text>
    <text y='{count_baseline}' class='small'>{wording.count}</text></g>
    """
}

// `counts` has an item for each frame. Text can't be animated, so each count is drawn apart, and is
// shown in its turn.
fn Label.draw(self, counts: [Int?], timeline: Timeline) -> Html {
  var steps = counts.filter_map(count => count)
  steps.dedup()
  wordings = steps.map(step => {
    text = if step < @ridge.stones {
      @draw_wording("ridge growing", growing_wording(@ridge, step))
    } else {
      @draw_wording("ridge", finished_wording(@ridge))
    }

    timeline.show(counts.map(count => count == step), text)
  })

  timeline.show(
    counts.map(count => count is not none),
    "<path class='leader' d='{path_through(@leader())}'/>\n{wordings}",
  )
}

pub fn draw(labels: [Label], chronicle: Chronicle, timeline: Timeline) -> Html {
  "{labels.map(label => label.draw(chronicle.label_counts(label.ridge), timeline))}"
}

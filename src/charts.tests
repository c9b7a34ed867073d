import ./page
import ./samples { long_ramp, ramp, record_until, whole_record }
import ./viewing { Viewing, slack }

// The tests have their own measures of a chart.
const plot_width = 300.0
const plot_height = 70.0

// The third chart is of the glacier's length, from its least to its greatest in the years shown, or
// level if those are the same in whole meters. The cursors keep pace.
pub fn check_charts(viewing: Viewing) {
  (cursors, plots) = (viewing.movie.all("class", "cursor"), viewing.movie.all("class", "plot"))
  expect cursors.size == 3 and plots.size == 3
  first_year = viewing.record.frames[0].year
  fronts = viewing.record.fronts.last_items(viewing.record.glacier.year - first_year + 1)
  lines = plots.map(plot => viewing.movie.corners(plot, none))
  viewing.each_frame(
    (frame, time) => for index, line in lines {
      share = F64(frame.year - first_year) / F64(fronts.size - 1)
      expect viewing.movie.place(cursors[index], time).x
        .is_near(line[0].x + plot_width * share, slack)
    }
  )

  (shortest, longest) = (fronts.min() else 0.0, fronts.max() else 0.0)
  floor = viewing.movie.place(plots[2], none).y + plot_height
  for index, corner in lines[2] {
    front = fronts[index * (fronts.size - 1) / (lines[2].size - 1)]
    is_level = shortest.round() == longest.round()
    share = if is_level { 0.5 } else { (front - shortest) / (longest - shortest) }
    expect (floor - corner.y).is_near(plot_height * share, slack)
  }
}

// Returns what the ends of a scale should read, given in ten-thousandths.
fn fitting_scale(ends: [Int]) -> List<Text> {
  (high, low) = (max(ends[0], ends[1]), min(ends[0], ends[1]))
  for (places, unit) in [(1, 1000), (2, 100), (3, 10)] {
    shown = [high, low].map(end => end.sign() * ((end.abs() + unit / 2) / unit))
    is_clear = (shown[0] == shown[1]) == (high == low)
      and (shown[0] == 0) == (high == 0)
      and (shown[1] == 0) == (low == 0)
    if is_clear or places == 3 {
      return shown.map(end => (F64(end * unit) / 1e4).to_fixed(places))
    }
  }

  panic("three places are always taken")
}

type Digit = Int where -4 <= it <= 4

type Power = Int where 0 <= it <= 4

// Two values that are close to zero, to each other or to neither, and never halfway between marks.
data Ends { base: Digit, steps: [(Digit, Power); 2] }

fn Ends.in_ten_thousandths(self) -> List<Int> {
  [0, 1].map(at => @base / 2 * 10_000 + @steps[at].0 * Int(10).pow(@steps[at].1))
}

test "a plot fills its chart, and a steady one is level" {
  expect path_through(plot([1.0, 3.0, 2.0], 1.0, 3.0)) == "M0 70L150 0L300 35"
  expect path_through(plot([2.0, 2.0], 2.0, 2.0)) == "M0 35L300 35"
}

test "the charts are of the years shown, and a settled glacier's length is level" {
  valley = ramp("climate 0 9 5\nclimate 100 4 5.4\nclimate 1500 4 5.4\nclimate 1600 3 7")
  late = page.still(record_until(valley, 1550, 15, 1400))
  expect page.chart_scales(late)[..4] == ["4.0", "3.5", "6.2", "5.4"]
  expect page.chart_years(late)[..2] == ["1400", "1550"]

  settled = page.still(record_until(valley, 1000, 15, 700))
  line = settled.corners(settled.all("class", "plot")[2], none)
  expect line.all(corner => corner.y == line[0].y)
}

test "a dry valley's snowfall doesn't read as none" {
  dry = long_ramp("climate 0 0.04 1\nclimate 500 0.02 1")
  expect page.chart_scales(page.still(whole_record(dry, 15)))[..4] == ["0.04", "0.02", "1.0", "1.0"]
}

test "a scale has the fewest decimals that tell its ends from each other and from zero" (
  snow: Ends,
  warmth: Ends,
) {
  (snows, warmths) = (snow.in_ten_thousandths().map(end => end.abs()), warmth.in_ten_thousandths())
  lines = [0, 1].map(year => {
    "climate {year} {(F64(snows[year]) / 1e4).to_fixed(4)} {(F64(warmths[year]) / 1e4).to_fixed(4)}\n"
  })

  valley = ramp("{lines.join("")}rockfall 0 0 0")
  scales = page.chart_scales(page.still(whole_record(valley, 15)))
  expect scales[..4] == fitting_scale(snows) + fitting_scale(warmths)
  expect not scales[4].contains(".")
}

// Small charts of the years shown, below the scene, with a cursor at the year that's showing.
import markup
import ./chronicle { Chronicle }
import ./timeline { Timeline }
import ./view { Point, bottom, left, path_through, right }

const width = 300.0
const height = 70.0
const max_points = 300

// `values` has one for each year shown. Its scale has `places` decimals, or up to
// `max_places` if it needs them.
data Series { title: Str, color: Str, places: Int, max_places: Int, values: List<F64> }

// Returns the number that a visitor reads for a value. Adding 0 turns -0 into 0.
fn as_read(value: F64, places: Int) -> F64 {
  (value.to_fixed(places).to_float() else panic("it's a number")) + 0.0
}

// Whether a scale's ends read differently if they differ, and as zero only if they are.
fn is_clear(low: F64, high: F64, places: Int) -> Bool {
  (low == high or as_read(low, places) != as_read(high, places))
    and [low, high].all(end => end == 0.0 or as_read(end, places) != 0.0)
}

// Returns a line through the values, from `low` at the chart's bottom to `high` at its top. One
// that never changes goes across the middle.
fn plot(values: [F64], low: F64, high: F64) -> List<Point> {
  gaps = min(values.size - 1, max_points)
  List.filled_by(gaps + 1, index => {
    value = values[index * (values.size - 1) / gaps]
    share = if high > low { (value - low) / (high - low) } else { 0.5 }
    Point { x: width * F64(index) / F64(gaps), y: height * (1.0 - share) }
  })
}

fn chart(chronicle: Chronicle, timeline: Timeline, series: Series, corner: Point) -> Html {
  (first_year, last_year) = (chronicle.frames[0].year, chronicle.glacier.year)
  low = series.values.min() else panic("a history has years")
  high = series.values.max() else panic("a history has years")
  var places = series.places
  while places < series.max_places and not is_clear(low, high, places) { places += 1 }

  ends = [high, low].map(end => as_read(end, places).to_fixed(places).with_commas())
  cursor_places = chronicle.frames.map(frame => Point {
    x: width * F64(frame.year - first_year) / F64(last_year - first_year),
    y: 0.0,
  })

  cursor: Html = "<path d='M0 -3V{height + 3.0}' class='cursor'/>"
  """
    <g transform='translate({corner.text()})'>
    <text y='-10' class='dates'>{series.title}</text>
    <rect y='-3' width='{width}' height='{height + 6.0}' fill='#fff' stroke='#ddd6c8'/>
    <path d='{path_through(plot(series.values, low, high))}' class='plot' stroke='{series.color}'/>
    <text x='-6' y='7' class='small end'>{ends[0]}</text>
    <text x='-6' y='{height + 2.0}' class='small end'>{ends[1]}</text>
    <text y='{height + 19.0}' class='small'>{first_year}</text>
    <text x='{width}' y='{height + 19.0}' class='small end'>{last_year}</text>
    {timeline.move(cursor_places, cursor)}</g>
    """
}

// A settled front still creeps by millimeters, which would otherwise fill its chart.
fn level_if_steady(lengths: [F64]) -> List<F64> {
  if lengths.all(length => length.round() == lengths[0].round()) {
    List.filled(lengths.size, lengths[0])
  } else {
    lengths
  }
}

// The charts leave `gap` pixels free below the scene.
pub fn draw(chronicle: Chronicle, timeline: Timeline, gap: F64) -> Html {
  if chronicle.frames.size < 2 { return "" }  // No time has passed.

  (valley, first_year) = (chronicle.glacier.valley, chronicle.frames[0].year)
  fronts = chronicle.fronts[first_year - valley.first_year()..]
  climates = List.filled_by(fronts.size, index => valley.climate_in(first_year + index))
  all_series = [
    Series {
      title: "Snowfall (m of ice a year)",
      color: "#3d86b8",
      places: 1,
      max_places: 3,
      values: climates.map(each => each.snowfall),
    },
    Series {
      title: "Summer warmth (°C)",
      color: "#c2410c",
      places: 1,
      max_places: 3,
      values: climates.map(each => each.warmth),
    },
    Series {
      title: "Length of the glacier (m)",
      color: "#26323b",
      places: 0,
      max_places: 0,
      values: level_if_steady(fronts),
    },
  ]

  spacing = (right - left - width) / F64(all_series.size - 1)
  charts = List.filled_by(
    all_series.size,
    index => chart(chronicle, timeline, all_series[index], Point {
      x: left + spacing * F64(index),
      y: bottom + gap + 62.0,
    }),
  )
  "{charts}"
}

import ./samples {
  Lasting, Rough, larch, left_before, ramp, record_until, scenario_of, watch, whole_record,
}
import ./valley { Year }

// Returns the number that a line ends with.
fn figure(text: Str, label: Str) -> F64 {
  line = text.lines().first_where(each => each.starts_with("  {label} ")) else panic("it's there")
  (line.words().last() else "").replace(",", "").to_float() else panic("it ends with a number")
}

test "in any valley, the report's accounts are the glacier's, and add up" (rough: Rough) {
  record = whole_record(rough.text(), 3)
  (text, glacier) = (report(record), record.glacier)
  figures =
    ["fell as snow", "melted", "left the valley", "remains"].map(label => figure(text, label))
  expect (figures[0] - figures[1] - figures[2]).is_near(figures[3], 2.0)
  for index, amount in [glacier.ice.snowed, glacier.ice.melted, glacier.ice.departed] {
    expect figures[index].is_near(F64(amount) / 120e6 * glacier.valley.length(), 0.501)
  }

  places = glacier.stones.filter_map(stone => stone?.place)
  expect figure(text, "on the ice") == F64(places.count(place => place is :on_ice))
  expect figure(text, "inside the ice") == F64(places.count(place => place is :in_ice(_)))
  expect figure(text, "on the ground") == F64(places.count(place => place is :on_ground(_)))
}

// From the ice that remains on, a later start's report is the whole history's, but for the counts
// of the ridges that were then partly built.
fn check_stones_and_ridges(valley: Str, from: Year) {
  record = whole_record(valley, 3)
  var expected = report(record).lines().map(line => "{line}")
  for index, ridge in record.ridges {
    if not (ridge.first_year < from <= ridge.last_year) { continue }

    heading = expected.find("Ridges, where the front paused:") else panic("there's a ridge")
    earlier = left_before(from, ridge, record.glacier)
    expected[heading + 1 + index].add(", {earlier} of them before {from}")
  }

  text = report(whole_record(valley, 3, from))
  expect text.cut_text("remains").1 == "{expected.join("\n")}\n".cut_text("remains").1
}

type Start = Int where 0 <= it <= 12

test "a later start counts the ice from then on, and the stones as before" (
  rough: Rough,
  from: Start,
) {
  text = report(whole_record(rough.text(), 3, from))
  until_then = report(record_until(rough.text(), from, 3))
  in_full = report(whole_record(rough.text(), 3))
  expect text.lines()[0].ends_with(", {from} to 12")
  expect figure(text, "at the start") == figure(until_then, "remains")
  for label in ["fell as snow", "melted", "left the valley"] {
    expect figure(text, label).is_near(figure(in_full, label) - figure(until_then, label), 1.001)
  }

  check_stones_and_ridges(rough.text(), from)
}

test "over centuries, just the ridges that were partly built say how far they had got" (
  lasting: Lasting,
  start: Percent,
) {
  set_time_limit(120s)
  last_year = scenario_of(lasting.text()).valley.last_year()
  check_stones_and_ridges(lasting.text(), -100 + (last_year + 100) * start / 100)
}

// The example is 4 km long.
fn meters(position: Int) -> Text { ((position + 15_000) / 30_000).with_commas() }

test "the example's ridges and stories are told as they happened" {
  var places = List<List<Place?>>()
  glacier = watch(larch, now => places.push(now.stones[400..].map(stone => stone?.place)))
  record = whole_record(larch, 15)
  lines = report(record).lines().map(line => "{line.trim()}")
  for ridge in record.ridges {
    years = "{ridge.first_year} to {ridge.last_year}"
    expect lines.has("{years}: {ridge.stones} stones at {meters(ridge.middle)} m")
  }

  for index, fall in [
    "Ruby fell at 600 m in 1560",
    "Amber fell at 450 m in 1650",
    "Jade fell at 400 m in 1780",
  ] {
    buried = places.find_where(each => each[index] is some(:in_ice(_))) else panic("it's buried")
    hidden =
      places.find_last_where(each => each[index] is some(:in_ice(_))) else panic("it's buried")
    carried =
      places.find_last_where(each => each[index] is some(:on_ice)) else panic("it comes out")
    distance = meters(glacier.stones[400 + index]?.position else 0)
    expect lines.has(
      "{fall}, was buried in {1500 + buried}, came out in {1501 + hidden}, "
        + "and was left at {distance} m in {1501 + carried}."
    )
  }
}

test "a stone that the ice never took, or took out of the valley, is said to be" {
  bare = report(whole_record(ramp("climate 0 0 9\nclimate 5 0 9\nstone 1 80 Ann"), 15))
  expect bare.contains("Ann fell at 80 m in 1, and lies where it fell.\n")

  cold = report(whole_record(ramp("climate 0 9 -9\nclimate 30 9 -9\nstone 9 2900 Bo"), 15))
  expect cold.contains(", and was carried to the valley's foot.\n")
}

// Returns each year of a line such as "Pine at 3,300 m: under ice 96 to 284, 388 to 500; up to …".
fn years_in(line: Str) -> List<Int> {
  spans = line.cut_text(": under ice ").1 else return []
  var years = List<Int>()
  for span in spans.cut(';').0.split(',') {
    [first, last] = span.words().filter_map(word => word.to_int()) else panic("it has two years")
    expect years.last() != first - 1
    for year in first..=last { years.push(year) }
  }

  years
}

type Percent = Int where 0 <= it <= 100

test "over centuries, a landmark is said to be under ice in just the shown years when it was" (
  lasting: Lasting,
  places: [Percent; 3],
  ends: [Percent; 2],
) {
  set_time_limit(120s)
  valley = scenario_of(lasting.text()).valley
  length = valley.length().to_int() else panic("it's whole")
  distances = places.map(place => length * place / 100).sorted()
  years = ends.map(end => -100 + (valley.last_year() + 100) * end / 100).sorted()
  posts = distances.map(distance => "landmark {distance} Post\n").join("")
  text = report(record_until(lasting.text() + posts, years[1], 5, years[0]))

  // This glacier knows nothing of the landmarks or of the later start.
  var shown = List<(Int, List<F64>)>()
  _ = watch(lasting.text(), now => {
    if years[0] <= now.year <= years[1] { shown.push((now.year, now.ice.all_meters())) }
  })

  for index, line in text.lines().last_items(3) {
    cell = min(distances[index] * 120 / length, 119)
    covered = shown.filter(((_, meters)) => meters[cell] >= 1.0)
    expect years_in(line) == covered.map(each => each.0)
    ending = if covered.map(each => each.1[cell]).max() is some(deepest) {
      "; up to {deepest.round()} m deep."
    } else {
      " m: not under ice in these years."
    }

    expect line.ends_with(ending)
  }
}

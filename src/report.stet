// Tells the glacier's story in plain text.
import ./chronicle { Chronicle }
import ./glacier { Glacier }
import ./ice { Ice, to_meters }
import ./numbers { whole }
import ./stone { Place, distance_of }
import ./story { Story }

fn row(label: Str, value: Str) -> Text { "  {label.pad_end(16)}{value.pad_start(12)}\n" }

fn distance_text(glacier: Glacier, position: Int) -> Text {
  "{whole(distance_of(position, glacier.terrain.cell_width))} m"
}

fn ice_account(glacier: Glacier, opening: Ice?) -> Text {
  (ice, start) = (glacier.ice, opening else Ice.new())
  var rows: List<(Str, Int)> = [
    ("fell as snow", ice.snowed - start.snowed),
    ("melted", ice.melted - start.melted),
    ("left the valley", ice.departed - start.departed),
    ("remains", ice.thickness.sum()),
  ]
  if opening is not none { rows.insert(0, ("at the start", start.thickness.sum())) }

  var text = "Ice, in cubic meters for each meter of the valley's width:\n"
  for (label, amount) in rows {
    volume = to_meters(amount) * glacier.terrain.cell_width
    text.add(row(label, whole(volume)))
  }

  text
}

fn place_text(place: Place) -> Str {
  match place {
    :on_ice => "on the ice"
    :in_ice(_) => "inside the ice"
    :on_ground(_) => "on the ground"
  }
}

fn stone_account(glacier: Glacier) -> Text {
  places = glacier.stones.filter_map(entry => entry?.place)
  var text = "Stones, of {places.size.with_commas()} that have fallen:\n"
  for example in [Place.on_ice, :in_ice(1), :on_ground(:fell)] {
    label = place_text(example)
    text.add(row(label, places.count(place => place_text(place) == label).with_commas()))
  }

  text
}

fn ridge_list(chronicle: Chronicle) -> Text {
  if chronicle.ridges.is_empty() {
    return "There is no ridge of {chronicle.min_stones.with_commas()} or more stones.\n"
  }

  var text = "Ridges, where the front paused:\n"
  first_shown = chronicle.frames[0].year
  for ridge in chronicle.ridges {
    distance = distance_text(chronicle.glacier, ridge.middle)
    text.add(
      "  {ridge.first_year} to {ridge.last_year}: {ridge.stones.with_commas()} stones at {distance}"
    )

    earlier = ridge.stones_before(first_shown, chronicle.glacier.stones)
    if 0 < earlier < ridge.stones {
      text.add(", {earlier.with_commas()} of them before {first_shown}")
    }

    text.add("\n")
  }

  text
}

fn story_text(glacier: Glacier, story: Story) -> Text {
  fall = glacier.falls[story.index]
  stone = glacier.stones[story.index] else return "{story.name} won't fall until {fall.year}."
  var text = "{story.name} fell at {whole(fall.distance)} m in {fall.year}"
  if story.buried is some(year) { text.add(", was buried in {year}") }
  if story.uncovered is some(year) { text.add(", came out in {year}") }

  distance = distance_text(glacier, stone.position)
  ending = match stone.place {
    :on_ground(:deposited(year)) => "was left at {distance} in {year}"
    :on_ground(:reached_foot) => "was carried to the valley's foot"
    :on_ground(:fell) => "lies where it fell"
    :on_ice | :in_ice(_) => "is now {place_text(stone.place)} at {distance}"
  }

  "{text}, and {ending}."
}

fn cover_text(chronicle: Chronicle, landmark: Size) -> Text {
  spans = chronicle.years_under_ice(landmark)
  if spans.is_empty() { return "not under ice in these years" }

  years = spans.map(span => "{span.first} to {span.last}").join(", ")
  deepest = chronicle.depths.map(year => year[landmark]).max() else panic("a span has years")
  "under ice {years}; up to {whole(to_meters(deepest))} m deep"
}

fn landmark_list(chronicle: Chronicle) -> Text {
  var text = "Landmarks:\n"
  for index, landmark in chronicle.landmarks {
    text.add("  {landmark.name} at {whole(landmark.distance)} m: {cover_text(chronicle, index)}.\n")
  }

  text
}

pub fn report(chronicle: Chronicle) -> Text {
  glacier = chronicle.glacier
  front = if glacier.front() > 0.0 {
    "The front is {whole(glacier.front())} m from the valley's head."
  } else {
    "There is no ice."
  }

  heading = "{glacier.valley.title}, {chronicle.frames[0].year} to {glacier.year}\n{front}\n"
  var stories = "Marked stones:\n"
  for story in chronicle.stories { stories.add("  {story_text(glacier, story)}\n") }

  ice = ice_account(glacier, chronicle.opening)
  var parts: List<Text> = [heading, ice, stone_account(glacier), ridge_list(chronicle), stories]
  if not chronicle.landmarks.is_empty() { parts.push(landmark_list(chronicle)) }

  parts.join("\n")
}

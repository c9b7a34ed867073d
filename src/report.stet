// Tells the glacier's story in plain text.
import ./glacier { Glacier }
import ./ice { to_meters }

pub fn whole(number: F64) -> Text { number.to_fixed(0).with_commas() }

fn ice_account(glacier: Glacier) -> Text {
  ice = glacier.ice
  var text = "Ice, in cubic meters for each meter of the valley's width:\n"
  for (label, amount) in [
    ("fell as snow", ice.snowed),
    ("melted", ice.melted),
    ("left the valley", ice.departed),
    ("remains", ice.thickness.sum()),
  ] {
    volume = to_meters(amount) * glacier.terrain.cell_width
    text.add("  {label.pad_end(16)}{whole(volume).pad_start(12)}\n")
  }

  text
}

pub fn report(glacier: Glacier) -> Text {
  front = if glacier.front() > 0.0 {
    "The front is {whole(glacier.front())} m from the valley's head."
  } else {
    "There is no ice."
  }

  heading = "{glacier.valley.title}, {glacier.valley.first_year()} to {glacier.year}\n{front}\n"
  [heading, ice_account(glacier)].join("\n")
}

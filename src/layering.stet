// Which years' layers are followed through the ice, and which of them are lines or begin bands.
import ./numbers { round_step }
import ./valley { Year }

// If more years than this are shown, there's a layer only every few years.
const max_layers = 500

const layers_per_band = 10

// Deeper layers than this are squeezed too thin to tell apart, and only their bands are drawn.
// Their lines would make the file four times the size.
const lined_layers = 60

// Ice that's older than this many bands when the picture opens has those of the whole history. A
// short talk about a cold valley could otherwise have 20,000 bands, and take hours to draw.
const earlier_bands = 100

pub type Layering {
  first_shown: Year,
  pub readonly layer_years: Int,     // from one layer to the next
  pub readonly old_band_years: Int,  // in each band before `old_until`
}

fn layer_years_for(years: Int) -> Int { round_step(F64(years) / F64(max_layers)) }

pub fn Layering.new(first_year: Year, first_shown: Year, last_year: Year) -> Layering {
  Layering {
    first_shown,
    layer_years: layer_years_for(last_year - first_shown),
    old_band_years: layer_years_for(last_year - first_year) * layers_per_band,
  }
}

pub fn Layering.band_years(self) -> Int { @layer_years * layers_per_band }

pub fn Layering.old_until(self) -> Int {
  (@first_shown.floor_div(@band_years()) - earlier_bands) * @band_years()
}

pub fn Layering.begins_band(self, year: Int) -> Bool {
  years = if year < @old_until() { @old_band_years } else { @band_years() }
  year % years == 0
}

// Returns the year in which the line of a year's layer gets too deep to draw.
pub fn Layering.end_of_line(self, year: Int) -> Int { year + lined_layers * @layer_years }

pub fn Layering.has_line(self, year: Int) -> Bool {
  year % @layer_years == 0 and @end_of_line(year) >= @first_shown
}

pub fn Layering.has_layer(self, year: Int) -> Bool { @has_line(year) or @begins_band(year) }

test "a late start has the lines and bands of a short history, and wider bands long before" {
  late = Layering(0, 19_905, 20_000)
  expect late.has_line(19_845) and not late.has_layer(19_844) and late.has_layer(19_840)
  expect late.begins_band(18_900) and not late.has_layer(18_890) and late.begins_band(18_500)
}

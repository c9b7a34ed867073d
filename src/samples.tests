// Valleys that the tests of several modules share, and ways to run them. Every sample is the text
// of a valley file, so a test can add lines to it or give it to the command. A generated one has
// that as its `text()`.
import ./chronicle { Chronicle }
import ./glacier { Glacier }
import ./ice { Ice }
import ./margins { Margins }
import ./ridges { MinStones, Ridge }
import ./valley { Year }
import ./valley_file { Scenario }

pub const larch: Str = embed "../examples/larch.valley"
pub const bear: Str = embed "../examples/bear.valley"

// Pearl ends up in the same ridge as Ruby.
pub const larch_with_pearl: Text = "{larch}stone 1550 600 Pearl"

// An even slope, 3 km long, under the given climate lines.
pub fn ramp(lines: Str) -> Text { "ground 0 1600\nground 3000 1000\n{lines}" }

// The same for a slope of 5 km.
pub fn long_ramp(lines: Str) -> Text { "ground 0 3000\nground 5000 2000\n{lines}" }

// A bare valley in the years that are the widest to write, with a title and one marked stone.
pub fn with_writing(title: Str, name: Str, distance: Int) -> Text {
  history = "climate -100000 0 5\nclimate -99999 0 5\nrockfall 0 0 0"
  ramp("title {title}\n{history}\nstone -100000 {distance} {name}")
}

// Its columns are 250 m wide. The front settles by 1400, and melts back steadily from 1600 on.
pub const big_valley = """
  ground 0 3500
  ground 30000 900
  climate 0 2 12
  climate 1500 2 12
  climate 2000 2 15
  """

// Returns a valley's lines of one kind, such as its ground.
pub fn lines_of(valley: Str, keyword: Str) -> Text {
  valley.lines().filter(line => line.starts_with(keyword)).map(line => "{line}\n").join("")
}

// Its frames are 50 years apart, and a stone can cross the icefall between two of them.
pub const long_history: Text = """
  {lines_of(bear, "ground")}
  climate 0 2.5 7
  climate 1850 2.5 7
  climate 2025 2.5 8
  stone 1801 640 Ruby
  """

// Its frames are 200 years apart, and each marked stone makes its whole journey between two.
pub const ages: Text = """
  {lines_of(bear, "ground")}
  climate -10000 2.5 7
  climate 2000 2.5 8
  stone 1610 600 Ruby
  stone 1850 600 Jade
  """

// One of its ridges is on the lip of a basin.
pub const basin = """
  ground 0 2600
  ground 1750 2338
  ground 2000 2100
  ground 2250 2262
  ground 4000 2000
  climate 1000 3 5.0
  climate 1400 3 5.0
  climate 1410 3 5.1
  climate 1700 3 5.1
  climate 1710 3 5.2
  climate 2000 3 5.2
  """

// The front pauses, melts far back, and comes most of the way again.
pub const returning: Text = long_ramp("""
  climate 0 3 6.3
  climate 250 3 6.3
  climate 260 3 7.2
  climate 340 3 7.2
  climate 350 3 6.5
  climate 500 3 6.5
  stone 100 400 X

  """)

// The front pauses at 4,000 m, melts far back, and returns to pause there again.
pub const pausing_twice: Text = long_ramp("""
  climate 0 3 6.33
  climate 250 3 6.33
  climate 260 3 7.09
  climate 300 3 7.09
  climate 310 3 6.47
  climate 460 3 6.47
  climate 470 3 6.32
  climate 620 3 6.32
  climate 630 3 7.27
  climate 670 3 7.27

  """)

type Rise = Int where -6 <= it <= 2
type Snowfall = Int where 0 <= it <= 12
type Warmth = Int where -5 <= it <= 20
type Length = tiny | short | long

// A generated valley with cliffs, flats and hollows, and twelve years of wild weather.
pub data Rough { length: Length, rises: [Rise; 5], climates: [(Snowfall, Warmth); 3] }

pub fn Rough.text(self) -> Text {
  spacing = match @length {
    :tiny => 100
    :short => 700
    :long => 20_000
  }

  var text = "ground 0 3000\n", height = 3000
  for index, rise in @rises {
    height += rise * 60
    text.add("ground {(index + 1) * spacing} {height}\n")
  }

  text.add("ground {6 * spacing} {min(height, 3000)}\n")
  for index, (snowfall, warmth) in @climates {
    text.add("climate {index * 6} {snowfall} {warmth}\n")
  }

  text
}

pub type Tenths = Int where 0 <= it <= 10

// A spell of steady climate: how long it lasts, and how high its snow line is.
pub data Spell { length: Tenths, warmth: Tenths }

// A generated valley that falls all the way, with centuries of spells in which a glacier can grow,
// pause, retreat and advance again.
pub data Lasting {
  length: Tenths,
  drops: [Tenths; 4],
  snowfall: Tenths,
  spells: [Spell; 4],
  rockfall: (Tenths, Tenths),
}

pub fn Lasting.text(self) -> Text {
  spacing = 400 + 80 * @length
  var text = "ground 0 3000\n", relief = 0
  for index, drop in @drops {
    relief += 60 + 25 * drop
    text.add("ground {(index + 1) * spacing} {3000 - relief}\n")
  }

  snowfall = F64(12 - @snowfall)
  var year = -100
  for spell in @spells {
    snow_line = F64(relief) * (0.7 + 0.04 * F64(spell.warmth))
    warmth = snowfall / 1.6 + 0.0065 * snow_line
    text.add("climate {year} {snowfall} {warmth}\n")
    year += 100 - 8 * spell.length
    text.add("climate {year - 5} {snowfall} {warmth}\n")
  }

  from = spacing * @rockfall.0 / 5
  text + "rockfall {from} {from + spacing * @rockfall.1 / 5} 300\n"
}

// A generated valley with humps, basins and cliffs, whose ice is quick enough to cross some of them
// between frames. Its glacier grows, and then has two more spells, and its history ends in 505.
pub data Bumpy { length: Tenths, rises: [Rise; 7], warmths: [Tenths; 3], rockfall: Tenths }

pub fn Bumpy.meters(self) -> Int { 8 * (100 + 20 * @length) }

pub fn Bumpy.text(self) -> Text {
  var text = "ground 0 3000\n", height = 3000
  for index, rise in @rises {
    // The valley falls on the whole, and most of its slopes do.
    height -= 40 + 25 * if rise % 2 == 0 { rise.abs() } else { -rise.abs() }
    text.add("ground {(index + 1) * @meters() / 8} {height}\n")
  }

  foot = min(height - 30, 2900)
  text.add("ground {@meters()} {foot}\n")
  for index, warmth in @warmths {
    snow_line = F64(3000 - foot) * (0.5 + 0.05 * F64(warmth))
    for year in [170 * index, 170 * index + 165] {
      text.add("climate {year} 12 {7.5 + 0.0065 * snow_line}\n")
    }
  }

  text + "rockfall 0 {@meters() * @rockfall / 10} 60\n"
}

// A printable ASCII character, and how many of it make a name.
pub type Glyph = Int where 33 <= it <= 126
pub type Repeats = Int where 1 <= it <= 30

pub type Twentieths = Int where 0 <= it <= 20

// Landmarks that are spread over a stretch of a valley, or share one place.
pub data Posts { ends: [Twentieths; 2], names: [(Glyph, Repeats); 12] }

pub fn Posts.lines(self, length: F64) -> Text {
  var text = ""
  for index, (glyph, repeats) in @names {
    share = F64(@ends[0] * index + @ends[1] * (11 - index)) / 220.0
    text.add("landmark {length * share} {[u8(glyph)].utf8_lossy().repeat(repeats)}\n")
  }

  text
}

pub fn scenario_of(valley: Str) -> Scenario {
  valley_file.parse(valley) catch e { panic("a sample valley is valid") }
}

pub fn record_until(
  valley: Str,
  last_year: Year,
  min_stones: MinStones,
  from: Year? = none,
) -> Chronicle {
  chronicle.record(scenario_of(valley), last_year, min_stones, from)
}

// Records a valley's history to its end.
pub fn whole_record(valley: Str, min_stones: MinStones, from: Year? = none) -> Chronicle {
  scenario = scenario_of(valley)
  chronicle.record(scenario, scenario.valley.last_year(), min_stones, from)
}

// Calls `check` after each year of the history, and returns the glacier at its end.
pub fn watch(valley: Str, check: fn(Glacier)) -> Glacier {
  watch_scenario(scenario_of(valley), check)
}

pub fn watch_scenario(scenario: Scenario, check: fn(Glacier)) -> Glacier {
  var glacier = Glacier(scenario)
  while glacier.year < scenario.valley.last_year() {
    glacier.pass_year((_, _, _) => {})
    check(glacier)
  }

  glacier
}

pub fn at_end(valley: Str) -> Glacier {
  watch(valley, _ => {})
}

// A plain model of a growing ridge's count. The glacier is as its history ends.
pub fn left_before(year: Int, ridge: Ridge, glacier: Glacier) -> Int {
  dates = glacier.stones.filter_map(entry => {
    stone = try entry
    :on_ground(:deposited(date)) = stone.place else return none
    if ridge.from <= stone.position <= ridge.to { date } else { none }
  })

  dates.count(date => ridge.first_year <= date < min(year, ridge.last_year + 1))
}

// Ice that has an edge in every cell from the year 0 to 2000, so that no heap is divided.
pub fn ever_near() -> Margins {
  var ice = Ice.new(), margins = Margins(0)
  for cell in 0..60 { ice.weather(2 * cell, 1, 0) }
  for _ in 0..=2000 { margins.note(ice) }
  margins
}

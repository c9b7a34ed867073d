// Runs the history, and keeps what the report and the picture need from along the way.
import ./glacier { Glacier }
import ./ridges { MinStones, Ridge, is_true_to }
import ./stone { Stone }
import ./valley { Year }
import ./valley_file { Scenario }

// When a marked stone was first buried, and when it first came back to the surface.
pub data Story { index: Int, name: Text, buried: Year? = none, uncovered: Year? = none }

fn Story.observe(edit self, stone: Stone, year: Year) {
  if stone.place is :in_ice(_) and @buried is none { @buried = year }
  if stone.place is :on_ice and @buried is not none and @uncovered is none { @uncovered = year }
}

pub type Chronicle {
  pub readonly glacier: Glacier,  // as it is at the end
  pub readonly stories: List<Story>,
  pub readonly ridges: List<Ridge>,
  pub readonly min_stones: MinStones,
}
  claim every ridge in @ridges {
    is_true_to(ridge, @glacier.stones) and ridge.stones >= @min_stones
  }

pub fn record(scenario: Scenario, last_year: Year, min_stones: MinStones) -> Chronicle {
  require scenario.valley.first_year() <= last_year <= scenario.valley.last_year()
  claim result.min_stones == min_stones

  var glacier = Glacier(scenario), stories = List<Story>()
  for index, fall in scenario.falls {
    if fall.name is some(name) { stories.push(Story { index, name }) }
  }

  while glacier.year < last_year {
    year = glacier.year
    glacier.pass_year((_, _) => {})
    for edit story in stories {
      if glacier.stones[story.index] is some(stone) { story.observe(stone, year) }
    }
  }

  found = ridges.find(glacier.stones, min_stones)
  Chronicle { glacier, stories, ridges: found, min_stones }
}

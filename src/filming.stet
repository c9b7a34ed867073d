// Takes a glacier through its years, follows its layers and its marked stones, and keeps the frames
// that are due.
import ./frames {
  Frame, Schedule, are_in_order, frame_of, has_deposits_of, has_every_stone, keeps_deposits,
}
import ./glacier { Glacier }
import ./layering { Layering }
import ./layers { Layers, are_stacked }
import ./story { Story, stories_for }
import ./valley_file { Scenario }

pub type Filming {
  pub readonly glacier: Glacier,
  pub readonly schedule: Schedule,
  pub readonly layering: Layering,
  pub readonly stories: List<Story>,
  pub readonly frames: List<Frame>,
  layers: Layers,
}
  // The layers are in order, now and in every frame.
  claim are_stacked(@layers.oldest_first, @glacier.ice.all_meters())
  claim every frame in @frames { are_stacked(frame.layers, frame.thickness) }

  // Every frame has its stones, and those that it shows deposited haven't moved since.
  claim every frame in @frames { has_every_stone(frame, @glacier.falls) }
  claim every frame in @frames { has_deposits_of(frame, @glacier.stones) }

  // The frames run in order from the first year shown, and the last year shown has one too.
  claim are_in_order(@frames) and every frame in @frames { frame.year <= @glacier.year }
  claim if @glacier.year < @schedule.first_year {
    @frames.size == 0
  } else {
    @frames.size > 0 and @frames[0].year == @schedule.first_year
  }
  claim if @glacier.year == @schedule.last_year >= @schedule.first_year {
    @frames.last() is some(last) and last.year == @glacier.year and last.stones == @glacier.stones
  }

pub fn Filming.new(scenario: Scenario, schedule: Schedule) -> Filming {
  require scenario.valley.first_year() <= schedule.first_year

  (glacier, layers) = (Glacier(scenario), Layers())
  var frames = List<Frame>()
  if schedule.has_frame(glacier.year) { frames.push(frame_of(glacier, layers, 0.0)) }

  layering = Layering(glacier.year, schedule.first_year, schedule.last_year)
  Filming { glacier, schedule, layering, stories: stories_for(scenario.falls), frames, layers }
}

// Takes the glacier through a year, with the layers and the stories following each step. Returns
// the velocity of the fastest ice in the last.
fn follow_year(edit glacier: Glacier, edit layers: Layers, edit stories: List<Story>) -> F64 {
  claim are_stacked(layers.oldest_first, glacier.ice.all_meters())

  (year, cell_width) = (glacier.year, glacier.valley.cell_width())
  var ice_velocity = 0.0

  // A trail begins where a stone has just fallen, and quick ice can take it far within a year.
  for edit story in stories { story.extend_trail(year, glacier.stones, glacier.ice) }
  glacier.pass_year((motion, ice, stones) => {
    for edit story in stories { story.extend_trail(year, stones, ice) }
    layers.follow(motion, ice)
    ice_velocity = motion.top_velocity() * cell_width
  })

  for edit story in stories { story.observe(year, glacier.stones) }

  ice_velocity
}

pub fn Filming.pass_year(edit self) {
  year = @glacier.year
  spec before = @glacier.stones
  if @layering.has_layer(year) { @layers.lay(year, @glacier.ice) }

  ice_velocity = follow_year(edit @glacier, edit @layers, edit @stories)
  proof keeps_deposits(@frames, before, @glacier.stones, year)
  if @schedule.has_frame(@glacier.year) { @frames.push(frame_of(@glacier, @layers, ice_velocity)) }
}

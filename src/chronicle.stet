// Runs the history, and keeps what the report and the picture need from along the way.
import ./filming { Filming }
import ./frames { Frame, Schedule, are_in_order, has_deposits_of, has_every_stone }
import ./glacier { Glacier }
import ./ice { Ice }
import ./landmarks { Landmark, Span, has_year, spans_under_ice }
import ./layering { Layering }
import ./layers { are_stacked }
import ./logbook { Logbook, has_depths_of }
import ./margins { Margins }
import ./notes { Note }
import ./ridges {
  MinStones, Ridge, are_apart, came_before, is_compact, is_one_visit, is_true_to, lies_in,
}
import ./story { Story }
import ./valley { Year }
import ./valley_file { Scenario }

pub type Chronicle {
  pub readonly glacier: Glacier,     // as it is at the end
  pub readonly frames: List<Frame>,  // from the first year shown to the last
  pub readonly opening: Ice?,        // in the first year shown, if that year was chosen
  pub readonly fronts: List<F64>,    // how far the ice reached, as each year of the history began
  pub readonly margins: Margins,
  pub readonly layering: Layering,
  pub readonly stories: List<Story>,
  pub readonly notes: List<Note>,
  pub readonly landmarks: List<Landmark>,
  pub readonly depths: List<List<Int>>,  // of the ice at each landmark, as each year shown began
  pub readonly ridges: List<Ridge>,
  pub readonly min_stones: MinStones,
}
  claim every ridge in @ridges {
    is_true_to(ridge, @glacier.stones) and ridge.stones >= @min_stones
  }
  claim every ridge in @ridges {
    is_compact(ridge) and is_one_visit(ridge, @glacier.stones, @margins)
  }
  claim are_apart(@ridges)
  claim @frames.size > 0 and @depths.size == @glacier.year - @frames[0].year + 1
  claim are_in_order(@frames)
  claim every year in @depths { year.size == @landmarks.size }
  claim every frame in @frames { has_every_stone(frame, @glacier.falls) }
  claim every frame in @frames { has_deposits_of(frame, @glacier.stones) }
  claim every frame in @frames { are_stacked(frame.layers, frame.thickness) }
  claim @frames.last() is some(last)
    and last.year == @glacier.year
    and last.stones == @glacier.stones

// Returns the count on a ridge's label in each frame. It has no label until enough of its stones
// have come to make a ridge.
pub fn Chronicle.label_counts(self, ridge: Ridge) -> List<Int?> {
  require @ridges.has(ridge)
  claim result.size == @frames.size and result[result.size - 1] == ridge.stones
  claim every index in 0..@frames.size {
    left = @glacier.stones.count(entry => came_before(entry, ridge, @frames[index].year))
    if left >= @min_stones { result[index] == left } else { result[index] is none }
  }

  // The count is the whole ridge's just when its last stone has come.
  claim every index in 0..@frames.size {
    (result[index] == ridge.stones) == (@frames[index].year > ridge.last_year)
  }

  // A label never comes down, and its count never falls.
  claim every later in 0..@frames.size {
    every earlier in 0..later {
      if result[earlier] is some(count) { result[later] is some(next) and next >= count }
    }
  }

  // It never counts more stones than are lying there, or too few to be a ridge.
  claim every index in 0..@frames.size {
    if result[index] is some(count) {
      @frames[index].stones.count(entry => lies_in(entry, ridge)) >= count >= @min_stones
    }
  }

  @frames.map(frame => {
    count = ridge.stones_before(frame.year, @glacier.stones)
    if count >= @min_stones { count } else { none }
  })
}

// Returns the years shown that began with at least a meter of ice on one of the landmarks.
pub fn Chronicle.years_under_ice(self, landmark: Size) -> List<Span> {
  require landmark < @landmarks.size
  claim every index in 0..@depths.size {
    has_year(result, @frames[0].year + index) == (@depths[index][landmark] >= 1_000_000)
  }

  claim every span in result { @frames[0].year <= span.first <= span.last <= @glacier.year }

  spans_under_ice(@depths.map(year => year[landmark]), @frames[0].year)
}

// The years before `from` happen all the same, but have no frames.
pub fn record(
  scenario: Scenario,
  last_year: Year,
  min_stones: MinStones,
  from: Year? = none,
) -> Chronicle {
  require scenario.valley.first_year() <= last_year <= scenario.valley.last_year()
  require scenario.valley.first_year() <= (from else last_year) <= last_year
  claim result.min_stones == min_stones and result.glacier.year == last_year
  claim identical(result.glacier.falls, scenario.falls)
  claim identical(result.landmarks, scenario.landmarks)
  claim result.frames[0].year == (from else scenario.valley.first_year())

  // Whatever is shown, the glacier goes through every year of its own valley's history.
  claim identical(result.glacier.valley, scenario.valley)
  claim Glacier.pass_year.calls.size == last_year - scenario.valley.first_year()

  // The depths are the glacier's, as it began and after each year.
  claim every Glacier.new(_) returned glacier {
    has_depths_of(result.depths, result.frames[0].year, scenario.landmarks, glacier)
  }

  claim every Glacier.pass_year(glacier, _) returned _ {
    has_depths_of(result.depths, result.frames[0].year, scenario.landmarks, glacier)
  }

  first_shown = from else scenario.valley.first_year()
  var filming = Filming(scenario, Schedule(first_shown, last_year, scenario.notes))
  var logbook = Logbook(filming.glacier, first_shown, scenario.landmarks)
  while filming.glacier.year < last_year {
    // It's the scenario's glacier, and it has been through each year so far.
    invariant identical(filming.glacier.falls, scenario.falls)
    invariant identical(filming.glacier.valley, scenario.valley)
      and filming.glacier.year <= last_year
    invariant Glacier.pass_year.calls.size == filming.glacier.year - scenario.valley.first_year()

    // The logbook has the depths of each year shown so far.
    invariant logbook.depths.size == max(filming.glacier.year - first_shown + 1, 0)
    invariant every Glacier.new(_) returned earlier {
      has_depths_of(logbook.depths, first_shown, scenario.landmarks, earlier)
    }

    invariant every Glacier.pass_year(earlier, _) returned _ {
      has_depths_of(logbook.depths, first_shown, scenario.landmarks, earlier)
    }

    filming.pass_year()
    logbook.note(filming.glacier)
  }

  found = ridges.find_at_pauses(filming.glacier.stones, logbook.margins, min_stones)
  Chronicle {
    glacier: filming.glacier,
    frames: filming.frames,
    opening: if from is none { none } else { logbook.opening },
    fronts: logbook.fronts,
    margins: logbook.margins,
    layering: filming.layering,
    stories: filming.stories,
    notes: scenario.notes,
    landmarks: scenario.landmarks,
    depths: logbook.depths,
    ridges: found,
    min_stones,
  }
}

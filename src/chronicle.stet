// Runs the history, and keeps what the report and the picture need from along the way.
import ./glacier { Glacier, may_follow }
import ./ice { Ice }
import ./landmarks { Landmark, Span, has_year, spans_under_ice }
import ./layering { Layering }
import ./layers { Layer, Layers, are_stacked }
import ./margins { Margins }
import ./notes { Note }
import ./numbers { round_step }
import ./ridges {
  MinStones, Ridge, are_apart, came_before, is_compact, is_one_visit, is_true_to, lies_in,
}
import ./rockfall { Fall }
import ./stone { Stone, per_cell }
import ./story { Story, stories_for }
import ./valley { Year, cell_count }
import ./valley_file { Scenario }

// The valley as a year begins. Thicknesses and heights are in meters.
pub data Frame {
  year: Year,
  thickness: List<F64>,
  layers: List<Layer>,
  stones: List<Stone?>,
  snow_line: F64? = none,
  ice_velocity: F64 = 0.0,  // of the fastest ice, in meters a year toward the foot
}

// Many years shown have a frame only every few years, and the picture glides between them.
const max_frame_gaps = 100

fn frame_of(glacier: Glacier, layers: Layers, ice_velocity: F64) -> Frame {
  claim has_every_stone(result, glacier.falls)
  claim if are_stacked(layers.oldest_first, glacier.ice.all_meters()) {
    are_stacked(result.layers, result.thickness)
  }

  Frame {
    year: glacier.year,
    thickness: glacier.ice.all_meters(),
    layers: layers.oldest_first,
    stones: glacier.stones,
    snow_line: glacier.weather().snow_line(),
    ice_velocity,
  }
}

pub type Chronicle {
  pub readonly glacier: Glacier,     // as it is at the end
  pub readonly frames: List<Frame>,  // from the first year shown to the last
  pub readonly opening: Ice?,        // in the first year shown, if that year was chosen
  pub readonly fronts: List<F64>,    // how far the ice reached, as each year of the history began
  pub readonly margins: Margins,
  pub readonly layering: Layering,
  pub readonly stories: List<Story>,
  pub readonly notes: List<Note>,
  pub readonly landmarks: List<Landmark>,
  pub readonly depths: List<List<Int>>,  // of the ice at each landmark, as each year shown began
  pub readonly ridges: List<Ridge>,
  pub readonly min_stones: MinStones,
}
  claim every ridge in @ridges {
    is_true_to(ridge, @glacier.stones) and ridge.stones >= @min_stones
  }
  claim every ridge in @ridges {
    is_compact(ridge) and is_one_visit(ridge, @glacier.stones, @margins)
  }
  claim are_apart(@ridges)
  claim @frames.size > 0 and @depths.size == @glacier.year - @frames[0].year + 1
  claim are_in_order(@frames)
  claim every year in @depths { year.size == @landmarks.size }
  claim every frame in @frames { has_every_stone(frame, @glacier.falls) }
  claim every frame in @frames { has_deposits_of(frame, @glacier.stones) }
  claim every frame in @frames { are_stacked(frame.layers, frame.thickness) }
  claim @frames.last() is some(last)
    and last.year == @glacier.year
    and last.stones == @glacier.stones

spec fn are_in_order(frames: [Frame]) -> Bool {
  every later in 0..frames.size {
    every earlier in 0..later { frames[earlier].year <= frames[later].year }
  }
}

// The frame has just the stones that have fallen by its year, and none is hanging where it shows
// less than a meter of ice.
spec fn has_every_stone(frame: Frame, falls: [Fall]) -> Bool {
  frame.stones.size == falls.size
    and frame.thickness.size == cell_count
    and every index in 0..falls.size {
      if frame.stones[index] is some(stone) {
        falls[index].year <= frame.year
          and (stone.place is :on_ground(_) or frame.thickness[stone.position / per_cell] >= 1.0)
      } else {
        falls[index].year > frame.year
      }
    }
}

// Each of these stones that was deposited before the frame's year is already lying there in it.
spec fn has_deposits_of(frame: Frame, stones: [Stone?]) -> Bool {
  frame.stones.size == stones.size and every index in 0..stones.size {
    if stones[index] is some(stone)
        and stone.place is :on_ground(:deposited(date))
        and date < frame.year {
      frame.stones[index] == stones[index]
    }
  }
}

// A year's deposits are dated to it, so they change nothing that an earlier frame has to show.
proof fn keeps_deposits(frames: [Frame], before: [Stone?], after: [Stone?], year: Int) {
  require before.size == after.size
  require every frame in frames { frame.year <= year and has_deposits_of(frame, before) }
  require every index in 0..after.size { may_follow(before[index], after[index], year) }

  require every index in 0..after.size {
    if before[index] is none and after[index] is some(stone) {
      stone.place is :on_ice | :on_ground(:fell)
    }
  }

  claim every frame in frames { has_deposits_of(frame, after) }
}

// Returns the count on a ridge's label in each frame. It has no label until enough of its stones
// have come to make a ridge.
pub fn Chronicle.label_counts(self, ridge: Ridge) -> List<Int?> {
  require @ridges.has(ridge)
  claim result.size == @frames.size and result[result.size - 1] == ridge.stones
  claim every index in 0..@frames.size {
    left = @glacier.stones.count(entry => came_before(entry, ridge, @frames[index].year))
    if left >= @min_stones { result[index] == left } else { result[index] is none }
  }

  // The count is the whole ridge's just when its last stone has come.
  claim every index in 0..@frames.size {
    (result[index] == ridge.stones) == (@frames[index].year > ridge.last_year)
  }

  // A label never comes down, and its count never falls.
  claim every later in 0..@frames.size {
    every earlier in 0..later {
      if result[earlier] is some(count) { result[later] is some(next) and next >= count }
    }
  }

  // It never counts more stones than are lying there, or too few to be a ridge.
  claim every index in 0..@frames.size {
    if result[index] is some(count) {
      @frames[index].stones.count(entry => lies_in(entry, ridge)) >= count >= @min_stones
    }
  }

  @frames.map(frame => {
    count = ridge.stones_before(frame.year, @glacier.stones)
    if count >= @min_stones { count } else { none }
  })
}

// Returns the years shown that began with at least a meter of ice on one of the landmarks.
pub fn Chronicle.years_under_ice(self, landmark: Size) -> List<Span> {
  require landmark < @landmarks.size
  claim every index in 0..@depths.size {
    has_year(result, @frames[0].year + index) == (@depths[index][landmark] >= 1_000_000)
  }

  claim every span in result { @frames[0].year <= span.first <= span.last <= @glacier.year }

  spans_under_ice(@depths.map(year => year[landmark]), @frames[0].year)
}

fn depths_at(landmarks: [Landmark], ice: Ice) -> List<Int> {
  claim are_depths_of(result, landmarks, ice.thickness)

  landmarks.map(landmark => ice.thickness[landmark.cell])
}

spec fn are_depths_of(depths: [Int], landmarks: [Landmark], thickness: [Int]) -> Bool {
  depths.size == landmarks.size
    and every index in 0..landmarks.size { thickness.get(landmarks[index].cell) == depths[index] }
}

// If the glacier's year is shown, its depths at the landmarks were kept.
spec fn has_depths_of(
  depths: [List<Int>],
  first_shown: Int,
  landmarks: [Landmark],
  glacier: Glacier,
) -> Bool {
  glacier.year < first_shown
    or (glacier.year - first_shown < depths.size
      and are_depths_of(depths[glacier.year - first_shown], landmarks, glacier.ice.thickness))
}

// The years before `from` happen all the same, but have no frames.
pub fn record(
  scenario: Scenario,
  last_year: Year,
  min_stones: MinStones,
  from: Year? = none,
) -> Chronicle {
  require scenario.valley.first_year() <= last_year <= scenario.valley.last_year()
  require scenario.valley.first_year() <= (from else last_year) <= last_year
  claim result.min_stones == min_stones and result.glacier.year == last_year
  claim identical(result.glacier.falls, scenario.falls)
  claim identical(result.landmarks, scenario.landmarks)
  claim result.frames[0].year == (from else scenario.valley.first_year())

  // Whatever is shown, the glacier goes through every year of its own valley's history.
  claim identical(result.glacier.valley, scenario.valley)
  claim Glacier.pass_year.calls.size == last_year - scenario.valley.first_year()

  // The depths are the glacier's, as it began and after each year.
  claim every Glacier.new(_) returned glacier {
    has_depths_of(result.depths, result.frames[0].year, scenario.landmarks, glacier)
  }

  claim every Glacier.pass_year(glacier, _) returned _ {
    has_depths_of(result.depths, result.frames[0].year, scenario.landmarks, glacier)
  }

  var glacier = Glacier(scenario), layers = Layers(), stories = stories_for(scenario.falls)
  first_shown = from else glacier.year
  frame_years = round_step(F64(last_year - first_shown) / F64(max_frame_gaps))
  layering = Layering(glacier.year, first_shown, last_year)
  var frames = List<Frame>(), opening: Ice? = none, fronts = List<F64>(), ice_velocity = 0.0
  var margins = Margins(glacier.year), depths = List<List<Int>>()
  loop {
    invariant identical(glacier.falls, scenario.falls)
    invariant identical(glacier.valley, scenario.valley) and glacier.year <= last_year
    invariant Glacier.pass_year.calls.size == glacier.year - scenario.valley.first_year()
    invariant are_stacked(layers.oldest_first, glacier.ice.all_meters())
    invariant every frame in frames { are_stacked(frame.layers, frame.thickness) }
    invariant if glacier.year <= first_shown {
      frames.size == 0
    } else {
      frames.size > 0 and frames[0].year == first_shown
    }

    invariant depths.size == max(glacier.year - first_shown, 0)
    invariant every each in depths { each.size == scenario.landmarks.size }
    invariant every Glacier.new(_) returned earlier {
      (earlier.year == glacier.year and earlier.ice.thickness == glacier.ice.thickness)
        or has_depths_of(depths, first_shown, scenario.landmarks, earlier)
    }

    invariant every Glacier.pass_year(earlier, _) returned _ {
      (earlier.year == glacier.year and earlier.ice.thickness == glacier.ice.thickness)
        or has_depths_of(depths, first_shown, scenario.landmarks, earlier)
    }

    invariant every frame in frames { has_every_stone(frame, glacier.falls) }
    invariant every frame in frames { frame.year <= glacier.year }
    invariant are_in_order(frames)
    invariant every frame in frames { has_deposits_of(frame, glacier.stones) }

    year = glacier.year
    fronts.push(glacier.front())
    margins.note(glacier.ice)
    if year == from { opening = glacier.ice }
    if year >= first_shown {
      depths.push(depths_at(scenario.landmarks, glacier.ice))
      has_frame = year == first_shown
        or year == last_year
        or year % frame_years == 0
        or scenario.notes.any(note => note.turns_in(year))
      if has_frame { frames.push(frame_of(glacier, layers, ice_velocity)) }
    }

    prove every frame in frames { has_deposits_of(frame, glacier.stones) }
    if year == last_year { break }

    spec before = glacier.stones
    if layering.has_layer(year) { layers.lay(year, glacier.ice) }

    // A trail begins where a stone has just fallen, and quick ice can take it far within a year.
    for edit story in stories { story.extend_trail(year, glacier.stones, glacier.ice) }
    glacier.pass_year((motion, ice, stones) => {
      for edit story in stories { story.extend_trail(year, stones, ice) }
      layers.follow(motion, ice)
      ice_velocity = motion.top_velocity() * scenario.valley.cell_width()
    })

    prove are_stacked(layers.oldest_first, glacier.ice.all_meters())
    proof keeps_deposits(frames, before, glacier.stones, year)
    for edit story in stories { story.observe(year, glacier.stones) }
  }

  // The loop is left partway through, so its invariant doesn't cover the last frame.
  prove every frame in frames { are_stacked(frame.layers, frame.thickness) }

  found =
    ridges.find(glacier.stones, margins, min_stones).filter(ridge => margins.has_paused_at(ridge))
  Chronicle {
    glacier,
    frames,
    opening,
    fronts,
    margins,
    layering,
    stories,
    notes: scenario.notes,
    landmarks: scenario.landmarks,
    depths,
    ridges: found,
    min_stones,
  }
}

// The frames that the time-lapse is drawn from, and which years have one.
import ./glacier { Glacier, may_follow }
import ./layers { Layer, Layers, are_stacked }
import ./notes { Note }
import ./numbers { round_step }
import ./rockfall { Fall }
import ./stone { Stone, per_cell }
import ./valley { Year, cell_count }

// The valley as a year begins. Thicknesses and heights are in meters.
pub data Frame {
  year: Year,
  thickness: List<F64>,
  layers: List<Layer>,
  stones: List<Stone?>,
  snow_line: F64? = none,
  ice_velocity: F64 = 0.0,  // of the fastest ice, in meters a year toward the foot
}

pub fn frame_of(glacier: Glacier, layers: Layers, ice_velocity: F64) -> Frame {
  claim has_every_stone(result, glacier.falls)
  claim if are_stacked(layers.oldest_first, glacier.ice.all_meters()) {
    are_stacked(result.layers, result.thickness)
  }

  Frame {
    year: glacier.year,
    thickness: glacier.ice.all_meters(),
    layers: layers.oldest_first,
    stones: glacier.stones,
    snow_line: glacier.weather().snow_line(),
    ice_velocity,
  }
}

pub spec fn are_in_order(frames: [Frame]) -> Bool {
  every later in 0..frames.size {
    every earlier in 0..later { frames[earlier].year <= frames[later].year }
  }
}

// The frame has just the stones that have fallen by its year, and none is hanging where it shows
// less than a meter of ice.
pub spec fn has_every_stone(frame: Frame, falls: [Fall]) -> Bool {
  frame.stones.size == falls.size
    and frame.thickness.size == cell_count
    and every index in 0..falls.size {
      if frame.stones[index] is some(stone) {
        falls[index].year <= frame.year
          and (stone.place is :on_ground(_) or frame.thickness[stone.position / per_cell] >= 1.0)
      } else {
        falls[index].year > frame.year
      }
    }
}

// Each of these stones that was deposited before the frame's year is already lying there in it.
pub spec fn has_deposits_of(frame: Frame, stones: [Stone?]) -> Bool {
  frame.stones.size == stones.size and every index in 0..stones.size {
    if stones[index] is some(stone)
        and stone.place is :on_ground(:deposited(date))
        and date < frame.year {
      frame.stones[index] == stones[index]
    }
  }
}

// A year's deposits are dated to it, so they change nothing that an earlier frame has to show.
pub proof fn keeps_deposits(frames: [Frame], before: [Stone?], after: [Stone?], year: Int) {
  require before.size == after.size
  require every frame in frames { frame.year <= year and has_deposits_of(frame, before) }
  require every index in 0..after.size { may_follow(before[index], after[index], year) }

  require every index in 0..after.size {
    if before[index] is none and after[index] is some(stone) {
      stone.place is :on_ice | :on_ground(:fell)
    }
  }

  claim every frame in frames { has_deposits_of(frame, after) }
}

// Many years shown have a frame only every few years, and the picture glides between them.
const max_frame_gaps = 100

// The years that are shown, from the first to the last.
pub data Schedule { first_year: Year, last_year: Year, frame_years: Int, notes: List<Note> }

pub fn Schedule.new(first_year: Year, last_year: Year, notes: [Note]) -> Schedule {
  frame_years = round_step(F64(last_year - first_year) / F64(max_frame_gaps))
  Schedule { first_year, last_year, frame_years, notes }
}

pub fn Schedule.has_frame(self, year: Year) -> Bool {
  if year < @first_year { return false }

  year == @first_year
    or year == @last_year
    or year % @frame_years == 0
    or @notes.any(note => note.turns_in(year))
}

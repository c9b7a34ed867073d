// What's measured of the ice as each year begins, whether or not the year has a frame.
import ./glacier { Glacier }
import ./ice { Ice }
import ./landmarks { Landmark }
import ./margins { Margins }
import ./valley { Year }

pub type Logbook {
  pub readonly first_shown: Year,
  pub readonly landmarks: List<Landmark>,
  pub readonly margins: Margins,
  pub readonly fronts: List<F64> = [],        // in each year of the history
  pub readonly depths: List<List<Int>> = [],  // at each landmark, in each year shown
  pub readonly opening: Ice? = none,          // in the first year shown
}
  claim every year in @depths { year.size == @landmarks.size }

// The glacier is as its history begins, which is the first entry.
pub fn Logbook.new(glacier: Glacier, first_shown: Year, landmarks: [Landmark]) -> Logbook {
  var logbook = Logbook { first_shown, landmarks, margins: Margins(glacier.year) }
  logbook.note(glacier)
  logbook
}

// Adds the next year.
pub fn Logbook.note(edit self, glacier: Glacier) {
  @fronts.push(glacier.front())
  @margins.note(glacier.ice)
  if glacier.year == @first_shown { @opening = glacier.ice }
  if glacier.year >= @first_shown { @depths.push(depths_at(@landmarks, glacier.ice)) }
}

fn depths_at(landmarks: [Landmark], ice: Ice) -> List<Int> {
  claim are_depths_of(result, landmarks, ice.thickness)

  landmarks.map(landmark => ice.thickness[landmark.cell])
}

spec fn are_depths_of(depths: [Int], landmarks: [Landmark], thickness: [Int]) -> Bool {
  depths.size == landmarks.size
    and every index in 0..landmarks.size { thickness.get(landmarks[index].cell) == depths[index] }
}

// If the glacier's year is shown, its depths at the landmarks were kept.
pub spec fn has_depths_of(
  depths: [List<Int>],
  first_shown: Int,
  landmarks: [Landmark],
  glacier: Glacier,
) -> Bool {
  glacier.year < first_shown
    or (glacier.year - first_shown < depths.size
      and are_depths_of(depths[glacier.year - first_shown], landmarks, glacier.ice.thickness))
}

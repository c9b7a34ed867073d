// What happens to each marked stone: when it's buried and uncovered, and the way that it goes.
import ./ice { Ice }
import ./rockfall { Fall }
import ./stone { Stone, per_cell }
import ./valley { Cell, Year, cell_count }

// A place that the ice carried a stone through in a year. `thickness` has the meters of ice in
// three cells from `first_cell` on, which take in the stone's own and those beside it.
pub data Waypoint { year: Year, stone: Stone, first_cell: Cell, thickness: [F64; 3] }

const waypoint_gap = per_cell / 4

// `index` is the stone's among the falls. The years are when it was first buried, and when it first
// came back to the surface.
pub data Story {
  index: Int,
  name: Text,
  buried: Year? = none,
  uncovered: Year? = none,
  trail: List<Waypoint> = [],
}

// Returns a blank story for each marked stone.
pub fn stories_for(falls: [Fall]) -> List<Story> {
  var stories = List<Story>()
  for index, fall in falls {
    if fall.name is some(name) { stories.push(Story { index, name }) }
  }

  stories
}

pub fn Story.extend_trail(edit self, year: Year, stones: [Stone?], ice: Ice) {
  stone = stones[@index] else return
  if stone.place is :on_ground(_) { return }
  if @trail.last() is some(last) and (stone.position - last.stone.position).abs() < waypoint_gap {
    return
  }

  first_cell = (stone.cell() - 1).clamp(0, cell_count - 3)
  thickness = [ice.meters(first_cell), ice.meters(first_cell + 1), ice.meters(first_cell + 2)]
  @trail.push(Waypoint { year, stone, first_cell, thickness })
}

// Takes note of where the stone is as a year ends.
pub fn Story.observe(edit self, year: Year, stones: [Stone?]) {
  stone = stones[@index] else return
  if stone.place is :in_ice(_) and @buried is none { @buried = year }
  if stone.place is :on_ice and @buried is not none and @uncovered is none { @uncovered = year }
}

import ./ice { Ice, per_meter }
import ./stone { Stone, per_cell, valley_end }
import ./story { Story }
import ./valley { cell_count }

test "a waypoint keeps all the ice that its height depends on, anywhere in the valley" {
  var ice = Ice.new()
  for cell in 0..cell_count { ice.weather(cell, (1 + cell * cell) * per_meter, 0) }

  for position in 0..valley_end by per_cell / 2 {
    for nearby in [position, position + per_cell / 2 - 1] {
      var story = Story { index: 0, name: "Ruby" }
      story.extend_trail(0, [Stone { position: nearby, place: :on_ice }], ice)
      expect height_of(story.trail[0], List.filled(cell_count, 0.0))
        == sample(ice.all_meters(), x_of(nearby))
    }
  }
}

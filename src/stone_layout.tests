import ./samples { larch, whole_record }
import ./stone { valley_end }

fn level_view() -> View {
  View { bed: List.filled(cell_count, 0.0), length: 1200.0, low: 0.0, high: 424.0 }
}

test "stones that land in one place pile up, the latest on top" {
  stones: List<Stone?> = List.filled_by(24, index => Stone {
    position: 60_500_000,
    place: :on_ground(:deposited(1900 - index)),
  })

  frame = Frame { year: 0, thickness: List.filled(cell_count, 0.0), layers: [], stones }

  heap = arrange(level_view(), frame, List.filled(24, none), 2.4)
  expect heap.points.filter_map(point => point?.y).is_sorted()
  expect heap.mounds[60].is_near(24.0 * 0.672, 1e-6)
  expect heap.mounds[60] > heap.mounds[61] > heap.mounds[62] > 0.0 and heap.mounds[63] == 0.0
}

test "a great heap spreads out, and stones that reached the foot make none" {
  heaped: List<Stone?> =
    List.filled(400, Stone { position: 60_500_000, place: :on_ground(:deposited(0)) })
  gone: List<Stone?> =
    List.filled(50, Stone { position: valley_end - 1, place: :on_ground(:reached_foot) })
  frame = Frame {
    year: 0,
    thickness: List.filled(cell_count, 0.0),
    layers: [],
    stones: heaped + gone,
  }

  mounds = arrange(level_view(), frame, rests_of(frame.stones, 2.4), 2.4).mounds
  expect mounds.all(height => height < 90.0) and mounds[119] == 0.0
}

test "no stone in the example's picture ever goes back up the valley" {
  var xs = List.filled(403, 0.0)
  record = whole_record(larch, 15)
  rests = rests_of(record.glacier.stones, 2.4)
  for frame in record.frames {
    for index, entry in arrange(level_view(), frame, rests, 2.4).points {
      point = entry else continue
      expect point.x >= xs[index]
      xs[index] = point.x
    }
  }
}

test "a stone is drawn on the ice, inside it or on the ground, as it is" {
  stones: List<Stone?> = [
    Stone { position: 9_000_000, place: :on_ice },
    Stone { position: 9_000_000, place: :in_ice(250_000) },
    Stone { position: 9_000_000, place: :on_ground(:fell) },
    none,
  ]
  frame = Frame { year: 0, thickness: List.filled(cell_count, 100.0), layers: [], stones }

  ground = level_view().y(0.0)
  expect arrange(level_view(), frame, rests_of(stones, 2.0), 2.0).points
      .map(point => point.map(at => ground - at.y))
    == [102.0, 25.0, 2.0, none]
}

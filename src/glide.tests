// A meter is a pixel here, and the bed is at 564 on the page, but for a peak at x = 624.5.
fn gap_with(peak: F64, before: Cover, after: Cover) -> Gap {
  bed = List.filled_by(cell_count, cell => max(peak - 10.0 * F64((cell - 60).abs()), 0.0))
  Gap(View { bed, length: 1200.0, low: 0.0, high: 424.0 }, before, after, 2.0)
}

fn cover(ice: F64, mounds: F64) -> Cover {
  Cover { ice: List.filled(cell_count, ice), mounds: List.filled(cell_count, mounds) }
}

fn stance(x: F64, y: F64, level: F64) -> Stance { Stance { at: Point { x, y }, level } }

// A corner that falls between two steps has a bend on each side.
fn has_one_corner(bends: [Bend], share: F64, at: Point) -> Bool {
  1 <= bends.size <= 2
    and bends.all(bend => bend.share.is_near(share, 0.01) and bend.at.distance_to(at) < 2.0)
}

test "a buried stone keeps its level over a peak, and has no bends where it needs none" {
  (from, to, ice) = (stance(534.5, 544.0, 0.5), stance(714.5, 544.0, 0.5), cover(40.0, 0.0))
  expect gap_with(0.0, ice, ice).ride(from, to) == []

  bends = gap_with(100.0, ice, ice).ride(from, to)
  expect has_one_corner(bends, 0.5, Point { x: 624.5, y: 444.0 })
}

test "a stone rides melting ice down, until its mound comes up to meet it" {
  gap = gap_with(0.0, cover(180.0, 0.0), cover(0.0, 20.0))
  bends = gap.ride(stance(200.0, 382.0, 1.0), stance(200.0, 542.0, 1.0))
  expect has_one_corner(bends, 0.9, Point { x: 200.0, y: 544.0 })
}

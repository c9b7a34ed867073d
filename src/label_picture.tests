import ./samples { larch, record_until, whole_record }
import ./valley { cell_count }

test "labels are moved apart, and kept in the scene" {
  expect spread([1150.0, 1140.0, 600.0, 95.0, 90.0], 100.0) == [1110.0, 1010.0, 600.0, 230.0, 130.0]
}

test "the example's picture has a label for just its ridges" {
  record = whole_record(larch, 35)
  view = View { bed: List.filled(cell_count, 0.0), length: 1200.0, low: 0.0, high: 424.0 }
  labels = draw(place(view, record.ridges), record, Timeline.still()).text()
  expect record.ridges.size == 2 and labels.count("class='ridge'") == 2
  for ridge in record.ridges {
    expect labels.contains(
      ">{ridge.first_year} to {ridge.last_year}</text>\n<text y='33' class='small'>ridge of {ridge.stones} stones<"
    )
  }
}

type Pixel = Int where 80 <= it <= 1160

// An older ridge is listed first even if it's the higher of its heap's two.
test "labels keep their ridges' order from left to right, so no leaders cross" (
  pixels: [Pixel; 4],
) {
  xs = spread(pixels.map(pixel => F64(pixel)), 100.0)
  for one in 0..4 {
    for other in 0..4 {
      if pixels[one] < pixels[other] { expect xs[one] + 100.0 <= xs[other] }
    }
  }
}

test "a label that a deeper one's leader would cross goes down beside it" {
  ridge = record_until(larch, 1750, 15).ridges[0]
  var labels = [(490.0, 400.0, 300.0), (530.0, 500.0, 220.0), (700.0, 700.0, 220.0)].map(
    ((foot, x, y)) => {
      Label {
        ridge,
        foot: Point { x: foot, y: 200.0 },
        at: Point { x, y },
        width: 100.0,
        scale: 1.0,
      }
    }
  )
  lower_out_of_leaders(edit labels)
  expect labels.map(label => label.at.y) == [300.0, 300.0, 220.0]
}

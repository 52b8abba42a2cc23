import ./history { History }
import ./layout { Neighbor }
import ./rules/yard { Yard }
import ./test_helpers/rings { yard_of }

// One row of a lap, with a mark for each box: # if its middle is inked, and . if it's bare.
fn row_of(yard: Yard, layout: Layout, row: Int) -> Text {
  var past = History(), marks = ""
  past.plan(0, yard)
  pixels = print(past.current(), layout)
  expect pixels.size == width(layout) * rows_per_lap
  for box in pixels.chunk(row, width(layout)).chunks(columns_per_box) {
    marks.add(if Rgba.from_bytes(box[columns_per_box / 2]).a > 0.5 { "#" } else { "." })
  }

  marks
}

test "a band slants from a run's old boxes to its new ones" {
  (yard, layout) = (yard_of([".oo....."]), Layout(8, []))
  expect row_of(yard, layout, 0) == "..##......"
  expect row_of(yard, layout, 4) == "...##....."
  expect row_of(yard, layout, 7) == "....##...."
}

test "each wheel has its own strip, whose spare boxes repeat its ends" {
  yard = yard_of(["o.......", "...o"])
  layout = Layout(8, [Neighbor { size: 4, beside: 0, degrees: 0 }])
  expect row_of(yard, layout, 0) == ".#.......#" + "#...#."
  expect first_column(layout, 1) == 11 * columns_per_box
}

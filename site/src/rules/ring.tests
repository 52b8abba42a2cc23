import ../test_helpers/rings { picture_of, ring_of }

test "a ring keeps its run lengths through every collision, and comes back to where it began" {
  start = ring_of("oooo..oo.o.........")
  var ring = start.after_lap(), laps = 1, has_hidden_runs = false
  while ring.cells != start.cells {
    expect ring.lengths == [4, 2, 1]
    if not picture_of(boxes_in(ring.cells)).repeat(2).contains("oooo") { has_hidden_runs = true }
    ring = ring.after_lap()
    laps += 1
  }

  // The formula of Yoshihara, Yura and Tokihiro gives this period.
  expect laps == 2223
  expect has_hidden_runs
}

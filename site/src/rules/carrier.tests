import ../test_helpers/rings { boxes_of, every_ring, picture_of }

fn after_lap(picture: Str) -> Text { picture_of(lap(boxes_of(picture))) }

expect after_lap(".") == "."
expect after_lap("ooo.....") == "...ooo.."
expect after_lap(".....ooo") == "ooo....."
expect after_lap("o.....oo") == ".ooo...."

test "a long run overtakes a short one, and both come out whole" {
  expect after_lap("ooo...o...........") == "...ooo.o.........."
  expect after_lap("...ooo.o..........") == "......o.ooo......."
  expect after_lap("......o.ooo.......") == ".......o...ooo...."
}

// The rule as Takahashi and Satsuma gave it, with no carrier: each ball in turn jumps to the
// nearest box ahead that was empty and hasn't been taken.
fn jump_each_ball(boxes: [Bool]) -> List<Bool> {
  var after = List.filled(boxes.size, false)
  for from, has_ball in boxes {
    if not has_ball { continue }
    var to = from
    while boxes[to] or after[to] { to = (to + 1) % boxes.size }
    after[to] = true
  }

  after
}

test "a lap is the same as jumping each ball, on every small ring" {
  for boxes in every_ring(each(1..=12)) { expect lap(boxes) == jump_each_ball(boxes) }
}

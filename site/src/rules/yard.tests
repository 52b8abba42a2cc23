import ../test_helpers/rings { boxes_of, picture_of, yard_of }
import ./ring { boxes_in }

fn Yard.pictures(self) -> List<Text> { @rings.map(ring => picture_of(boxes_in(ring.cells))) }

test "a splice joins two rings, and the same splice splits them again" {
  var yard = yard_of(["oo....", ".o..."])
  yard.splice(yard.spot_of(4), yard.spot_of(6))
  expect yard.pictures() == ["..oo...o..."]
  expect yard.rings[0].lengths == [2, 1]

  yard.splice(yard.spot_of(4), yard.spot_of(6))
  expect yard.pictures() == ["..oo..", ".o..."]
}

test "a split is refused if either part would be exactly half full" {
  var yard = yard_of(["oo........"])
  expect yard.splice(yard.spot_of(0), yard.spot_of(4)) fails Refusal.too_full(_)
  expect yard.splice(yard.spot_of(4), yard.spot_of(0)) fails Refusal.too_full(_)
  expect yard.pictures() == ["oo........"]

  yard.splice(yard.spot_of(0), yard.spot_of(5))
  expect yard.pictures() == ["oo...", "....."]
}

test "painting stops short of half a ring, and when the tray is empty" {
  var small = yard_of(["oo...."])
  expect small.paint(small.spot_of(3), true) fails Refusal.too_full(_)

  var large = Yard([500])
  for place in 0..supply { large.paint(large.spot_of(place), true) }
  expect large.paint(large.spot_of(400), true) fails Refusal.tray_is_empty
  large.paint(large.spot_of(0), false)
  expect large.tray == 1
}

type Place = Int where 0 <= it < 18
type Move = step | paint(Place) | erase(Place) | splice(Place, Place)

// A yard with no rings in it: each box only knows which box comes next.
data Model { next: List<Int>, has_ball: List<Bool> }

fn Model.loop_from(self, place: Int) -> List<Int> {
  var places: List<Int> = [place]
  while @next[places[places.size - 1]] != place { places.push(@next[places[places.size - 1]]) }
  places
}

fn Model.is_allowed(self) -> Bool {
  @next.all(place => 2 * @loop_from(place).count(box => @has_ball[box]) < @loop_from(place).size)
}

fn Model.after(self, move: Move) -> Model {
  var after = copy self
  match move {
    :paint(place) => after.has_ball[place] = true
    :erase(place) => after.has_ball[place] = false
    :splice(a, b) =>
      after.next = @next.map(to => if to == a { b } else if to == b { a } else { to })
    :step => {
      after.has_ball.fill(false)
      for from, has_ball in @has_ball {
        if not has_ball { continue }
        var to = from
        while @has_ball[to] or after.has_ball[to] { to = @next[to] }
        after.has_ball[to] = true
      }
    }
  }

  after
}

fn Yard.make(edit self, move: Move) {
  match move {
    :step => @step()
    :paint(place) => @paint(@spot_of(place), true)
    :erase(place) => @paint(@spot_of(place), false)
    :splice(a, b) => if a != b { @splice(@spot_of(a), @spot_of(b)) }
  }
}

test "a yard agrees with a plain model, whatever is done to it" (moves: List<Move>) {
  var yard = yard_of(["oo...", "o.o....", "o....."])
  var model = Model {
    next: [1, 2, 3, 4, 0, 6, 7, 8, 9, 10, 11, 5, 13, 14, 15, 16, 17, 12],
    has_ball: boxes_of("oo...o.o....o....."),
  }

  for move in moves {
    wanted = model.after(move)
    if wanted.is_allowed() {
      yard.make(move)
      model = wanted
    } else {
      expect yard.make(move) fails Refusal.too_full(_)
    }

    expect yard.rings.sum(ring => Int(ring.cells.size)) == 18
    for ring in yard.rings {
      expect ring.cells.map(cell => cell.place) == model.loop_from(ring.cells[0].place)
      expect ring.cells.all(cell => cell.has_ball == model.has_ball[cell.place])
    }
  }
}

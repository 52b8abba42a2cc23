import ./test_helpers/rings { yard_of }

fn history_of(picture: Str, laps: Int) -> History {
  var past = History(), yard = yard_of([picture])
  for number in 0..laps {
    past.plan(number, yard)
    yard.step()
  }

  past
}

test "an overtaking is found once, when and where it happens" {
  past = history_of("ooo...o.......................", 6)
  [passing] = between(past, 0.0, 6.0) else panic("there should be just one")

  // In lap 1 the long run's middle goes from 4.5 to 9.5, and the short one's from 7.5 to 6.5.
  expect passing == Passing { long: 3, short: 1, time: 1.5, place: 7 }
  expect between(past, 0.0, 1.0).is_empty() and between(past, 2.0, 6.0).is_empty()
}

test "runs of one length never pass each other" {
  expect between(history_of("oo..oo....oo.......", 40), 0.0, 40.0).is_empty()
}

test "overtakings are found on every ring, at that ring's own places" {
  var past = History(), yard = yard_of(["ooo...o.............", "oo...o.............."])
  for number in 0..5 {
    past.plan(number, yard)
    yard.step()
  }

  // The second ring's places begin at 20. In lap 2 its single ball is pushed back from 27 to 26.
  expect between(past, 0.0, 5.0).map(passing => (passing.long, passing.place)) == [(3, 7), (2, 27)]
}

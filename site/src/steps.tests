import ./rules/yard { Yard }

// These are told apart by their laps.
fn at(laps: Int) -> Snapshot { Snapshot { scene: :overtaking, yard: Yard([1]), laps } }

test "a step that's redone is undone to the same moment, though laps have passed in between" {
  var steps = Steps()
  steps.record(at(0), at(1))
  steps.record(at(10), at(11))
  expect steps.undo(at(20)) == at(10) and steps.undo(at(15)) == at(0) and not steps.can_undo()
  expect steps.redo() == at(15) and steps.redo() == at(20) and not steps.can_redo()
  expect steps.undo(at(25)) == at(10) and steps.redo() == at(25)
}

test "a drag is one step from its first change, unless another step or an Undo comes between" {
  var steps = Steps()
  steps.record(at(0), at(0), drag: 1)
  expect not steps.can_undo()
  for laps, drag in [some(1), 1, 2, none, 2, 2] { steps.record(at(laps), at(laps + 1), drag: drag) }
  expect steps.done == [0, 2, 3, 4].map(at)
  expect steps.undo(at(6)) == at(4)
  steps.record(at(7), at(8), drag: 2)
  expect steps.done == [0, 2, 3, 7].map(at)
}

test "only a step that changes something drops what could be redone" {
  var steps = Steps()
  steps.record(at(0), at(1))
  _ = steps.undo(at(1))
  steps.record(at(5), at(5))
  expect steps.can_redo() and not steps.can_undo()
  steps.record(at(5), at(6))
  expect not steps.can_redo()
}

test "the latest thousand steps can be undone in turn" {
  var steps = Steps()
  for laps in 0..1005 { steps.record(at(laps), at(laps + 1)) }
  for laps in reverse 5..1005 { expect steps.undo(at(laps + 1)) == at(laps) }
  expect not steps.can_undo()
}

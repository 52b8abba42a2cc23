// What Undo and Redo can bring back.
import ./world { Snapshot }

pub const most_steps = 1000

// Laps may pass after an Undo or a Redo, so a step that's undone keeps both of its ends: how things
// were before it, and how they were `left` when Undo was pressed.
pub data Undone { before: Snapshot, left: Snapshot }

// `done` has how things were before each step. The latest of each list is last. `drag` is the
// number of the drag that made the latest step, for as long as it can add to it.
pub type Steps {
  pub readonly done: List<Snapshot> = [],
  pub readonly undone: List<Undone> = [],
  pub readonly drag: Int? = none,
}

pub fn Steps.new() -> Steps { Steps {} }

pub fn Steps.can_undo(self) -> Bool { not @done.is_empty() }

pub fn Steps.can_redo(self) -> Bool { not @undone.is_empty() }

// Notes a person's edit. Those that one drag makes in a row are one step.
pub fn Steps.record(edit self, take before: Snapshot, after: Snapshot, drag: Int? = none) {
  claim if before == after {
    identical(self, old self)
  } else if drag is not none and drag == old @drag {
    @done == old @done and @undone.is_empty() and @drag == drag
  } else {
    @done == (old @done)[Int(old @done.size >= most_steps)..] + [before]
      and @undone.is_empty()
      and @drag == drag
  }

  if before == after { return }
  if drag is none or drag != @drag {
    if @done.size >= most_steps { @done.remove(0) }
    @done.push(before)
  }

  @undone.clear()
  @drag = drag
}

pub fn Steps.undo(edit self, take now: Snapshot) -> Snapshot {
  require @can_undo()
  claim @done + [result] == old @done and @drag is none
  claim @undone == old @undone + [Undone { before: result, left: now }]

  before = @done.pop() else panic("there's a step to undo")
  @undone.push(Undone { before, left: now })
  @drag = none
  before
}

pub fn Steps.redo(edit self) -> Snapshot {
  require @can_redo()
  spec step = (old @undone)[old @undone.size - 1]
  claim result == step.left and @done == old @done + [step.before]
  claim @undone + [step] == old @undone

  Undone { before, left } = @undone.pop() else panic("there's a step to redo")
  @done.push(before)
  left
}

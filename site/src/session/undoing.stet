// Noting each step, and Undo and Redo.
part of session

var steps = tab_storage.first_steps()

pub live can_undo = @steps.can_undo()
pub live can_redo = @steps.can_redo()

// It's no step if the world is still as it was.
fn note_step(take before: Snapshot, drag: Int? = none) {
  if @world.snapshot() != before { tab_storage.stop_looking() }
  @steps.record(before, @world.snapshot(), drag: drag)
}

// Returns whether there was a step to undo. An edit that's still waiting is made first, so that
// it's the one to go.
pub fn undo() -> Bool {
  claim if old @requests.is_empty() { tab_storage.looking == old tab_storage.looking }
  claim if old @requests.is_empty() {
    if old @steps.done.last() is some(before) {
      result and is_paused_at(@world, @playback, before)
    } else {
      not result and identical(@world, old @world)
    }
  }

  // Redo will return to the world as it is, if no lap is under way.
  claim if result and old @requests.is_empty() and old @world.phase == 0 {
    @steps.undone.last() is some(undone) and is_at(old @world, undone.left)
  }

  make_edits_now()
  if not @steps.can_undo() { return false }
  @world.hurry(1)
  go_to(@steps.undo(@world.snapshot()))
  true
}

pub fn redo() -> Bool {
  claim if old @requests.is_empty() { tab_storage.looking == old tab_storage.looking }
  claim if old @requests.is_empty() {
    if old @steps.undone.last() is some(undone) {
      result and is_paused_at(@world, @playback, undone.left)
    } else {
      not result and identical(@world, old @world)
    }
  }

  make_edits_now()
  if not @steps.can_redo() { return false }
  go_to(@steps.redo())
  true
}

// Pauses the world there, and starts the bands afresh.
fn go_to(snapshot: Snapshot) {
  claim is_paused_at(@world, @playback, snapshot) and @world.history.laps.size == 1
  claim identical(@steps, old @steps) and tab_storage.looking == old tab_storage.looking

  if snapshot.scene != @world.scene { highlight.clear() }
  @world.restore(snapshot)
  @playback = :stopping(snapshot.laps)
}

// If the world has changed, Undo would take it back to how it was. If not, there's no new step.
spec fn has_noted(steps: Steps, earlier: Steps, was: World, now: World) -> Bool {
  if now.scene == was.scene and now.yard == was.yard and count_of(now) == count_of(was) {
    identical(steps, earlier)
  } else {
    steps.done.last() is some(before) and is_at(was, before) and steps.undone.is_empty()
  }
}

spec fn is_at(world: World, snapshot: Snapshot) -> Bool {
  world.scene == snapshot.scene and world.yard == snapshot.yard and count_of(world) == snapshot.laps
}

spec fn is_paused_at(world: World, playback: Playback, snapshot: Snapshot) -> Bool {
  world.scene == snapshot.scene
    and world.yard == snapshot.yard
    and world.laps == snapshot.laps
    and world.phase == 0
    and playback == :stopping(snapshot.laps)
}

// The count stops at the last lap that may be loaded.
spec fn count_of(world: World) -> Int { min(world.laps, most_laps) }

// The world that's on the page, and how the person has asked for it to run.
import shading { Vec2 }
import ./edits { Edit }
import ./highlight
import ./notation
import ./notice
import ./scenes { Scene }
import ./signaller { Signaller }
import ./steps { Steps }
import ./switches
import ./tab_storage
import ./world { Snapshot, World, most_laps }

// `stopping` holds the count of laps at which the world comes to rest. Carriers can be `frozen` in
// the middle of a lap, but trains always finish theirs, so that every ball is in a box.
type Playback = playing | stopping(Int) | frozen

// `drag` is the number of the press or drag of the brush that asked for it.
data Request { change: Edit, drag: Int? }

// A lap that's under way when the world is stopped is finished at no less than this speed.
const stopping_speed: F32 = 3

// And one that keeps an edit waiting is finished at this speed.
const hurrying_speed: F32 = 16

// When the carriers are shown, the fastest passes this many boxes in the usual time of a lap.
const carrier_pace: F32 = 7

pub var world = if tab_storage.opening is some(kept) {
  World.at(kept.snapshot)
} else {
  World(:junction)
}

var playback: Playback = if tab_storage.opening is some(kept) and kept.is_paused {
  :stopping(kept.snapshot.laps)
} else {
  :playing
}

pub var shows_carriers = false

// Each four notches double the speed.
pub var tempo = 3

// Edits wait here until the lap that's under way has ended.
var requests: List<Request> = []

var steps = tab_storage.first_steps()

// The world stands still under a brush.
var is_held = false

// The world changes at every frame, so views read these, which seldom do.
pub live scene = @world.scene
pub live layout = @world.layout
pub live yard = @world.yard
pub live has_signaller = @world.signaller is not none
pub live laps = @world.counted_laps()

pub live is_playing = @playback == :playing
pub live can_straighten = not switches.thrown_in(@yard, @layout).is_empty()
pub live can_undo = @steps.can_undo()
pub live can_redo = @steps.can_redo()

pub fn set_tempo(notch: Int) { @tempo = notch }

pub fn hold(is_held: Bool) { @is_held = is_held }

pub fn request(change: Edit, drag: Int? = none) { @requests.push(Request { change, drag }) }

pub fn open(chosen: Scene) {
  claim has_noted(@steps, old @steps, old @world, @world)

  @requests = []
  highlight.clear()
  before = @world.snapshot()
  @world.open(chosen)
  note_step(before)
  if not @is_playing { @playback = :stopping(0) }
}

// Finishes the lap and any edit that's waiting for it, and pauses. A lap that One lap has asked for
// counts, even if no frame has shown it yet.
pub fn come_to_rest() {
  if @playback is :stopping(last) and @world.phase == 0 and @requests.is_empty() {
    @world.run(1, limit: last)
  }

  make_edits_now()
  @world.hurry(1)
  @playback = :stopping(@world.laps)
}

pub fn load(text: Str) {
  claim fails == (notation.parse(text) fails)
  claim if fails {
    identical(@world, old @world) and identical(@steps, old @steps)
  }

  claim if fails {
    @playback == old @playback
      and @requests == old @requests
      and tab_storage.looking == old tab_storage.looking
  }

  claim if notation.parse(text) returns wanted { shows_afresh(@world, @playback, wanted) }

  loaded = notation.parse(text)
  come_to_rest()
  change_to(loaded)
}

fn change_to(wanted: Snapshot) {
  proved require wanted.laps <= most_laps
  claim shows_afresh(@world, @playback, wanted)
  claim has_noted(@steps, old @steps, old @world, @world)
  claim if shows(old @world, wanted) { identical(@steps, old @steps) }

  // The same world may list its rings in another order, and that's no change.
  before = @world.snapshot()
  is_same = before.scene == wanted.scene
    and before.laps == wanted.laps
    and before.yard.in_order() == wanted.yard.in_order()
  go_to(if is_same { before } else { wanted })
  note_step(before)
}

// It's no step if the world is still as it was.
fn note_step(take before: Snapshot, drag: Int? = none) {
  if @world.snapshot() != before { tab_storage.stop_looking() }
  @steps.record(before, @world.snapshot(), drag: drag)
}

spec fn shows(world: World, snapshot: Snapshot) -> Bool {
  world.scene == snapshot.scene
    and count_of(world) == snapshot.laps
    and world.yard.in_order() == snapshot.yard.in_order()
}

// It's paused there, and the bands have no past.
spec fn shows_afresh(world: World, playback: Playback, snapshot: Snapshot) -> Bool {
  shows(world, snapshot)
    and world.phase == 0
    and playback == :stopping(world.laps)
    and world.history.laps.size == 1
}

// Returns whether there was a step to undo. An edit that's still waiting is made first, so that
// it's the one to go.
pub fn undo() -> Bool {
  claim if old @requests.is_empty() { tab_storage.looking == old tab_storage.looking }
  claim if old @requests.is_empty() {
    if old @steps.done.last() is some(before) {
      result and is_paused_at(@world, @playback, before)
    } else {
      not result and identical(@world, old @world)
    }
  }

  // Redo will return to the world as it is, if no lap is under way.
  claim if result and old @requests.is_empty() and old @world.phase == 0 {
    @steps.undone.last() is some(undone) and is_at(old @world, undone.left)
  }

  make_edits_now()
  if not @steps.can_undo() { return false }
  @world.hurry(1)
  go_to(@steps.undo(@world.snapshot()))
  true
}

pub fn redo() -> Bool {
  claim if old @requests.is_empty() { tab_storage.looking == old tab_storage.looking }
  claim if old @requests.is_empty() {
    if old @steps.undone.last() is some(undone) {
      result and is_paused_at(@world, @playback, undone.left)
    } else {
      not result and identical(@world, old @world)
    }
  }

  make_edits_now()
  if not @steps.can_redo() { return false }
  go_to(@steps.redo())
  true
}

spec fn is_at(world: World, snapshot: Snapshot) -> Bool {
  world.scene == snapshot.scene and world.yard == snapshot.yard and count_of(world) == snapshot.laps
}

// The count stops at the last lap that may be loaded.
spec fn count_of(world: World) -> Int { min(world.laps, most_laps) }

spec fn is_paused_at(world: World, playback: Playback, snapshot: Snapshot) -> Bool {
  world.scene == snapshot.scene
    and world.yard == snapshot.yard
    and world.laps == snapshot.laps
    and world.phase == 0
    and playback == :stopping(snapshot.laps)
}

// If the world has changed, Undo would take it back to how it was. If not, there's no new step.
spec fn has_noted(steps: Steps, earlier: Steps, was: World, now: World) -> Bool {
  if now.scene == was.scene and now.yard == was.yard and count_of(now) == count_of(was) {
    identical(steps, earlier)
  } else {
    steps.done.last() is some(before) and is_at(was, before) and steps.undone.is_empty()
  }
}

fn go_to(snapshot: Snapshot) {
  if snapshot.scene != @world.scene { highlight.clear() }
  @world.restore(snapshot)
  @playback = :stopping(snapshot.laps)
}

pub fn fit_to(stage_size: Vec2) { @world.fit_to(stage_size) }

pub fn play_or_pause() {
  @playback = if not @is_playing {
    :playing
  } else if @shows_carriers {
    :frozen
  } else {
    :stopping(@world.next_rest())
  }
}

pub fn toggle_carriers() {
  @shows_carriers = not @shows_carriers
  if @playback == :frozen { @playback = :stopping(@world.next_rest()) }
}

pub fn toggle_signaller() {
  @world.signaller = if @has_signaller { none } else { Signaller(Random.below(1_000_000)) }
}

pub fn step() {
  @playback = match @playback {
    :playing | :frozen => :stopping(@world.laps + 1)
    :stopping(last) => :stopping(max(last, @world.laps) + 1)
  }
}

pub fn tick(seconds: F32) {
  // The page makes no edit of its own, and the signaller makes none under a brush.
  claim if old @requests.is_empty() and (old @world.signaller is none or old @is_held) {
    @world.yard.rings.map(ring => ring.lengths) == old @world.yard.rings.map(ring => ring.lengths)
  }

  // Laps and the signaller's throws aren't steps, and drop nothing that could be redone.
  claim if old @requests.is_empty() {
    identical(@steps, old @steps) and tab_storage.looking == old tab_storage.looking
  }

  // Only an edit moves carriers that have been paused.
  claim if old @playback == :frozen and old @requests.is_empty() {
    @world.laps == old @world.laps and identical(@world.phase, old @world.phase)
  }

  @world.animate(seconds)
  if (@is_held and @playback != :frozen) or not @requests.is_empty() {
    @world.hurry(seconds * hurrying_speed)
    if @world.phase == 0 { make_edits() }
    return
  }

  match @playback {
    :playing => @world.run(seconds * laps_per_second())
    :stopping(last) => @world.run(seconds * laps_per_second(), limit: last)
    :frozen => {}
  }
}

fn laps_per_second() -> F32 {
  usual = F32(2).pow(F32(@tempo) / 4)
  if @shows_carriers {
    longest = @world.yard.rings.map(ring => ring.cells.size).max() else panic("a yard has rings")
    return usual * carrier_pace / F32(longest)
  }

  if @is_playing { usual } else { max(usual, stopping_speed) }
}

fn make_edits() {
  claim if old @requests.is_empty() {
    identical(@world.yard, old @world.yard)
      and identical(@steps, old @steps)
      and tab_storage.looking == old tab_storage.looking
  }

  for asked in @requests.take() { make_edit(asked) }
}

fn make_edit(asked: Request) {
  // A drag's later edits are part of the step that its first one began.
  claim if asked.drag is not none and asked.drag == old @steps.drag {
    @steps.done == old @steps.done
  } else {
    has_noted(@steps, old @steps, old @world, @world)
  }

  before = @world.snapshot()
  _ = @world.make(asked.change) catch refusal { notice.show(edits.explain(refusal)) }
  note_step(before, drag: asked.drag)
}

fn make_edits_now() {
  if @requests.is_empty() { return }
  @world.hurry(1)
  make_edits()
}

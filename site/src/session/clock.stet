// Whether the world is playing, how fast, and what each frame does to it.
part of session

// `stopping` holds the count of laps at which the world comes to rest. Carriers can be `frozen` in
// the middle of a lap, but trains always finish theirs, so that every ball is in a box.
type Playback = playing | stopping(Int) | frozen

// A lap that's under way when the world is stopped is finished at no less than this speed.
const stopping_speed: F32 = 3

// And one that keeps an edit waiting is finished at this speed.
const hurrying_speed: F32 = 16

// When the carriers are shown, the fastest passes this many boxes in the usual time of a lap.
const carrier_pace: F32 = 7

var playback: Playback = if tab_storage.opening is some(kept) and kept.is_paused {
  :stopping(kept.snapshot.laps)
} else {
  :playing
}

pub var shows_carriers = false

// Each four notches double the speed.
pub var tempo = 3

// The world stands still under a brush.
var is_held = false

pub live is_playing = @playback == :playing

pub fn set_tempo(notch: Int) { @tempo = notch }

pub fn hold(is_held: Bool) { @is_held = is_held }

pub fn play_or_pause() {
  @playback = if not @is_playing {
    :playing
  } else if @shows_carriers {
    :frozen
  } else {
    :stopping(@world.next_rest())
  }
}

pub fn toggle_carriers() {
  @shows_carriers = not @shows_carriers
  if @playback == :frozen { @playback = :stopping(@world.next_rest()) }
}

pub fn step() {
  @playback = match @playback {
    :playing | :frozen => :stopping(@world.laps + 1)
    :stopping(last) => :stopping(max(last, @world.laps) + 1)
  }
}

// Finishes the lap and any edit that's waiting for it, and pauses. A lap that One lap has asked for
// counts, even if no frame has shown it yet.
pub fn come_to_rest() {
  if @playback is :stopping(last) and @world.phase == 0 and @requests.is_empty() {
    @world.run(1, limit: last)
  }

  make_edits_now()
  @world.hurry(1)
  @playback = :stopping(@world.laps)
}

pub fn tick(seconds: F32) {
  // The page makes no edit of its own, and the signaller makes none under a brush.
  claim if old @requests.is_empty() and (old @world.signaller is none or old @is_held) {
    @world.yard.rings.map(ring => ring.lengths) == old @world.yard.rings.map(ring => ring.lengths)
  }

  // Laps and the signaller's throws aren't steps, and drop nothing that could be redone.
  claim if old @requests.is_empty() {
    identical(@steps, old @steps) and tab_storage.looking == old tab_storage.looking
  }

  // Only an edit moves carriers that have been paused.
  claim if old @playback == :frozen and old @requests.is_empty() {
    @world.laps == old @world.laps and identical(@world.phase, old @world.phase)
  }

  @world.animate(seconds)
  if (@is_held and @playback != :frozen) or not @requests.is_empty() {
    @world.hurry(seconds * hurrying_speed)
    if @world.phase == 0 { make_edits() }
    return
  }

  match @playback {
    :playing => @world.run(seconds * laps_per_second())
    :stopping(last) => @world.run(seconds * laps_per_second(), limit: last)
    :frozen => {}
  }
}

fn laps_per_second() -> F32 {
  usual = F32(2).pow(F32(@tempo) / 4)
  if @shows_carriers {
    longest = @world.yard.rings.map(ring => ring.cells.size).max() else panic("a yard has rings")
    return usual * carrier_pace / F32(longest)
  }

  if @is_playing { usual } else { max(usual, stopping_speed) }
}

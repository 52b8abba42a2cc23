// When one run overtakes another, each sounds its own note. Longer runs have lower ones.
import ./passings
import ./speaker { Speaker }
import ./world { World }

// Semitones below the note of a single ball. It's a pentatonic scale, so any two go well together.
// The last is for every run of over twelve.
const steps_down: [Int; _] = [0, 3, 5, 8, 10, 12, 15, 17, 20, 22, 24, 27, 29]
const top_hertz = 1046.5

// At high speeds most passings go unheard, or they'd be a din.
const least_gap_seconds = 0.11

pub var is_on = false
var last_chime = -1.0

pub fn toggle() {
  Speaker.wake()
  @is_on = not @is_on
}

// Sounds a passing that has happened since `time`, which is in laps.
pub fn ring_for(world: World, time: F64) {
  if not @is_on { return }
  now = Speaker.seconds() else return
  if now < @last_chime + least_gap_seconds { return }
  passing =
    passings.between(world.history, time, world.time()).max_by(passing => passing.long) else return
  @last_chime = now
  Speaker.strike(hertz_of(passing.long))
  Speaker.strike(hertz_of(passing.short))
}

fn hertz_of(length: Int) -> F64 { top_hertz * F64(2).pow(-F64(semitones_down(length)) / 12.0) }

fn semitones_down(length: Int) -> Int { steps_down[min(length, steps_down.size) - 1] }

// A longer run has a lower note, except that all runs of over twelve share one.
pub proof fn notes_tell_lengths_apart(shorter: Int, longer: Int) {
  claim if 1 <= shorter < longer and shorter <= 12 {
    semitones_down(shorter) < semitones_down(longer)
  }

  claim if 12 < shorter < longer { semitones_down(shorter) == semitones_down(longer) }
}

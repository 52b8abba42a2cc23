// Where the chimes are played. It's a port, so that a test can listen.
import browser

pub port Speaker {
  // A browser only allows sound after a click or a key press, so one of those has to call this.
  wake()

  // The speaker's own clock. It's none if there's no sound.
  seconds() -> F64?
  strike(hertz: F64)
}

pub data WebAudio {}

var audio: AudioContext? = none

pub WebAudio is Speaker {
  fn wake(self) {
    if speaker.audio is none and window.supports("AudioContext") { speaker.audio = AudioContext() }
  }

  fn seconds(self) -> F64? { speaker.audio?.current_time }

  fn strike(self, hertz: F64) {
    context = speaker.audio else return
    now = context.current_time
    (tone, volume) = (OscillatorNode(context, frequency: hertz, type: :sine), GainNode(context))
    volume.gain.set_value_at_time(0.0001, now)
    volume.gain.exponential_ramp_to_value_at_time(0.07, now + 0.008)
    volume.gain.exponential_ramp_to_value_at_time(0.0001, now + 1.6)
    tone.connect(volume)
    volume.connect(context.destination)
    tone.start(now)
    tone.stop(now + 1.6)
  }
}

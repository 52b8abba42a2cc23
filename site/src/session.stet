// The world that's on the page, and how the person has asked for it to run.
import ./scenes { Scene }
import ./world { World }

// `stopping` holds the count of laps at which the world comes to rest.
type Playback = playing | stopping(Int)

// A lap that's under way when the world is stopped is finished at no less than this speed.
const stopping_speed: F32 = 3

pub var scene = Scene.junction
pub var world = World(:junction)
var playback = Playback.playing

// Each four notches double the speed.
pub var tempo = 3

// A place on the ring that the pointer is over, on the track or in the ledger.
pub var pointed_out: Int? = none

// The world changes at every frame, so views read these, which seldom do.
pub live layout = @world.layout
pub live rings = @world.yard.rings
pub live tray = @world.yard.tray
pub live laps = @world.laps

pub live is_playing = @playback == :playing
pub live laps_per_second = F32(2).pow(F32(@tempo) / 4)

pub fn set_tempo(notch: Int) { @tempo = notch }

pub fn point_out(place: Int?) { @pointed_out = place }

pub fn open(chosen: Scene) {
  (@scene, @pointed_out) = (chosen, none)
  @world = World(chosen, past: @world.history)
  if not @is_playing { @playback = :stopping(0) }
}

pub fn play_or_pause() {
  @playback = if @is_playing { :stopping(@world.next_rest()) } else { :playing }
}

pub fn step() {
  @playback = match @playback {
    :playing => :stopping(@world.laps + 1)
    :stopping(last) => :stopping(max(last, @world.laps) + 1)
  }
}

pub fn tick(seconds: F32) {
  match @playback {
    :playing => @world.run(seconds * @laps_per_second)
    :stopping(last) => @world.run(seconds * max(@laps_per_second, stopping_speed), limit: last)
  }
}

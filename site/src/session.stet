// The world that's on the page, and how the person has asked for it to run.
import widgets/toasts
import ./edits { Edit }
import ./focus { Focus }
import ./scenes { Scene }
import ./world { World }

// `stopping` holds the count of laps at which the world comes to rest.
type Playback = playing | stopping(Int)

// A lap that's under way when the world is stopped is finished at no less than this speed.
const stopping_speed: F32 = 3

// And one that keeps an edit waiting is finished at this speed.
const hurrying_speed: F32 = 16

pub var scene = Scene.junction
pub var world = World(:junction)
var playback = Playback.playing

// Each four notches double the speed.
pub var tempo = 3

// Edits wait here until the lap that's under way has ended.
var requests: List<Edit> = []

// The world stands still under a brush.
var is_held = false

pub var focus = Focus {}

// The world changes at every frame, so views read these, which seldom do.
pub live layout = @world.layout
pub live yard = @world.yard
pub live laps = @world.laps

pub live is_playing = @playback == :playing
pub live laps_per_second = F32(2).pow(F32(@tempo) / 4)

pub fn set_tempo(notch: Int) { @tempo = notch }

pub fn point_out(focus: Focus) { @focus = focus }

pub fn hold(is_held: Bool) { @is_held = is_held }

pub fn request(change: Edit) { @requests.push(change) }

pub fn open(chosen: Scene) {
  (@scene, @requests, @focus) = (chosen, [], Focus {})
  @world = World(chosen, past: @world.history)
  if not @is_playing { @playback = :stopping(0) }
}

pub fn play_or_pause() {
  @playback = if @is_playing { :stopping(@world.next_rest()) } else { :playing }
}

pub fn step() {
  @playback = match @playback {
    :playing => :stopping(@world.laps + 1)
    :stopping(last) => :stopping(max(last, @world.laps) + 1)
  }
}

pub fn tick(seconds: F32) {
  @world.animate(seconds)
  if @is_held or not @requests.is_empty() {
    @world.run(seconds * hurrying_speed, limit: @world.next_rest())
    if @world.phase == 0 { make_edits() }
    return
  }

  match @playback {
    :playing => @world.run(seconds * @laps_per_second)
    :stopping(last) => @world.run(seconds * max(@laps_per_second, stopping_speed), limit: last)
  }
}

fn make_edits() {
  for change in @requests.take() {
    _ = @world.make(change) catch refusal { report(edits.explain(refusal)) }
  }
}

// One notice is enough, however many edits are refused while it shows.
action report(text: Text) {
  skip if running

  toasts.show(text, kind: :warning, duration: 5s)
  await sleep(5s)
}

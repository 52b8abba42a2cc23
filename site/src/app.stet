// The page: a canvas that fills the window, and the loop that moves the world and draws it.
import browser
import gpu
import graphics
import shading { vec2 }
import widgets/toasts { ToastList }
import widgets/tooltips { Tooltips }
import ./chimes
import ./commands
import ./draw/picture { Look, Picture }
import ./help { Help }
import ./highlight
import ./ledger { Ledger }
import ./pointer
import ./resting_mouse
import ./session
import ./speaker { Speaker, WebAudio }
import ./switch_buttons { SwitchButtons }
import ./toolbar { Toolbar }
import ./typing { TextDialog }
import ./viewport

with Speaker = WebAudio {}

var screen: HTMLCanvasElement? = none
var has_gpu: Bool? = none

// A browser may take its GPU away, as after a long sleep, and then have none for a while.
task find_gpu {
  loop {
    @has_gpu = await gpu.start()
    if @has_gpu == true {
      await gpu.lost()
      @has_gpu = none
    }

    await sleep(2s)
  }
}

// The whole window swirls, so someone who has asked for less motion gets to press Play first.
task respect_reduced_motion {
  wants_less = window.match_media("(prefers-reduced-motion: reduce)").matches
  if wants_less and session.is_playing { session.play_or_pause() }
}

// A layout is shown whole when it arrives, whether it's chosen or Undo brings it back.
task show_new_layout {
  restart on session.scene

  viewport.reset()
}

task play {
  run while @has_gpu == true and @screen is some(canvas)

  var picture = Picture(session.world.layout)
  var last_frame = await Window.next_frame()
  loop {
    now = await Window.next_frame()

    // A hidden tab gets no frames, so the gap is limited.
    seconds = F32(min(now - last_frame, 100.0) / 1000.0)
    last_frame = now
    advance(seconds)
    draw(canvas, edit picture)
  }
}

fn advance(seconds: F32) {
  before = session.world.time()
  session.tick(seconds)
  chimes.ring_for(session.world, before)
}

fn draw(canvas: HTMLCanvasElement, edit picture: Picture) {
  graphics.resize_to_display(canvas)
  session.fit_to(viewport.stage().1)
  viewport.fit(session.world.layout)
  view = viewport.camera.view(vec2(F32(canvas.client_width), F32(canvas.client_height)))
  look = Look { view, focus: highlight.focus, shows_carriers: session.shows_carriers }
  picture.draw(canvas, session.world, look)
}

view Page() {
  <main
    class="dark"
    on.keydown={commands.press(event)}
    on.pointermove={resting_mouse.note_move(event)}
    on.pointerleave={resting_mouse.leave_window(event)}
  >
    <canvas
      role="img"
      aria-label="Runs of colored beads racing round looping tracks"
      tabindex="0"
      class.on-track={highlight.focus.box is not none}
      on.mount={@screen = element}
      on.keydown={viewport.press(event)}
      on.pointerdown={pointer.press(event)}
      on.pointermove={pointer.move(event)}
      on.pointerup={pointer.lift(event)}
      on.pointercancel={pointer.cancel(event)}
      on.pointerleave={resting_mouse.leave(event)}
      on.wheel={pointer.turn_wheel(event)}
      on.contextmenu={event.prevent_default()}
    ></canvas>
    if @has_gpu == true { <SwitchButtons/> }
    <header>
      <h1>"Trains That Pass Through"</h1>
      <p>"Long runs overtake short ones, and both come out whole."</p>
      <p class="hint">"Drag along a track to paint a run. Press a knob to join or split rings."</p>
    </header>
    <div class="stage">
      if @has_gpu == false {
        <p class="alert">"This page needs a browser that has WebGPU."</p>
      }
      if viewport.is_moved {
        <button class="show-all panel" on.click={viewport.reset()}>"Show all"</button>
      }
    </div>
    if @has_gpu != false {
      <Ledger/>
      <Toolbar/>
    }
    if commands.shows_help { <Help/> }
    if typing.is_open { <TextDialog/> }
    <Tooltips/>
    <ToastList/>
  </main>
}

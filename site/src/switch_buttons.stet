// An invisible button lies over each switch's knob, for the pointer, the keyboard and screen
// readers.
import ./layout { Switch, knob_radius }
import ./pointer
import ./resting_mouse
import ./session
import ./switches
import ./viewport

// An element that heard both presses and moves would capture the mouse, and the button would lose
// its click. So the buttons hear the presses.
pub view SwitchButtons() {
  <div
    class="switches"
    on.pointermove={if event.touch { pointer.move(event) }}
    on.pointerup={pointer.lift(event)}
    on.pointercancel={pointer.cancel(event)}
    on.wheel={pointer.turn_wheel(event)}
  >
    for number, switch in session.layout.switches key number {
      <SwitchButton number={number} switch={switch}/>
    }
  </div>
}

view SwitchButton(number: Int, switch: Switch) {
  live at = viewport.camera.to_window(switch.knob())
  live width = max(viewport.camera.scale * knob_radius * 3, 20)

  <button
    class="plain"
    aria-label="Switch {number + 1}"
    aria-pressed={switches.is_thrown(session.yard, switch)}
    data-tip={
      if switches.would_split(session.yard, switch) {
        "Switch {number + 1}: split this ring"
      } else {
        "Switch {number + 1}: join these rings"
      }
    }
    style.left="{@at.x}px"
    style.top="{@at.y}px"
    style.width="{@width}px"
    on.click={session.request(:throw(number))}
    on.pointerdown={pointer.press_knob(event)}
    on.pointerenter={resting_mouse.enter(event, [switch.a.place(), switch.b.place()])}
    on.pointerleave={resting_mouse.leave(event)}
  ></button>
}

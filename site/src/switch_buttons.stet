// An invisible button lies over each switch's knob, for the pointer, the keyboard and screen
// readers.
import ./focus { Focus }
import ./layout { Switch, knob_radius }
import ./session
import ./switches
import ./viewport

pub view SwitchButtons(...div) {
  <div class="switches" ...>
    for number, switch in session.layout.switches key number {
      <SwitchButton number={number} switch={switch}/>
    }
  </div>
}

view SwitchButton(number: Int, switch: Switch) {
  live at = viewport.camera.to_window(switch.knob())
  live width = max(viewport.camera.scale * knob_radius * 3, 20)

  <button
    class="plain"
    aria-label="Switch {number + 1}"
    aria-pressed={switches.is_thrown(session.yard, switch)}
    data-tip={
      if switches.would_split(session.yard, switch) {
        "Split this ring"
      } else {
        "Join these rings"
      }
    }
    style.left="{@at.x}px"
    style.top="{@at.y}px"
    style.width="{@width}px"
    on.click={session.request(:throw(number))}
    on.pointerenter={session.point_out(Focus { rings: [switch.a.place(), switch.b.place()] })}
    on.pointerleave={session.point_out(Focus {})}
  ></button>
}

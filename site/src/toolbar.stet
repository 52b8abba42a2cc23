// The controls along the bottom of the window.
import icons { Icon }
import ./scenes { Scene }
import ./session

pub view Toolbar() {
  <footer class="toolbar">
    <div class="panel group">
      <select aria-label="Layout" value={session.scene} on.change={session.open(value)}>
        for scene in Scene.all { <option value={scene.name}>{scene.title}</option> }
      </select>
    </div>
    <Transport/>
  </footer>
}

view Transport() {
  live label = if session.is_playing { "Pause" } else { "Play" }

  <div class="panel group">
    <button
      class="primary icon"
      aria-label={@label}
      data-tip={@label}
      on.click={session.play_or_pause()}
    >
      <Icon name={if session.is_playing { icons.pause } else { icons.play }}/>
    </button>
    <button class="ghost icon" aria-label="One lap" data-tip="One lap" on.click={session.step()}>
      <Icon name={icons.step_forward}/>
    </button>
    <input
      type="range"
      aria-label="Speed"
      data-tip="Speed"
      min="-8"
      max="16"
      value={session.tempo}
      on.input={session.set_tempo(value)}
    />
    <span class="laps number muted">"Lap {session.laps.with_commas()}"</span>
  </div>
}

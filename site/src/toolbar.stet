// The controls along the bottom of the window.
import icons { Icon }
import ./chimes
import ./pointer
import ./scenes { Scene }
import ./session
import ./viewport

pub view Toolbar() {
  <footer class="toolbar">
    <div class="panel group">
      <select aria-label="Layout" value={session.scene} on.change={session.open(value); viewport.reset()}>
        for scene in Scene.all { <option value={scene.name}>{scene.title}</option> }
      </select>
    </div>
    <Transport/>
    <Tools/>
    <Extras/>
  </footer>
}

view Transport() {
  live label = if session.is_playing { "Pause" } else { "Play" }

  <div class="panel group">
    <button
      class="primary icon"
      aria-label={@label}
      data-tip={@label}
      on.click={session.play_or_pause()}
    >
      <Icon name={if session.is_playing { icons.pause } else { icons.play }}/>
    </button>
    <Button label="One lap" icon={icons.step_forward} on.click={session.step()}/>
    <input
      type="range"
      aria-label="Speed"
      data-tip="Speed"
      min="-8"
      max="16"
      value={session.tempo}
      on.input={session.set_tempo(value)}
    />
    <span class="laps number muted">"Lap {session.laps.with_commas()}"</span>
  </div>
}

view Tools() {
  <div class="panel group">
    <Button
      label="Paint"
      icon={icons.brush}
      aria-pressed={pointer.tool == :paint}
      on.click={pointer.choose(:paint)}
    />
    <Button
      label="Erase"
      icon={icons.eraser}
      aria-pressed={pointer.tool == :erase}
      on.click={pointer.choose(:erase)}
    />
    <Button
      label="Scatter new runs"
      icon={icons.dices}
      on.click={session.request(:scatter(Random.below(1_000_000)))}
    />
    <Button label="Clear the track" icon={icons.trash_2} on.click={session.request(:clear)}/>
  </div>
}

view Extras() {
  <div class="panel group">
    <button
      class="ghost"
      data-tip="Slow down, and watch the rule at work"
      aria-pressed={session.shows_carriers}
      on.click={session.toggle_carriers()}
    >
      "Carriers"
    </button>
    <button class="ghost" data-tip="Throw switches by themselves, without breaking a run" aria-pressed={session.has_signaller} on.click={session.toggle_signaller()}>"Signaller"</button>
    <Button label="Chimes" icon={if chimes.is_on { icons.volume_2 } else { icons.volume_x }} aria-pressed={chimes.is_on} on.click={chimes.toggle()}/>
  </div>
}

view Button(label: Str, icon: icons.Drawing, ...button) {
  <button class="ghost icon" aria-label={label} data-tip={label} ...><Icon name={icon}/></button>
}

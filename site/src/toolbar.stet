// The controls along the bottom of the window.
import icons { Drawing, Icon }
import ./chimes
import ./commands { Command }
import ./pointer
import ./scenes
import ./session

pub view Toolbar() {
  <footer class="toolbar">
    <div class="panel group"><ScenePicker/><Button command={:text} icon={icons.binary}/></div>
    <div class="panel group"><Transport/></div>
    <div class="panel group"><Tools/></div>
    <div class="panel group"><Extras/></div>
  </footer>
}

view ScenePicker() {
  live choices = scenes.presets + if session.scene is :own(_) { [session.scene] } else { [] }

  <select
    aria-label="Layout"
    value={session.scene.name}
    on.change={
      if scenes.presets.first_where(scene => scene.name == value) is some(chosen) {
        session.open(chosen)
      }
    }
  >
    for scene in @choices key scene.name { <option value={scene.name}>{scene.title()}</option> }
  </select>
}

view Transport() {
  live label = if session.is_playing { "Pause" } else { "Play" }

  <button
    class="primary icon"
    aria-label={@label}
    data-tip={@label}
    data-tip-keys={Command.play.keys}
    on.click={commands.run(:play)}
  >
    <Icon name={if session.is_playing { icons.pause } else { icons.play }}/>
  </button>
  <Button command={:step} icon={icons.step_forward}/>
  <input
    type="range"
    aria-label="Speed"
    data-tip="Speed"
    min="-8"
    max="16"
    value={session.tempo}
    on.input={session.set_tempo(value)}
  />
  <span class="laps number muted">"Lap {session.laps.with_commas()}"</span>
}

view Tools() {
  <Button command={:paint} icon={icons.brush} aria-pressed={pointer.tool == :paint}/>
  <Button command={:erase} icon={icons.eraser} aria-pressed={pointer.tool == :erase}/>
  <Button command={:scatter} icon={icons.dices}/>
  <Button command={:clear} icon={icons.trash_2}/>
  <Button command={:undo} icon={icons.undo_2} disabled={not session.can_undo}/>
  <Button command={:redo} icon={icons.redo_2} disabled={not session.can_redo}/>
}

view Extras() {
  <Toggle
    command={:carriers}
    is_on={session.shows_carriers}
    tip="Slow down, and watch the rule at work"
  />
  <Toggle
    command={:signaller}
    is_on={session.has_signaller}
    tip="Have the switches thrown for you, without breaking a run"
  />
  <Button
    command={:chimes}
    icon={if chimes.is_on { icons.volume_2 } else { icons.volume_x }}
    aria-pressed={chimes.is_on}
  />
  <Button command={:help} icon={icons.circle_question_mark}/>
}

view Button(command: Command, icon: Drawing, ...button) {
  <button
    class="ghost icon"
    aria-label={command.label}
    data-tip={command.label}
    data-tip-keys={command.keys}
    on.click={commands.run(command)}
    ...
  >
    <Icon name={icon}/>
  </button>
}

view Toggle(command: Command, is_on: Bool, tip: Str) {
  <button
    class="ghost"
    aria-pressed={is_on}
    data-tip={tip}
    data-tip-keys={command.keys}
    on.click={commands.run(command)}
  >
    {command.label}
  </button>
}

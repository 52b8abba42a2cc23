// What the toolbar and the keys can do. One table names them all, so the two can't disagree.
import widgets/shortcuts
import ./chimes
import ./keyboard
import ./pointer
import ./session
import ./typing

pub table Command | label: Str                        | keys: Str {
  play            | "Play or pause"                   | "p"
  step            | "One lap"                         | "n"
  paint           | "Paint"                           | "b"
  erase           | "Erase"                           | "e"
  dab             | "Paint or erase at the brush"     | "k"
  brush_back      | "Move the brush back"             | "j"
  brush_on        | "Move the brush on"               | "l"
  next_ring       | "Move the brush to the next ring" | "i"
  straighten      | "Straighten"                      | "u"
  scatter         | "Scatter new runs"                | "r"
  clear           | "Clear the track"                 | "x"
  undo            | "Undo"                            | "z"
  redo            | "Redo"                            | "y"
  text            | "Text"                            | "t"
  carriers        | "Carriers"                        | "c"
  signaller       | "Signaller"                       | "s"
  chimes          | "Chimes"                          | "m"
  help            | "How it works"                    | "?"
}

pub live with_keys =
  Command.all.map(id => shortcuts.Command { id, label: id.label, keys: shortcuts.Keys(id.keys) })

pub var shows_help = false
var listener = shortcuts.Listener()

pub fn run(command: Command) {
  match command {
    :play => session.play_or_pause()
    :step => session.step()
    :paint => pointer.choose(:paint)
    :erase => pointer.choose(:erase)
    :dab => keyboard.dab()
    :brush_back => keyboard.move_brush(-1)
    :brush_on => keyboard.move_brush(1)
    :next_ring => keyboard.visit_next_ring()
    :straighten => if session.can_straighten { session.request(:straighten) }
    :scatter => session.request(:scatter(Random.below(1_000_000)))
    :clear => session.request(:clear)
    // A drag that's under way was aimed at the track that has just gone.
    :undo => if session.undo() { pointer.let_go() }
    :redo => if session.redo() { pointer.let_go() }
    :text => typing.open()
    :carriers => session.toggle_carriers()
    :signaller => session.toggle_signaller()
    :chimes => chimes.toggle()
    :help => @shows_help = not @shows_help
  }
}

// The only field that takes typing is in a dialog, which keeps its keys to itself. The list of
// layouts counts as a field, but there the R that scatters would choose Rosette.
pub fn press(event: KeyEvent) {
  if @listener.press(KeyEvent { ..event, in_text_field: false }, @with_keys) is some(command) {
    run(command)
  }
}

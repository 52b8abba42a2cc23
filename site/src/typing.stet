// The Text dialog, where a world is shown as text, and another can be typed, copied or sent as a
// link.
import browser
import widgets/dialog { Dialog }
import ./links
import ./notation
import ./pointer
import ./session
import ./text_field { TextField }

type Message = done(Text) | refused(Text)

pub var is_open = false
var field = TextField()

// What came of the latest button, until the text is changed.
var message: Message? = none

pub fn open() {
  pointer.let_go()
  session.come_to_rest()
  @field.open(notation.write(session.world.snapshot()))
  (@is_open, @message) = (true, none)
}

// Any typing stays in the field.
pub fn close() { @is_open = false }

fn drop_and_close() {
  @field.drop_typing()
  close()
}

fn load() {
  session.load(@field.text) catch problem {
    @message = :refused(problem.explain())
    return
  }

  drop_and_close()
}

fn copy_link() {
  snapshot = notation.parse(@field.text) catch problem {
    @message = :refused(problem.explain())
    return
  }

  copy_out("link", links.address_for(snapshot))
}

action copy_out(noun: Text, contents: Text) {
  restart if running

  @message = if await Clipboard.write(contents) {
    :done("The {noun} is copied.")
  } else {
    :refused("This browser wouldn't copy the {noun}.")
  }
}

pub view TextDialog() {
  <Dialog class="typing" aria-label="The track as text" on.close={close()}>
    <h2>"The track as text"</h2>
    <p class="muted">
      "Each ring has a line, with 1 for a ball and 0 for an empty box. Write those lines alone to make wheels of your own."
    </p>
    if @field.has_earlier_typing() {
      <p class="unloaded" role="status">
        "This is what you typed before, and it isn't loaded. Close drops it."
      </p>
    }
    <NumberedField/>
    if @message is some(:refused(why)) { <p class="alert danger" role="alert">{why}</p> }
    <p class="muted" role="status">
      if @message is some(:done(what)) { {what} }
    </p>
    <footer>
      <button on.click={copy_out("text", @field.text)}>"Copy text"</button>
      <button on.click={copy_link()}>"Copy link"</button>
      <button on.click={drop_and_close()}>"Close"</button>
      <button class="primary" on.click={load()}>"Load"</button>
    </footer>
  </Dialog>
}

// The field lies over an unseen copy of its lines, which wrap as its own do. So each number stays
// beside the row where its line begins, and the two scroll as one.
view NumberedField() {
  <div class="numbered">
    <div class="lines" aria-hidden="true">
      for index, line in @field.text.split('\n').list() key index {
        <div><b>{index + 1}</b><span>{line}</span></div>
      }
    </div>
    <textarea
      aria-label="Track"
      autofocus
      autocapitalize="off"
      autocomplete="off"
      autocorrect="off"
      spellcheck="false"
      value={edit @field.text}
      on.input={@message = none}
    ></textarea>
  </div>
}

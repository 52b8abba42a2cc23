// The field in which a world is shown as text, and another can be typed.
import widgets/dialog { Dialog }
import ./notation
import ./pointer
import ./session

pub var is_open = false
var text = ""

// What came of the latest button, until the text is changed.
var complaint: Text? = none

pub fn open() {
  pointer.let_go()
  session.come_to_rest()
  (@is_open, @text, @complaint) = (true, notation.write(session.snapshot), none)
}

fn load() {
  session.load(@text) catch problem {
    @complaint = problem.explain()
    return
  }

  @is_open = false
}

pub view TextDialog() {
  <Dialog class="typing" aria-label="The track as text" on.close={@is_open = false}>
    <h2>"The track as text"</h2>
    <p class="muted">
      "Each ring has a line, with 1 for a ball and 0 for an empty box. Write those lines alone to make wheels of your own."
    </p>
    <textarea
      aria-label="Track"
      autofocus
      autocapitalize="off"
      autocomplete="off"
      autocorrect="off"
      spellcheck="false"
      value={edit @text}
      on.input={@complaint = none}
    ></textarea>
    if @complaint is some(complaint) { <p class="alert danger" role="alert">{complaint}</p> }
    <footer>
      <button on.click={@is_open = false}>"Close"</button>
      <button class="primary" on.click={load()}>"Load"</button>
    </footer>
  </Dialog>
}

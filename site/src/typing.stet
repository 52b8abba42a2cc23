// The field in which a world is shown as text, and another can be typed, copied or sent as a link.
import browser
import router
import widgets/dialog { Dialog }
import widgets/toasts
import ./links
import ./notation
import ./pointer
import ./session
import ./tab_storage

type Message = done(Text) | refused(Text)

pub var is_open = false
var text = ""

// The world's own text, as of when the field was last opened. Any other is the person's typing, and
// stays in the field until it's loaded or dropped.
var world_text = ""
var opened_with_typing = false

// What came of the latest button, until the text is changed.
var message: Message? = none

pub fn open() {
  pointer.let_go()
  session.come_to_rest()
  now = notation.write(session.world.snapshot())
  if @text == @world_text { @text = now }
  (@is_open, @world_text, @opened_with_typing, @message) = (true, now, @text != now, none)
}

fn drop_and_close() { (@is_open, @text) = (false, @world_text) }

fn load() {
  session.load(@text) catch problem {
    @message = :refused(problem.explain())
    return
  }

  drop_and_close()
}

fn copy_link() {
  snapshot = notation.parse(@text) catch problem {
    @message = :refused(problem.explain())
    return
  }

  copy_out("link", "{window.origin}{bare_address()}#{links.fragment_for(snapshot)}")
}

action copy_out(noun: Text, contents: Text) {
  restart if running

  @message = if await Clipboard.write(contents) {
    :done("The {noun} is copied.")
  } else {
    :refused("This browser wouldn't copy the {noun}.")
  }
}

// A browser opens the page at addresses that an Href can't hold, so those are respelled. If that
// fails, the page is always at the top of its site.
fn bare_address() -> Href {
  var bare = router.url.cut('#').0.replace("\\", "%5C")
  while bare.starts_with("//") { bare.replace_range(0, 1, "") }
  Href.on_this_site(bare) else "/"
}

// A link is taken out of the address once it's been read, or a reload would load it again.
task follow_link {
  run while router.fragment() != ""

  (linked, came_with_page) = (links.text_in(router.fragment()), router.arrival == :loaded)
  router.replace(bare_address())
  tab_storage.open_link(linked, came_with_page) catch problem {
    toasts.show("This link can't be loaded. {problem.reason}", kind: :warning, duration: 10s)
    return
  }

  pointer.let_go()
  @is_open = false
}

pub view TextDialog() {
  <Dialog class="typing" aria-label="The track as text" on.close={@is_open = false}>
    <h2>"The track as text"</h2>
    <p class="muted">
      "Each ring has a line, with 1 for a ball and 0 for an empty box. Write those lines alone to make wheels of your own."
    </p>
    if @opened_with_typing and @text != @world_text {
      <p class="unloaded" role="status">
        "This is what you typed before, and it isn't loaded. Close drops it."
      </p>
    }
    <NumberedField/>
    if @message is some(:refused(why)) { <p class="alert danger" role="alert">{why}</p> }
    <p class="muted" role="status">
      if @message is some(:done(what)) { {what} }
    </p>
    <footer>
      <button on.click={copy_out("text", @text)}>"Copy text"</button>
      <button on.click={copy_link()}>"Copy link"</button>
      <button on.click={drop_and_close()}>"Close"</button>
      <button class="primary" on.click={load()}>"Load"</button>
    </footer>
  </Dialog>
}

// The field lies over an unseen copy of its lines, which wrap as its own do. So each number stays
// beside the row where its line begins, and the two scroll as one.
view NumberedField() {
  <div class="numbered">
    <div class="lines" aria-hidden="true">
      for index, line in @text.split('\n').list() key index {
        <div><b>{index + 1}</b><span>{line}</span></div>
      }
    </div>
    <textarea
      aria-label="Track"
      autofocus
      autocapitalize="off"
      autocomplete="off"
      autocorrect="off"
      spellcheck="false"
      value={edit @text}
      on.input={@message = none}
    ></textarea>
  </div>
}

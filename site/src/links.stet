// Writing a link, and following one. It has a world in the part of an address that follows the #,
// which no server is sent.
import browser
import router
import widgets/toasts
import ./notation
import ./pointer
import ./tab_storage
import ./typing
import ./world { Snapshot }

pub fn address_for(snapshot: Snapshot) -> Text {
  "{window.origin}{bare_address()}#{fragment_for(snapshot)}"
}

// It's the text in the page's own form, which gives the sizes before the rings. So a link that has
// been cut short is refused, and isn't taken for a smaller wheel.
fn fragment_for(snapshot: Snapshot) -> Text {
  notation.write(snapshot).replace(": ", ":").replace(" ", "+").replace("\n", "/")
}

fn text_in(fragment: Str) -> Text { fragment.replace("+", " ").replace("/", "\n") }

// A browser opens the page at addresses that an Href can't hold, so those are respelled. If that
// fails, the page is always at the top of its site.
fn bare_address() -> Href {
  var bare = router.url.cut('#').0.replace("\\", "%5C")
  while bare.starts_with("//") { bare.replace_range(0, 1, "") }
  Href.on_this_site(bare) else "/"
}

// A link is taken out of the address once it's been read, or a reload would load it again.
task follow_link {
  run while router.fragment() != ""

  (linked, came_with_page) = (text_in(router.fragment()), router.arrival == :loaded)
  router.replace(bare_address())
  tab_storage.open_link(linked, came_with_page) catch problem {
    toasts.show("This link can't be loaded. {problem.reason}", kind: :warning, duration: 10s)
    return
  }

  pointer.let_go()
  typing.close()
}

// A world in the part of an address that follows the #, which no server is sent.
import ./notation
import ./world { Snapshot }

// It's the text in the page's own form, which gives the sizes before the rings. So a link that has
// been cut short is refused, and isn't taken for a smaller wheel.
pub fn fragment_for(snapshot: Snapshot) -> Text {
  notation.write(snapshot).replace(": ", ":").replace(" ", "+").replace("\n", "/")
}

pub fn text_in(fragment: Str) -> Text { fragment.replace("+", " ").replace("/", "\n") }

// Typing a track into Text, and reading one back. Each has a slash for a new line.
import test_tabs { BrowserTab, wait }
import ./texts { lines, with_slashes }

// Replaces what's in the field.
pub fn enter(tab: BrowserTab, text: Str) {
  tab.type("Track", "")
  tab.paste("Track", lines(text))
}

pub fn load_text(tab: BrowserTab, text: Str) {
  tab.click("Text")
  enter(tab, text)
  tab.click("Load")
  wait(50ms)
  expect not tab.is_visible("Track")
}

pub fn text_shown(tab: BrowserTab) -> Text {
  tab.click("Text")
  shown = tab.value("Track")
  tab.click("Close")
  with_slashes(shown)
}

// What becomes of typing in Text that hasn't been loaded.
import test_tabs { BrowserTab, css, wait }
import ./notation { lines, one_ring }
import ./typing { enter, open_one_ring, press_and_wait }

with test_tabs

const pattern = "1101100000000"

fn says_unloaded(tab: BrowserTab) -> Bool {
  tab.has_text(css(".typing"), "isn't loaded. Close drops it.")
}

fn press_outside(tab: BrowserTab) {
  tab.point_at(css(".typing"), -8.0, 20.0)
  tab.pointer_down()
  tab.pointer_up()
}

test "Escape and a press outside keep what was typed, until Close drops it" {
  set_time_limit(5m)
  tab = open_one_ring()
  tab.click("Text")
  enter(tab, pattern)
  for is_escape in [true, false] {
    if is_escape { tab.press("escape") } else { press_outside(tab) }
    expect not tab.is_visible("Track") and tab.texts(css(".run")) == ["7", "4", "2", "1"]
    tab.click("Text")
    expect tab.value("Track") == pattern and says_unloaded(tab)
  }

  tab.click("Close")
  tab.click("Text")
  expect tab.value("Track") == lines(one_ring) and not says_unloaded(tab)
  tab.press("escape")
  press_and_wait(tab, "One lap")
  tab.click("Text")
  expect tab.value("Track").contains("lap: 1") and not says_unloaded(tab)
}

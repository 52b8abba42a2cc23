// The keys' brush, while a mouse lies still and the page shifts under it.
import test_tabs { BrowserTab, css, wait }
import ./keyboard { press_each }
import ./looking { open_page, open_scene }
import ./notation { zeros }
import ./typing { text_shown }

with test_tabs

// Each key gets some frames, in which the browser finds what's under the mouse now.
fn type_slowly(tab: BrowserTab, keys: Str) {
  for key in keys.words() { press_each(tab, key) }
}

// The rings' lines in Text.
fn ring_lines(tab: BrowserTab) -> List<Text> {
  text_shown(tab).split_text(" / ").list()[3..].map(line => Text(line))
}

test "a mouse on a row that Clear shrinks leaves the brush on its ring" {
  set_time_limit(5m)
  tab = open_page()
  tab.resize(1280, 720)
  tab.click("Pause")
  wait(400ms)
  tab.point_at(css("main"), 1150.0, 190.0)
  expect tab.texts(css(".ledger .lit small")) == ["34 balls in 120 boxes"]
  type_slowly(tab, "i i l l x k l k l k")
  expect ring_lines(tab) == [zeros(80), "00111{zeros(35)}", zeros(120), zeros(40), zeros(120)]
}

test "a mouse at the edge of a row that painting moves leaves the brush in its box" {
  set_time_limit(5m)
  tab = open_scene(:eight)
  tab.resize(1280, 720)
  for label in ["Clear the track", "Straighten"] { tab.click(label) }
  wait(400ms)
  tab.point_at(css(".ledger li:nth-child(2)"), 100.0, 1.0)
  type_slowly(tab, "l l l l l l k l k l k l k")
  expect ring_lines(tab) == ["000001111{zeros(63)}", zeros(56)]
}

// The page's buttons and keys, and what its panels say.
import test_tabs { BrowserTab, TestColor, css, wait }

// Clicks them all, and then waits once. While the world is paused, a lap takes under 400ms.
pub fn click_and_wait(tab: BrowserTab, labels: [Str], time: Duration) {
  for label in labels { tab.click(label) }
  wait(time)
}

// The keys are written with spaces between them.
pub fn type_keys(tab: BrowserTab, keys: Str) {
  for key in keys.words() { tab.press(key) }
  wait(50ms)
}

// The layout, the lap, each ring's row and the tray, as the panels give them.
pub fn summary(tab: BrowserTab) -> Text {
  "{tab.value("Layout")} | {tab.texts(css(".ledger li, .tally, .laps")).join(" | ")}"
}

// The color behind a number in the ledger. Its style reads "background-color: rgb(1, 2, 3);".
pub fn chip_color(tab: BrowserTab, length: Int) -> TestColor {
  style = tab.attribute(css(".run", text: "{length}"), "style") else ""
  numbers = style.replace("background-color: rgb(", "").replace(");", "").split_text(", ")
  [r, g, b] = numbers.list().filter_map(number => number.to_int()) else panic("can't read {style}")
  TestColor { r, g, b }
}

pub fn fits_phone(tab: BrowserTab, target: Str) -> Bool {
  box = tab.bounding_box(target)
  box.x >= 0.0 and box.y >= 0.0 and box.x + box.width <= 390.0 and box.y + box.height <= 844.0
}

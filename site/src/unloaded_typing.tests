// What becomes of typing in Text that hasn't been loaded.
import random
import test_tabs { BrowserTab, css, open_tab }
import ./test_helpers/browser_tabs { open_one_ring, reload }
import ./test_helpers/panels { click_and_wait }
import ./test_helpers/text_dialog { enter }
import ./test_helpers/texts { Track, lines, link_to, my_track, one_ring }

with test_tabs

fn says_unloaded(tab: BrowserTab) -> Bool {
  tab.has_text(css(".typing"), "isn't loaded. Close drops it.")
}

fn press_outside(tab: BrowserTab) {
  tab.point_at(css(".typing"), -8.0, 20.0)
  tab.pointer_down()
  tab.pointer_up()
}

test "Escape and a press outside keep what was typed, until Close drops it" {
  set_time_limit(5m)
  tab = open_one_ring()
  tab.click("Text")
  enter(tab, my_track)
  for is_escape in [true, false] {
    if is_escape { tab.press("escape") } else { press_outside(tab) }
    expect not tab.is_visible("Track") and tab.texts(css(".run")) == ["7", "4", "2", "1"]
    tab.click("Text")
    expect tab.value("Track") == my_track and says_unloaded(tab)
  }

  tab.click("Close")
  tab.click("Text")
  expect tab.value("Track") == lines(one_ring) and not says_unloaded(tab)
  tab.press("escape")
  click_and_wait(tab, ["One lap"], 400ms)
  tab.click("Text")
  expect tab.value("Track").contains("lap: 1") and not says_unloaded(tab)
}

test "my typing outlasts a change of layout and an Undo, but not a reload" {
  set_time_limit(5m)
  tab = open_one_ring()
  tab.click("Text")
  enter(tab, my_track)
  tab.press("escape")
  tab.type("Layout", "Figure of eight")
  click_and_wait(tab, ["Undo", "Text"], 50ms)
  expect tab.value("Track") == my_track and says_unloaded(tab)

  tab.press("escape")
  reload(tab)
  tab.click("Text")
  expect tab.value("Track") == lines(one_ring) and not says_unloaded(tab)
}

// `track` is what it would load, or none if it would be refused.
data Typed { text: Text, track: Track? = none }

test "however Text is left, only Close or a Load that succeeds drops my typing" {
  set_time_limit(5m)
  var dice = random.new(each(1..=3)), track = Track { size: 9 }, typed: Typed? = none
  tab = open_tab(link_to(track))
  for _ in 0..40 {
    tab.press("t")
    expect tab.value("Track") == lines(typed?.text else track.text())
    expect says_unloaded(tab) == (typed is not none and typed?.track != track)

    other = Track { size: dice.between(3, 7) }
    if dice.chance(0.5) {
      entered = match dice.below(5) {
        0 => Typed { text: "" }
        1 => Typed { text: "11" }
        2 => Typed { text: track.text(), track }
        else => Typed { text: other.text(), track: other }
      }

      enter(tab, entered.text)
      typed = entered
    }

    // A field that has just the world's own text keeps nothing.
    if typed?.track == track { typed = none }
    match dice.below(6) {
      0 => {
        tab.click("Close")
        typed = none
      }
      1 | 2 => {
        tab.click("Load")
        if typed?.track is some(loaded) { (track, typed) = (copy loaded, none) }
        if typed is not none { tab.press("escape") }
      }
      3 => {
        tab.visit(link_to(other))
        track = copy other
      }
      else => tab.press("escape")
    }

    expect not tab.is_visible("Track")
    if dice.chance(0.3) {
      tab.press("n")
      track.lap += 1
    }
  }
}

import test_tabs { css, wait }
import ./test_helpers/browser_tabs { open_scene }

with test_tabs

test "the keys do what the buttons do, and the help lists them" {
  set_time_limit(5m)
  tab = open_scene(:overtaking)
  tab.focus("One lap")
  for key in ["n", "e", "x"] {
    tab.press(key)
    wait(400ms)
  }

  expect tab.texts(css(".laps")) == ["Lap 1"]
  expect tab.attribute("Erase", "aria-pressed") == "true"
  expect tab.texts(css(".tally")) == ["0 on the track, 200 in the tray"]
  tab.press("r")
  wait(50ms)
  expect tab.count(css(".run")) >= 2

  tab.press("?")
  expect tab.is_visible("The box-ball system") and tab.has_text(css(".help"), "Scatter new runs")
  tab.click("Close")
  expect not tab.is_visible("The box-ball system")
}

test "R scatters runs on the layout that has just been chosen" {
  set_time_limit(5m)
  tab = open_scene(:overtaking)
  tab.click("Clear the track")
  wait(2s)
  tab.press_in("Layout", "r")
  wait(50ms)
  expect tab.value("Layout") == "overtaking"
  expect tab.count(css(".run")) >= 2
}

test "the shortcuts work whichever control has the focus" {
  set_time_limit(5m)
  tab = open_scene(:eight)
  var has_reached_layouts = false
  tab.focus("Switch 1")
  for _ in 0..30 {
    tab.press("e")
    expect tab.attribute("Erase", "aria-pressed") == "true"
    tab.press("b")
    expect tab.attribute("Paint", "aria-pressed") == "true"
    if tab.is_focused("Layout") { has_reached_layouts = true }
    if tab.is_focused("How it works") { break }
    tab.press("tab")
  }

  expect has_reached_layouts and tab.is_focused("How it works")
}

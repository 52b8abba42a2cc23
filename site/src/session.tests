import test_tabs { css, wait }
import ./looking { open_page, open_scene }

with test_tabs

test "an edit that's still waiting is dropped when another layout is chosen" {
  set_time_limit(5m)
  tab = open_page()
  tab.click("Pause")
  tab.click("Switch 8")
  tab.click("Clear the track")
  tab.type("Layout", "One ring")
  wait(200ms)
  expect tab.texts(css(".run")) == ["7", "4", "2", "1"]
}

test "the signaller stays on in another layout, and stops when it's turned off" {
  set_time_limit(5m)
  tab = open_scene(:overtaking)
  tab.set_frame_rate(15)
  tab.click("Signaller")
  tab.type("Layout", "Figure of eight")
  tab.click("Clear the track")
  wait(100ms)
  tab.click("One lap")
  wait(500ms)
  expect tab.count(css(".ledger li")) == 2

  // On an empty track, it would throw the switch again at lap 9.
  tab.click("Signaller")
  for _ in 0..9 { tab.click("One lap") }
  wait(3500ms)
  expect tab.texts(css(".laps")) == ["Lap 10"]
  expect tab.count(css(".ledger li")) == 2
}

test "carriers can be paused in mid-lap, but trains finish it" {
  set_time_limit(5m)
  tab = open_scene(:overtaking)
  tab.set_frame_rate(15)
  tab.click("Carriers")
  tab.type("Speed", "8")
  tab.click("Play")
  wait(1s)
  tab.click("Pause")
  wait(2s)
  expect tab.texts(css(".laps")) == ["Lap 0"]
  tab.click("Carriers")
  wait(1s)
  expect tab.texts(css(".laps")) == ["Lap 1"]
}

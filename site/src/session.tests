import random
import test_tabs { css, wait }
import ./test_helpers/browser_tabs { open_page, open_scene }
import ./test_helpers/pointing { drag_over }
import ./world { World }

with test_tabs

test "an edit that's still waiting is dropped when another layout is chosen" {
  set_time_limit(5m)
  tab = open_page()
  tab.click("Pause")
  tab.click("Switch 8")
  tab.click("Clear the track")
  tab.type("Layout", "One ring")
  wait(200ms)
  expect tab.texts(css(".run")) == ["7", "4", "2", "1"]
}

test "the signaller stays on in another layout, and stops when it's turned off" {
  set_time_limit(5m)
  tab = open_scene(:overtaking)
  tab.set_frame_rate(15)
  tab.click("Signaller")
  tab.type("Layout", "Figure of eight")
  tab.click("Clear the track")
  wait(100ms)
  tab.click("One lap")
  wait(500ms)
  expect tab.count(css(".ledger li")) == 2

  // On an empty track, it would throw the switch again at lap 9.
  tab.click("Signaller")
  for _ in 0..9 { tab.click("One lap") }
  wait(3500ms)
  expect tab.texts(css(".laps")) == ["Lap 10"]
  expect tab.count(css(".ledger li")) == 2
}

test "carriers can be paused in mid-lap, but trains finish it" {
  set_time_limit(5m)
  tab = open_scene(:overtaking)
  tab.set_frame_rate(15)
  tab.click("Carriers")
  tab.type("Speed", "8")
  tab.click("Play")
  wait(1s)
  tab.click("Pause")
  wait(2s)
  expect tab.texts(css(".laps")) == ["Lap 0"]
  tab.click("Carriers")
  wait(1s)
  expect tab.texts(css(".laps")) == ["Lap 1"]
}

test "whatever came before it, a refusal leaves one notice, which is its own" {
  set_time_limit(5m)
  (tab, eight) = (open_scene(:eight), World(:eight))
  tab.click("Clear the track")

  // One more ball would be half of the ring, and 30 of the 63 are on the small wheel.
  for (from, to) in [(105, 119), (120, 78), (10, 26), (27, 42)] { drag_over(tab, eight, from, to) }
  tab.set_frame_rate(20)
  var dice = random.new(1)
  for _ in 0..24 {
    reason = if dice.chance(0.5) {
      tab.click("Switch 1")
      "30 balls in a ring of 56 boxes"
    } else {
      drag_over(tab, eight, 50, 55)
      "64 balls in a ring of 128 boxes"
    }

    wait(300ms)
    expect tab.texts(css(".toast")).map(notice => notice.contains(reason)) == [true]
    match dice.below(3) {
      0 => tab.click("Dismiss")
      1 => wait(500ms)
      else => {}
    }
  }

  tab.point_at(css("canvas"), 380.0, 110.0)
  wait(6s)
  expect tab.count(css(".toast")) == 0
}

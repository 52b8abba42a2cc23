import test_tabs { css, wait }
import ./test_helpers/browser_tabs { open_page, open_scene }
import ./test_helpers/pointing { drag_over }

// A run of six is an octave below a single ball.
expect hertz_of(6) == hertz_of(1) / 2.0
expect hertz_of(13) < hertz_of(12) and hertz_of(200) == hertz_of(13)

test "the world runs on with its chimes turned on" with test_tabs {
  set_time_limit(5m)
  tab = open_page()
  tab.set_frame_rate(15)
  expect tab.attribute("Chimes", "aria-pressed") == "false"
  tab.click("Chimes")
  wait(2s)
  expect tab.attribute("Chimes", "aria-pressed") == "true"
  expect tab.texts(css(".laps")) == ["Lap 3"]
}

// Its clock goes on a second each time that it's read, so no note is dropped for coming too soon.
type Ear { notes: List<Text> = [], is_awake: Bool = false, clock: F64 = 0.0 }

Ear is Speaker {
  fn wake(edit self) { @is_awake = true }

  fn seconds(edit self) -> F64? {
    @clock += 1.0
    if @is_awake { @clock } else { none }
  }

  fn strike(edit self, hertz: F64) { @notes.push(hertz.to_fixed(1)) }
}

test "an overtaking sounds both runs' notes once, and only while the chimes are on"
    with test_tabs, Speaker = Ear {} {
  set_time_limit(5m)
  (tab, world) = (open_scene(:overtaking), World(:overtaking))
  tab.click("Clear the track")
  drag_over(tab, world, 0, 2)
  drag_over(tab, world, 10, 10)

  // After two presses they're off again, but the speaker is awake.
  presses = each(0, 1, 2)
  for _ in 0..presses { tab.click("Chimes") }
  tab.set_frame_rate(20)
  for lap in 1..=10 {
    tab.click("One lap")
    wait(450ms)
    expect tab.texts(css(".laps")) == ["Lap {lap}"]
    expect Speaker.notes == if presses == 1 and lap >= 4 { ["784.0", "1046.5"] } else { [] }
  }
}

import test_tabs { css, wait }
import ./looking { open_page }

// A run of six is an octave below a single ball.
expect hertz_of(6) == hertz_of(1) / 2.0
expect hertz_of(13) < hertz_of(12) and hertz_of(200) == hertz_of(13)

test "the world runs on with its chimes turned on" with test_tabs {
  set_time_limit(5m)
  tab = open_page()
  tab.set_frame_rate(15)
  expect tab.attribute("Chimes", "aria-pressed") == "false"
  tab.click("Chimes")
  wait(2s)
  expect tab.attribute("Chimes", "aria-pressed") == "true"
  expect tab.texts(css(".laps")) == ["Lap 3"]
}

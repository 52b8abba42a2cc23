import test_tabs { BrowserTab, css, wait }
import ./scenes { Scene }
import ./test_helpers/browser_tabs { open_scene }
import ./test_helpers/pixels { brightness, color_at, draw_frame }
import ./test_helpers/pointing { pixel_of }

with test_tabs

test "a click on a knob splits a ring, and another joins it again" {
  set_time_limit(5m)
  tab = open_scene(:eight)
  layout = Scene.eight.layout()
  switch = layout.switches[0]
  face = switch.knob() + switch.heading().perpendicular() * 0.58
  straight_track = switch.a.point(0) + (switch.a.point(0) - switch.center()) * (0.585 / 0.95)
  draw_frame(tab)
  expect tab.texts(css(".ledger small")) == ["29 balls in 128 boxes"]
  expect tab.attribute("Switch 1", "aria-pressed") == "true"
  expect brightness(color_at(tab, layout, face)) > 200
  rail_when_thrown = color_at(tab, layout, straight_track)

  (x, y) = pixel_of(tab, layout, switch.knob())
  tab.point_at(css("main"), x, y)
  tab.pointer_down()
  tab.pointer_up()
  wait(400ms)
  draw_frame(tab)
  expect tab.count(css(".ledger li")) == 2
  expect tab.attribute("Switch 1", "aria-pressed") == "false"
  expect brightness(color_at(tab, layout, face)) < 90
  expect color_at(tab, layout, straight_track).r > rail_when_thrown.r + 60

  tab.click("Switch 1")
  wait(50ms)
  expect tab.texts(css(".run")) == ["8", "6", "5", "4", "3", "2", "1"]
}

test "the signaller throws the switch by itself" {
  set_time_limit(5m)
  tab = open_scene(:eight)
  tab.click("Clear the track")
  tab.click("Signaller")
  wait(50ms)
  expect tab.count(css(".ledger li")) == 1
  tab.click("One lap")
  wait(500ms)
  expect tab.count(css(".ledger li")) == 2
}

fn thrown(tab: BrowserTab) -> List<Int> {
  List
    .filled_by(8, k => k + 1)
    .filter(number => tab.attribute("Switch {number}", "aria-pressed") == "true")
}

test "each knob throws its own switch, and shows that it has" {
  set_time_limit(5m)
  (tab, layout) = (open_scene(:junction), Scene.junction.layout())
  tab.click("Clear the track")
  var wanted: List<Int> = [1, 8]
  for number in [3, 8, 5, 2, 1, 7, 4, 6] {
    (x, y) = pixel_of(tab, layout, layout.switches[number - 1].knob())
    tab.point_at(css("main"), x, y)
    tab.pointer_down()
    tab.pointer_up()
    wait(50ms)
    wanted = if wanted.has(number) {
      wanted.filter(other => other != number)
    } else {
      (wanted + [number]).sorted()
    }

    expect thrown(tab) == wanted
  }

  tab.point_at(css("canvas"), 380.0, 110.0)
  wait(400ms)
  draw_frame(tab)
  for k, switch in layout.switches {
    face = switch.knob() + switch.heading().perpendicular() * 0.58
    expect (brightness(color_at(tab, layout, face)) > 200) == wanted.has(k + 1)
  }
}

test "a knob's tip gives its number, and says whether it would join or split" {
  set_time_limit(5m)
  tab = open_scene(:junction)
  expect tab.attribute("Switch 1", "data-tip") == "Switch 1: split this ring"
  expect tab.attribute("Switch 3", "data-tip") == "Switch 3: join these rings"
}

test "pointing at a knob picks out the rings on both sides of it" {
  set_time_limit(5m)
  tab = open_scene(:junction)
  tab.hover("Switch 3")
  expect tab.texts(css(".ledger .lit small")) == ["23 balls in 80 boxes", "34 balls in 120 boxes"]
  tab.point_at(css("canvas"), 380.0, 110.0)
  expect tab.count(css(".ledger .lit")) == 0
}

test "a knob that's pressed in mid-lap does what its tip said, even with the signaller on" {
  set_time_limit(5m)
  tab = open_scene(:eight)
  tab.click("Clear the track")
  tab.click("Signaller")
  tab.click("Play")
  wait(200ms)
  expect tab.attribute("Switch 1", "data-tip") == "Switch 1: split this ring"
  tab.click("Switch 1")
  wait(200ms)
  expect tab.count(css(".ledger li")) == 2
}

test "a mouse that slips on a knob still throws it, and moves nothing else" {
  set_time_limit(5m)
  (tab, layout) = (open_scene(:eight), Scene.eight.layout())
  (x, y) = pixel_of(tab, layout, layout.switches[0].knob())
  tab.point_at(css("main"), x - 5.0, y)
  tab.pointer_down()
  for slip in [-2.0, 1.0, 5.0] { tab.point_at(css("main"), x + slip, y) }
  tab.pointer_up()
  wait(50ms)
  expect tab.attribute("Switch 1", "aria-pressed") == "false"
  expect not tab.is_visible("Show all")
}

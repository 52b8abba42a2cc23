// The eraser in mid-lap, when the beads aren't where the lap will leave them.
import random
import shading { Vec2 }
import test_tabs { BrowserTab, css, wait }
import ./brush
import ./draw/carriers
import ./draw/trains
import ./test_helpers/browser_tabs { open_scene }
import ./test_helpers/pixels { balls_shown }
import ./test_helpers/places { boxes, places_of_balls }
import ./test_helpers/pointing { drag_over, move_mouse, pixel_of, point_at_box, touch }
import ./world { World }

with test_tabs

type Hand = mouse | finger

fn put_down(tab: BrowserTab, world: World, point: Vec2, hand: Hand) {
  if hand == :finger { return touch(tab, world, point) }
  move_mouse(tab, world, point)
  tab.pointer_down()
}

// The world stands still until then, so it's paused first, and goes no further.
fn pause_and_lift(tab: BrowserTab, hand: Hand) {
  wait(150ms)
  if tab.is_visible("Pause") { tab.press("p") }
  if hand == :finger { tab.finger_up() } else { tab.pointer_up() }
  wait(150ms)
}

// One ring with balls in 10 to 16, and the eraser in hand.
fn open_run_of_seven() -> (BrowserTab, World) {
  (tab, world) = (open_scene(:overtaking), World(:overtaking))
  tab.click("Clear the track")
  drag_over(tab, world, 10, 16)
  tab.click("Erase")
  tab.type("Speed", "0")
  (tab, world)
}

test "the eraser takes the gliding bead that it's pressed on" {
  set_time_limit(5m)
  hand = each(Hand.mouse, Hand.finger)
  (tab, world) = open_run_of_seven()
  tab.click("Play")
  wait(250ms)

  // The front bead has gone a quarter of the way from box 16 to box 23.
  put_down(tab, world, world.layout.point(18, 0.25, []), hand)
  pause_and_lift(tab, hand)
  expect tab.texts(css(".laps")) == ["Lap 1"] and tab.texts(css(".run")) == ["6"]
  expect tab.texts(css(".tally")) == ["6 on the track, 194 in the tray"]
  expect balls_shown(tab, world) == boxes(17, 22)
}

test "the eraser takes a bead that's waiting for a paused carrier" {
  set_time_limit(5m)
  hand = each(Hand.mouse, Hand.finger)
  (tab, world) = open_run_of_seven()
  tab.click("Carriers")
  tab.click("Play")
  wait(500ms)
  tab.click("Pause")

  // The last ball that's picked up is the first to be dropped, in box 17.
  put_down(tab, world, world.middle_of(16), hand)
  pause_and_lift(tab, hand)
  expect tab.texts(css(".laps")) == ["Lap 1"] and tab.texts(css(".run")) == ["6"]
  tab.click("Carriers")
  expect balls_shown(tab, world) == boxes(18, 23)
}

test "in mid-lap, the rest of a drag, painting and K all go by the box that they're on" {
  set_time_limit(5m)
  (tab, world) = open_run_of_seven()
  tab.click("Carriers")
  tab.click("Play")
  wait(300ms)
  tab.click("Pause")

  // The lap takes the run to 17 to 23, and the bead in box 16 to 17.
  point_at_box(tab, world, 16)
  tab.press("k")
  wait(150ms)
  expect tab.texts(css(".run")) == ["7"]

  // The next takes it to 24 to 30, so a ball in 23 joins its back.
  tab.click("Play")
  wait(300ms)
  tab.click("Pause")
  tab.click("Paint")
  drag_over(tab, world, 23, 23)
  wait(100ms)
  expect tab.texts(css(".run")) == ["8"]

  // The third takes it to 31 to 38. The drag clears 31 and 32, and the bead that it began on lands
  // in 33.
  tab.click("Play")
  wait(300ms)
  tab.click("Pause")
  tab.click("Erase")
  drag_over(tab, world, 28, 32)
  wait(100ms)
  expect tab.texts(css(".run, .laps")) == ["5", "Lap 3"]
}

fn beads_drawn(world: World, has_carriers: Bool) -> List<Vec2> {
  (if has_carriers { carriers.beads_of(world) } else { trains.beads_of(world) }).map(
    bead => bead.at
  )
}

// The beads that lie on the track and clear of the rest, so that a frame more or less is no matter.
// Each comes with the box that it's drawn in as the lap ends.
fn targets(world: World, has_carriers: Bool) -> List<(Vec2, Int)> {
  var later = world
  later.run(0.9999 - world.phase)
  (now, landed) = (beads_drawn(world, has_carriers), beads_drawn(later, has_carriers))
  var found = List<(Vec2, Int)>()
  for k, at in now {
    is_on_track = world.layout.wheels.any(wheel => wheel.distance(at).abs() < 0.01)
    if is_on_track and now.count(other => (other - at).length() < 0.9) == 1 {
      found.push((at, brush.box_near(later, landed[k], 0.1) else panic("a bead lands in a box")))
    }
  }

  found
}

// Moves the mouse round a point, at just under five pixels from it.
fn wobble_round(tab: BrowserTab, world: World, point: Vec2) {
  (x, y) = pixel_of(tab, world.layout, point)
  for k in 0..7 {
    tab.point_at(css("canvas"), x + 4.9 * F64(k).cos(), y + 4.9 * F64(k).sin())
  }
}

test "whichever bead is pressed, whenever, and however the mouse wobbles, only its ball goes" {
  set_time_limit(20m)
  has_carriers = each(false, true)
  tab = open_scene(:eight)
  var world = World(:eight), dice = random.new(1)
  if has_carriers { tab.click("Carriers") }
  tab.type("Speed", if has_carriers { "16" } else { "0" })
  laps_per_second: F32 = if has_carriers { 0.875 } else { 1 }
  for _ in 0..10 {
    (ms, hand) = (50 * dice.between(1, 17), if dice.chance(0.5) { Hand.mouse } else { :finger })
    is_borrowed = hand == :mouse and dice.chance(0.5)
    tab.click(if is_borrowed { "Paint" } else { "Erase" })
    tab.click("Play")
    wait(Duration.from_ms(ms))
    if has_carriers { tab.click("Pause") }
    world.run(F32(ms) / 1000 * laps_per_second)

    (point, landing) = dice.choice(targets(world, has_carriers)) else panic("no bead is clear")
    if is_borrowed { tab.key_down("shift") }
    put_down(tab, world, point, hand)
    if is_borrowed { tab.key_up("shift") }
    if hand == :mouse { wobble_round(tab, world, point) }
    pause_and_lift(tab, hand)
    world.hurry(1)
    world.make(:paint(landing, false))
    expect tab.texts(css(".run")) == world.yard.rings[0].lengths.map(length => "{length}")
  }

  if has_carriers { tab.click("Carriers") }
  expect balls_shown(tab, world) == places_of_balls(world.yard)
}

// Plays a fifth of a lap, and presses the front bead of the run of seven, which is then just short
// of the line between boxes 17 and 18. Returns the pixel.
fn press_front_bead(tab: BrowserTab, world: World) -> (F64, F64) {
  tab.type("Speed", "-8")
  tab.click("Play")
  wait(800ms)
  point = world.layout.point(17, 0.97, [])
  put_down(tab, world, point, :mouse)
  pixel_of(tab, world.layout, point)
}

test "a slip over a box's edge takes no second ball, but a longer move is a drag" {
  set_time_limit(5m)
  goes_on = each(false, true)
  (tab, world) = open_run_of_seven()
  (x, y) = press_front_bead(tab, world)
  (over_x, over_y) = pixel_of(tab, world.layout, world.layout.point(18, 0.03, []))
  expect (over_x - x).hypot(over_y - y) < 2.0
  tab.point_at(css("canvas"), over_x, over_y)
  if goes_on { point_at_box(tab, world, 19) }
  pause_and_lift(tab, :mouse)
  left = if goes_on { [17] + boxes(20, 22) } else { boxes(17, 22) }
  expect tab.texts(css(".tally, .laps"))
    == ["{left.size} on the track, {200 - left.size} in the tray", "Lap 1"]
  expect balls_shown(tab, world) == left
}

// Just there, the track runs to the left, and box 18 begins within a pixel.
test "five pixels is still a slip, and once it's a drag it stays one" {
  set_time_limit(5m)
  cases: List<(List<F64>, Text)> = [([-5.0], "6"), ([-5.5], "4 1"), ([5.5, -2.0], "4 1")]
  (offsets, lengths) = cases[each(0..cases.size)]
  (tab, world) = open_run_of_seven()
  (x, y) = press_front_bead(tab, world)
  for offset in offsets { tab.point_at(css("canvas"), x + offset, y) }
  pause_and_lift(tab, :mouse)
  expect tab.texts(css(".ledger .lengths")) == [lengths]
}

fn slip_into(tab: BrowserTab, world: World, place: Int) {
  put_down(tab, world, world.layout.point(place - 1, 0.97, []), :mouse)
  move_mouse(tab, world, world.layout.point(place, 0.03, []))
  pause_and_lift(tab, :mouse)
}

test "a slip still reaches the next box between laps, on bare track, and when painting" {
  set_time_limit(5m)
  (tab, world) = open_run_of_seven()
  slip_into(tab, world, 16)
  expect tab.texts(css(".run")) == ["5"]

  // The run has hardly left 10 to 14, and will land in 15 to 19.
  tab.click("Play")
  wait(100ms)
  slip_into(tab, world, 19)
  expect tab.texts(css(".run, .laps")) == ["3", "Lap 1"]

  // Now it's leaving 15 to 17, for 18 to 20.
  tab.click("Paint")
  tab.click("Play")
  wait(100ms)
  slip_into(tab, world, 17)
  expect tab.texts(css(".run, .laps")) == ["5", "Lap 2"]
}

import shading { Vec2 }
import test_tabs { BrowserTab, css, open_tab, wait }
import ./draw/bands { lap_width }
import ./motion { Trip }
import ./passings
import ./test_helpers/browser_tabs { blank_tab, open_page, open_scene }
import ./test_helpers/pixels {
  brightness, color_at, draw_frame, has_band, length_shown, spoke_colors,
}
import ./test_helpers/pointing { drag_over }
import ./world { World }

with test_tabs

test "a browser with no GPU is told so" {
  tab = open_tab("/")
  wait(50ms)
  expect tab.is_visible("This page needs a browser that has WebGPU.")
}

test "it can be paused, stepped and sped up" {
  set_time_limit(5m)
  tab = open_page()
  tab.set_frame_rate(15)
  wait(700ms)
  tab.click("Pause")
  wait(1s)
  expect tab.texts(css(".laps")) == ["Lap 2"]

  tab.click("One lap")
  tab.click("One lap")
  wait(1s)
  expect tab.texts(css(".laps")) == ["Lap 4"]

  tab.type("Speed", "8")
  tab.click("Play")
  wait(1100ms)
  expect tab.texts(css(".laps")) == ["Lap 8"]
}

test "each ball has the color of its run's length, and glides to its next box" {
  set_time_limit(5m)
  tab = open_scene(:overtaking)
  draw_frame(tab)
  start = World(:overtaking)
  ring = start.yard.rings[0]
  for at in 0..ring.cells.size {
    seen = color_at(tab, start.layout, start.point(ring, F32(at) + 0.5))
    if ring.runs.first_where(run => run.has(at)) is some(run) {
      expect length_shown(seen) == run.size
    } else if at == 0 {
      // The first box is marked in white.
      expect min(seen.r, min(seen.g, seen.b)) > 200
    } else if not ring.runs.any(
      run => (at - run[0]).floor_mod(60) < (run[run.size - 1] - run[0]).floor_mod(60)
    ) {
      expect brightness(seen) < 110
    }
  }

  tab.click("One lap")
  wait(130ms)
  draw_frame(tab)
  longest = start.courses()[0].trips[0]
  expect length_shown(color_at(tab, start.layout, start.point(ring, longest.along(5, 0.5)))) == 7
  expect brightness(color_at(tab, start.layout, start.point(ring, longest.along(0, 0)))) < 110
}

test "the balls of every ring are drawn, with the trains and with the carriers" {
  set_time_limit(5m)
  (tab, world) = (open_scene(:junction), World(:junction))
  for _ in 0..2 {
    draw_frame(tab)
    for ring in world.yard.rings {
      for run in ring.runs {
        front = world.middle_of(ring.cells[run[run.size - 1]].place)
        expect length_shown(color_at(tab, world.layout, front)) == run.size
      }
    }

    tab.click("Carriers")
  }
}

test "a second ring has its own threads, and its own carrier" {
  set_time_limit(5m)
  tab = open_scene(:eight)
  var world = World(:eight)
  world.make(:clear)
  world.make(:throw(0))
  world.animate(1)
  tab.click("Clear the track")
  tab.click("Switch 1")
  wait(400ms)
  for first in [10, 80] {
    drag_over(tab, world, first, first + 1)
    drag_over(tab, world, first + 3, first + 4)
  }

  draw_frame(tab)
  expect [12, 82].map(gap => length_shown(color_at(tab, world.layout, world.middle_of(gap))))
    == [3, 3]

  // Both carriers set out from the switch. At a tenth of a lap a second, this takes them halfway
  // round.
  tab.click("Carriers")
  tab.type("Speed", "0")
  tab.set_frame_rate(10)
  tab.click("Play")
  wait(5143ms)
  tab.click("Pause")
  tab.set_frame_rate(60)
  wait(200ms)
  draw_frame(tab)
  for place in [36, 72] {
    cart = color_at(
      tab,
      world.layout,
      world.layout.point(place, 0, world.throws) + shading.vec2(0.45, 0),
    )
    expect min(cart.r, min(cart.g, cart.b)) > 240
  }
}

fn is_alone(trip: Trip) -> Bool { trip.to == trip.from.map(at => at + trip.length()) }

test "a run's past lies in a band of its color, inside its wheel and outside" {
  set_time_limit(5m)
  tab = open_scene(:overtaking)
  draw_frame(tab)
  start = World(:overtaking)
  var lengths_seen = Set<Int>()
  for lap in start.history.laps.filter(lap => -12 <= lap.number <= -4) {
    course = lap.courses[0]
    spread = (-(F32(lap.number) + 0.5) * lap_width / start.layout.wheels[0].radius).exp()
    for trip in course.trips.filter(is_alone) {
      middle = (trip.along(0, 0.5) + trip.along(trip.length() - 1, 0.5)) / 2
      point = start.point(course.ring, middle)
      expect length_shown(color_at(tab, start.layout, point / spread)) == trip.length()
      if (point * spread).y.abs() < 13 {
        expect brightness(color_at(tab, start.layout, point * spread)) > 90
      }

      lengths_seen.add(trip.length())
    }
  }

  expect lengths_seen.size == 4
  expect brightness(color_at(tab, start.layout, Vec2.zero())) < 40
}

test "the bands spread smoothly within a lap, and each wheel has its own" {
  set_time_limit(5m)
  (tab, start) = (open_scene(:eight), World(:eight))
  tab.click("Carriers")
  tab.type("Speed", "16")

  // At 0.875 laps a second, this stops it 1.75 laps on.
  tab.click("Play")
  wait(2s)
  tab.click("Pause")
  draw_frame(tab)
  wheel = start.layout.wheels[1]
  var bands_seen = 0
  for lap in start.history.laps.filter(lap => -7 <= lap.number <= -2) {
    course = lap.courses[0]
    spread = ((1.75 - F32(lap.number) - 0.5) * lap_width / wheel.radius).exp()
    for trip in course.trips.filter(is_alone) {
      middle = (trip.along(0, 0.5) + trip.along(trip.length() - 1, 0.5)) / 2
      on_track = start.point(course.ring, middle)
      if wheel.distance(on_track).abs() > 0.01 { continue }
      point = wheel.center + (on_track - wheel.center) / spread
      expect length_shown(color_at(tab, start.layout, point)) == trip.length()
      bands_seen += 1
    }
  }

  expect bands_seen >= 3
}

test "the carrier is shown lifting a run off the track" {
  set_time_limit(5m)
  (tab, world) = (open_scene(:overtaking), World(:overtaking))
  tab.click("Clear the track")
  drag_over(tab, world, 1, 6)
  tab.click("Carriers")
  tab.type("Speed", "-8")

  // At 1.75 boxes a second, this brings it to the end of the run.
  tab.set_frame_rate(10)
  tab.click("Play")
  wait(4s)
  tab.click("Pause")
  tab.set_frame_rate(60)
  wait(200ms)
  draw_frame(tab)
  on_track = world.layout.point(7, 0, [])
  inward = -on_track.normalize_or_zero()
  expect length_shown(color_at(tab, world.layout, on_track + inward * 4.5)) == 6
  expect brightness(color_at(tab, world.layout, world.middle_of(3))) < 110
  cart = color_at(tab, world.layout, on_track - inward * 0.45)
  expect min(cart.r, min(cart.g, cart.b)) > 240
}

test "an overtaking makes a flash, which has gone two laps later" {
  set_time_limit(5m)
  (tab, world) = (open_scene(:overtaking), World(:overtaking))
  tab.click("Clear the track")
  drag_over(tab, world, 0, 2)
  drag_over(tab, world, 6, 6)
  beside_track = world.middle_of(6) * 1.09
  var seen = List<Int>()
  for _ in 0..2 {
    tab.click("One lap")
    tab.click("One lap")
    wait(700ms)
    draw_frame(tab)
    seen.push(color_at(tab, world.layout, beside_track).g)
  }

  expect seen[0] > seen[1] + 30
}

test "Clear puts out every flash, and the bands still show" {
  set_time_limit(5m)
  (tab, world) = (open_scene(:eight), World(:eight))
  flashes = passings.between(world.history, -1.0, 0.0)
  bands = spoke_colors(tab, world)
  expect has_band(bands) and not flashes.is_empty()

  tab.click("Clear the track")
  wait(50ms)
  expect spoke_colors(tab, world) == bands

  // The track's bed, between two boxes, is the same wherever nothing shines on it.
  bare_bed = color_at(tab, world.layout, world.layout.point(18, 0, world.throws))
  for flash in flashes {
    expect color_at(tab, world.layout, world.layout.point(flash.place, 0, world.throws)) == bare_bed
  }
}

test "the busiest scene runs at top speed, and keeps every ball" {
  set_time_limit(5m)
  tab = open_scene(:rosette)
  tab.click("Signaller")
  tab.type("Speed", "16")
  tab.click("Play")
  wait(3s)
  expect tab.texts(css(".tally")) == ["113 on the track, 87 in the tray"]
}

test "the rings and their history are still there after the GPU has been lost" {
  set_time_limit(5m)
  (tab, world) = (open_scene(:overtaking), World(:overtaking))
  before = spoke_colors(tab, world)
  expect has_band(before)

  tab.lose_gpu(missing_for: 1s)
  wait(2200ms)
  expect spoke_colors(tab, world) == before
}

test "it starts paused for someone who has asked for less motion" {
  set_time_limit(5m)
  tab = blank_tab()
  tab.set_reduced_motion(true)
  tab.visit("/")
  wait(1s)
  expect tab.texts(css(".laps")) == ["Lap 0"] and tab.is_visible("Play")
}

test "it survives someone who presses everything" {
  set_time_limit(10m)
  tab = open_page()
  tab.set_frame_rate(10)
  tab.run_random_steps(40)
}

// Whether the bar before the first box of a wheel shows, and the arrows that follow it.
fn marks_at(tab: BrowserTab, world: World, wheel: Int) -> List<Bool> {
  first = world.layout.wheels[wheel].first_place
  points = [world.layout.point(first, 0, world.throws)]
    + [1, 2].map(boxes => world.layout.point(first + boxes, 0.25, world.throws))
  points.map(point => brightness(color_at(tab, world.layout, point)) > 190)
}

test "an empty, paused track shows each ring's first box and direction" {
  set_time_limit(5m)
  tab = open_scene(:eight)
  var world = World(:eight)
  tab.click("Clear the track")
  world.make(:clear)
  for is_split in [true, false] {
    tab.click("Switch 1")
    world.make(:throw(0))
    world.animate(1)
    wait(400ms)
    draw_frame(tab)
    expect marks_at(tab, world, 0) == [true, true, true]
    expect marks_at(tab, world, 1) == [is_split, is_split, is_split]
  }

  // Both begin in the east, where down is clockwise.
  expect world.middle_of(2).y > 0 and world.middle_of(72 + 2).y < 0
}

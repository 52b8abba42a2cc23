import random
import ./scenes { Scene }
import ./test_helpers/places { is_near }
import ./test_helpers/random_tracks { random_wheels }

expect scenes.presets.map(scene => Int(scene.layout().switches.size)) == [8, 0, 1, 17, 18]

test "a wheel's boxes begin in the east, and its neighbor turns the other way" {
  layout = Scene.eight.layout()
  (west, east) = (layout.wheels[0], layout.wheels[1])
  expect is_near(layout.point(0, 0, [0]), vec2(west.radius, 0))
  expect is_near(layout.point(18, 0, [0]), vec2(0, west.radius))
  expect is_near(layout.point(72 + 14, 0, [0]), east.center - vec2(0, east.radius))
  expect (east.along(layout.point(72 + 14, 0.5, [0])) - 14.5).abs() < 0.01
}

test "at each switch the tracks run the same way, and meet between boxes when it's thrown" {
  layout = scenes.presets[each(0..5)].layout()
  thrown = layout.switches.map(_ => F32(1))
  for switch in layout.switches {
    expect is_near(
      switch.heading(),
      (switch.b.point(0.5) - switch.b.point(-0.5)).normalize_or_zero(),
    )
    expect ((switch.a.point(0) - switch.b.point(0)).length() - gap).abs() < 0.01
    expect is_near(layout.point(switch.a.place(), 0, thrown), switch.center())
    expect is_near(layout.point(switch.b.place(), 0, thrown), switch.center())
  }
}

test "no knob covers a track or another knob" {
  layout = scenes.presets[each(0..5)].layout()
  for number, switch in layout.switches {
    expect layout.wheels.all(wheel => wheel.distance(switch.knob()) > knob_radius + 0.65)
    expect layout.switches[..number].all(other => (other.knob() - switch.knob()).length() > 3)
  }
}

test "a transposed layout has each box at the mirror image of where it was" {
  (layout, thrown) = (Scene.junction.layout(), List.filled(8, F32(1)))
  upright = layout.transposed()
  for place in 0..layout.box_count() {
    (point, wheel) = (layout.point(place, 0.5, thrown), upright.wheel_of(place))
    along = F32(place - wheel.first_place) + 0.5
    expect is_near(upright.point(place, 0.5, thrown), vec2(point.y, point.x))
    expect (wheel.along(wheel.point(along)) - along).abs() < 0.01
  }

  expect upright.transposed() == layout
}

test "a row's switches come before box 0 on the left, and halfway round on the right" {
  layout = Scene.own([12, 13, 15, 20]).layout()
  expect layout.switches.map(switch => (switch.a.place(), switch.b.place()))
    == [(0, 12 + 6), (12, 25 + 7), (25, 40 + 10)]
  expect layout.wheels.map(wheel => wheel.turn) == [1, -1, 1, -1]
}

test "a row runs from left to right, with each knob clear of the track and past its switch" (
  seed: u32,
) {
  var dice = random.new(seed)
  row = random_wheels(edit dice).layout()
  expect row.switches.size == row.wheels.size - 1
  for number, switch in row.switches {
    expect switch.a.wheel == row.wheels[number] and switch.b.wheel == row.wheels[number + 1]
    expect switch.a.wheel.center.x < switch.b.wheel.center.x
  }

  thrown = row.switches.map(_ => F32(1))
  for layout in [row, row.transposed()] {
    for number, switch in layout.switches {
      expect layout.wheels.all(wheel => wheel.distance(switch.knob()) > knob_radius + 0.65)
      expect layout.switches[..number].all(other => (other.knob() - switch.knob()).length() > 3)
      expect (switch.knob() - switch.center()).dot(switch.heading()) > 1
      expect is_near(layout.point(switch.a.place(), 0, thrown), switch.center())
      expect is_near(layout.point(switch.b.place(), 0, thrown), switch.center())
    }
  }
}

test "even the smallest wheel has a hole, and its boxes go once round it" {
  wheel = Scene.own([each(3..9)]).layout().wheels[0]
  expect wheel.radius >= 1 and is_near(wheel.point(F32(wheel.size)), wheel.point(0))
  expect (wheel.along(wheel.point(2.5)) - 2.5).abs() < 0.01
}

import ../layout { is_near }
import ../rules/yard { Refusal }
import ../scenes { Scene }

test "every box of every ring has its dot, and rails that pass through it" {
  world = World(each(Scene.junction, Scene.rosette))
  drawn = strokes_of(world, Focus {})
  dots = drawn.filter(stroke => stroke.color == palette.empty_box.opaque())
  rails = drawn.filter(stroke => stroke.color == palette.rail.opaque())
  expect dots.size == world.layout.box_count()
  for place in 0..world.layout.box_count() {
    middle = world.middle_of(place)
    expect dots.any(stroke => is_near(stroke.from, middle))
    expect rails.any(stroke => (stroke.from.mix(stroke.to, 0.5) - middle).length() < 0.05)
  }
}

test "the glow of a refusal fades away" {
  var world = World(:overtaking)
  world.make(:clear)
  for place in 0..29 { world.make(:paint(place, true)) }
  expect alarm_of(world).is_empty()
  expect world.make(:paint(29, true)) fails Refusal.too_full(_)
  world.animate(2)
  expect alarm_of(world).size == 60
  world.animate(1)
  expect alarm_of(world).is_empty()
}

import ../rules/yard { Refusal }
import ../scenes { Scene }
import ../test_helpers/places { is_near }

test "every box of every ring has its dot, and rails that pass through it" {
  world = World(each(Scene.junction, Scene.rosette))
  drawn = strokes_of(world, Focus {})
  dots = drawn.filter(stroke => stroke.color == palette.empty_box.opaque())
  rails = drawn.filter(stroke => stroke.color == palette.rail.opaque())
  expect dots.size == world.layout.box_count()
  for place in 0..world.layout.box_count() {
    middle = world.middle_of(place)
    expect dots.any(stroke => is_near(stroke.from, middle))
    expect rails.any(stroke => (stroke.from.mix(stroke.to, 0.5) - middle).length() < 0.05)
  }
}

test "the glow of a refusal fades away" {
  var world = World(:overtaking)
  world.make(:clear)
  for place in 0..29 { world.make(:paint(place, true)) }
  expect alarm_of(world).is_empty()
  expect world.make(:paint(29, true)) fails Refusal.too_full(_)
  world.animate(2)
  expect alarm_of(world).size == 60
  world.animate(1)
  expect alarm_of(world).is_empty()
}

test "each ring has a dot in its first box, a bar just before it, and arrows that point its way" {
  var world = World(each(Scene.junction, Scene.quilt, Scene.own([3]), Scene.own([12, 13, 40])))
  if each(false, true) { world.fit_to(shading.vec2(390, 844)) }
  marks = start_marks_of(world, 20)
  expect marks.size == 6 * world.yard.rings.size
  for number, ring in world.yard.rings {
    (bar, arm, first) = (marks[6 * number], marks[6 * number + 1], ring.lowest_place())
    expect is_near(marks[6 * number + 5].from, world.middle_of(first))
    expect is_near(bar.from.mix(bar.to, 0.5), world.layout.point(first, 0, world.throws))
    expect (arm.to - world.middle_of(first + 1)).length()
      < (arm.to - world.middle_of(first)).length()
  }
}

test "on the largest wheel, the marks are still some pixels across" {
  bar = start_marks_of(World(:own([600])), 1.5)[0]
  expect (bar.to - bar.from).length() * 1.5 > 8
}

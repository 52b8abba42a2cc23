// A yard on a layout, with the clock that sends the carriers round.
import shading { Vec2, mix }
import ./layout { Layout }
import ./motion { Course }
import ./rules/ring { Ring }
import ./rules/yard { Yard }
import ./scenes { Scene }
import ./switches

// `phase` is how much of the next lap has been shown, from 0 to 1. `throws` says how far over each
// switch is.
pub type World {
  pub readonly layout: Layout,
  pub readonly yard: Yard,
  pub readonly laps: Int = 0,
  pub readonly phase: F32 = 0,
  pub readonly throws: List<F32>,
  pub readonly courses: List<Course>,
}

pub fn World.new(scene: Scene) -> World {
  (layout, yard) = (scene.layout(), scene.yard())
  throws = layout.switches.map(switch => F32(Int(switches.is_thrown(yard, switch))))
  World { layout, yard, throws, courses: yard.rings.map(Course.of) }
}

pub fn World.advance(edit self, laps: F32) {
  @phase += laps
  while @phase >= 1 {
    @yard.step()
    @courses = @yard.rings.map(Course.of)
    @laps += 1
    @phase -= 1
  }
}

// The point that's `along` boxes round a ring, where the middle of its first box is at 0.5.
pub fn World.point(self, ring: Ring, along: F32) -> Vec2 {
  at = along.floor().to_int_clamped().floor_mod(ring.cells.size)
  @layout.point(ring.cells[at].place, along - along.floor(), @throws)
}

// Points along a stretch of a ring, which are close enough together to look like a curve.
pub fn World.path(self, ring: Ring, from: F32, to: F32) -> List<Vec2> {
  pieces = ((to - from) * 3).ceil().to_int_clamped(1, 10_000)
  List.filled_by(pieces + 1, k => @point(ring, mix(from, to, F32(k) / F32(pieces))))
}

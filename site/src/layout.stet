// Where the track lies. It's made of circles, called wheels, that turn against each other as gears
// do. Where two wheels almost touch, their traffic runs side by side, and a switch can cross it
// over.
//
// All distances are in boxes, and y runs down.
import math { tau }
import shading { Vec2, direction, vec2 }

// How far apart two wheels' tracks are at a switch.
const gap: F32 = 1.9

// How far a thrown switch bends the tracks, before it and after it.
const bend_reach: F32 = 3

// How far past its switch a knob stands, in the wedge between the two wheels.
const knob_distance: F32 = 4.3
pub const knob_radius: F32 = 0.85

// A knob's middle is at least this far from the middle of a track.
const knob_clearance: F32 = 1.65

// A wheel's places are numbered from `first_place`, whose box begins at `start_angle`. `turn` is 1
// if its traffic runs clockwise, and -1 if not.
pub data Wheel {
  center: Vec2,
  radius: F32,
  size: Int,
  first_place: Int,
  turn: F32,
  start_angle: F32 = 0,
}

// A wheel of under seven boxes has them spread out, or it would have no hole in the middle.
fn radius_for(size: Int) -> F32 { max(F32(size) / F32(tau), 1) }

fn Wheel.box_angle(self) -> F32 { F32(tau) / F32(@size) }

pub fn Wheel.has(self, place: Int) -> Bool { @first_place <= place < @first_place + @size }

// The point that's `along` boxes round from the start of the wheel's first box.
pub fn Wheel.point(self, along: F32) -> Vec2 {
  @center + direction(@start_angle + @turn * along * @box_angle()) * @radius
}

// How far round the wheel a point is, from 0 to the wheel's size.
pub fn Wheel.along(self, point: Vec2) -> F32 {
  offset = point - @center
  shading.modulo(@turn * (offset.y.atan2(offset.x) - @start_angle) / @box_angle(), F32(@size))
}

// How far a point is outside the wheel. It's negative inside.
pub fn Wheel.distance(self, point: Vec2) -> F32 { (point - @center).length() - @radius }

// One of a switch's two tracks, by the first box that comes after the switch.
pub data Side { wheel: Wheel, box: Int }

pub fn Side.place(self) -> Int { @wheel.first_place + @box }

pub fn Side.point(self, past: F32) -> Vec2 { @wheel.point(F32(@box) + past) }

pub data Switch { a: Side, b: Side }

pub fn Switch.center(self) -> Vec2 { @a.point(0).mix(@b.point(0), 0.5) }

// The way that the traffic runs through it.
pub fn Switch.heading(self) -> Vec2 { (@a.point(0.5) - @a.point(-0.5)).normalize_or_zero() }

pub fn Switch.knob(self) -> Vec2 {
  usual = @a.point(knob_distance).mix(@b.point(knob_distance), 0.5)
  if min(@a.wheel.distance(usual), @b.wheel.distance(usual)) >= knob_clearance { return usual }

  // Beside a very small or a very large wheel, it goes where the wedge is first wide enough.
  (to_a, to_b) = (@a.wheel.radius + knob_clearance, @b.wheel.radius + knob_clearance)
  between = @b.wheel.center - @a.wheel.center
  across = (between.length_squared() + to_a * to_a - to_b * to_b) / (2 * between.length())
  toward_b = between.normalize_or_zero()
  @a.wheel.center
    + toward_b * across
    + toward_b.perpendicular() * (@a.wheel.turn * (to_a * to_a - across * across).sqrt())
}

// A wheel to add beside an earlier one, in a direction that's measured clockwise from east.
pub data Neighbor { size: Int, beside: Int, degrees: Int }

pub type Layout { pub readonly wheels: List<Wheel>, pub readonly switches: List<Switch> }

// Every two wheels that end up side by side get a switch.
pub fn Layout.new(first_size: Int, neighbors: [Neighbor]) -> Layout {
  wheels = place_wheels(first_size, neighbors)
  var switches = List<Switch>()
  for number, wheel in wheels {
    for other in wheels[..number] {
      if other.distance(wheel.center) - wheel.radius < gap + 0.01 {
        switches.push(Switch { a: side_facing(other, wheel), b: side_facing(wheel, other) })
      }
    }
  }

  Layout {
    wheels,
    switches: switches.sorted_by(switch => switch.center().x.round().to_int_clamped()),
  }
}

// Wheels from left to right. A switch comes just before the left wheel's box 0, and the box that's
// halfway round the right one, rounding down.
pub fn Layout.row(sizes: [Int]) -> Layout {
  require not sizes.is_empty()

  neighbors =
    List.filled_by(sizes.size - 1, k => Neighbor { size: sizes[k + 1], beside: k, degrees: 0 })
  wheels = place_wheels(sizes[0], neighbors)
  switches = List.filled_by(sizes.size - 1, k => Switch {
    a: Side { wheel: wheels[k], box: 0 },
    b: Side { wheel: wheels[k + 1], box: sizes[k + 1] / 2 },
  })

  Layout { wheels, switches }
}

fn place_wheels(first_size: Int, neighbors: [Neighbor]) -> List<Wheel> {
  var wheels: List<Wheel> = [
    Wheel {
      center: Vec2.zero(),
      radius: radius_for(first_size),
      size: first_size,
      first_place: 0,
      turn: 1,
    },
  ]
  for neighbor in neighbors {
    other = wheels[neighbor.beside]
    apart = other.radius + gap + radius_for(neighbor.size)
    wheels.push(Wheel {
      center: other.center + direction(F32(neighbor.degrees) / 360 * F32(tau)) * apart,
      radius: radius_for(neighbor.size),
      size: neighbor.size,
      first_place: wheels.sum(wheel => wheel.size),
      turn: -other.turn,
    })
  }

  wheels
}

fn side_facing(wheel: Wheel, other: Wheel) -> Side {
  Side { wheel, box: wheel.along(other.center).round().to_int_clamped() % wheel.size }
}

// The same layout with x and y exchanged. Every box and switch keeps its number.
pub fn Layout.transposed(self) -> Layout {
  Layout {
    wheels: @wheels.map(wheel => wheel.transposed()),
    switches: @switches.map(switch => Switch {
      a: switch.a.transposed(),
      b: switch.b.transposed(),
    }),
  }
}

fn Wheel.transposed(self) -> Wheel {
  Wheel {
    ..self,
    center: vec2(@center.y, @center.x),
    turn: -@turn,
    start_angle: F32(tau) / 4 - @start_angle,
  }
}

fn Side.transposed(self) -> Side { Side { ..self, wheel: @wheel.transposed() } }

pub fn Layout.box_count(self) -> Int { @wheels.sum(wheel => wheel.size) }

// The places where one wheel's boxes end and the next one's begin.
pub fn Layout.boundaries(self) -> List<Int> {
  @wheels.map(wheel => wheel.first_place).filter(place => place > 0)
}

pub fn Layout.wheel_of(self, place: Int) -> Wheel {
  @wheels.first_where(wheel => wheel.has(place)) else panic("there's no box at place {place}")
}

// A point on the track, `fraction` of the way through the box at `place`. `throws` says how far
// over each switch is, from 0 to 1. A thrown switch draws its two tracks together until they cross.
pub fn Layout.point(self, place: Int, fraction: F32, throws: [F32]) -> Vec2 {
  wheel = @wheel_of(place)
  along = F32(place - wheel.first_place) + fraction
  var point = wheel.point(along)
  for number, switch in @switches {
    if throws[number] == 0 { continue }
    if switch.a.wheel.has(place) { point += bend(switch.a, switch.b, along) * throws[number] }
    if switch.b.wheel.has(place) { point += bend(switch.b, switch.a, along) * throws[number] }
  }

  point
}

fn bend(side: Side, toward: Side, along: F32) -> Vec2 {
  half = F32(side.wheel.size) / 2
  past = shading.modulo(along - F32(side.box) + half, 2 * half) - half
  if past.abs() >= bend_reach { return Vec2.zero() }
  (toward.point(past) - side.point(past)) * (0.5 * (1 - past.abs() / bend_reach).powi(2))
}

// The top left and bottom right corners of the smallest rectangle round the wheels.
pub fn Layout.bounds(self) -> (Vec2, Vec2) {
  var low = Vec2.zero(), high = Vec2.zero()
  for wheel in @wheels {
    low = low.min(wheel.center - wheel.radius)
    high = high.max(wheel.center + wheel.radius)
  }

  (low, high)
}

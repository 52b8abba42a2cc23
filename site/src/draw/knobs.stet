// Each switch has a knob on a rod. The knob shows two lines, which cross as the switch is thrown.
import shading { mix }
import ../layout { Switch, knob_radius }
import ../palette
import ../world { World }
import ./strokes { Stroke, dot }

pub fn strokes_of(world: World) -> List<Stroke> {
  var all = List<Stroke>()
  for number, switch in world.layout.switches { all.append(knob(switch, world.throws[number])) }
  all
}

fn knob(switch: Switch, thrown: F32) -> List<Stroke> {
  (at, ahead) = (switch.knob(), switch.heading() * 0.42)
  aside = switch.heading().perpendicular() * mix(0.22, 0.34, thrown)
  (face, mark) =
    (palette.track_bed.mix(palette.brass, thrown), palette.brass.mix(palette.track_bed, thrown))
  far_aside = aside * (1 - 2 * thrown)
  [
    dot(at, knob_radius + 0.7, palette.night.with_alpha(0.9), blur: 0.7),
    dot(at, 3, palette.brass.with_alpha(2.4 * thrown * (1 - thrown)), blur: 3),
    Stroke { from: switch.center(), to: at, radius: 0.06, color: palette.brass.with_alpha(0.45) },
    dot(at, knob_radius, palette.brass.opaque()),
    dot(at, knob_radius - 0.1, face.opaque()),
    Stroke {
      from: at - ahead + aside,
      to: at + ahead + far_aside,
      radius: 0.075,
      color: mark.opaque(),
    },
    Stroke {
      from: at - ahead - aside,
      to: at + ahead - far_aside,
      radius: 0.075,
      color: mark.opaque(),
    },
  ]
}

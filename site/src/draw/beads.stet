// The balls, which are drawn as beads of lit glass.
import gpu
import graphics { RenderPass }
import shading { Quad, Rgb, Rgba, Vec2, exp, smoothstep, vec2, white }
import ../palette

pub const radius: F32 = 0.45
const glow_radius: F32 = 2.2

// `trim` is how much it shows of a long run's white rim, from 0 to 1. `landing` is the place where
// its ball will be when the lap ends.
pub data Bead { at: Vec2, color: Rgb, trim: F32, landing: Int }

pub fn trim_for(length: Int) -> F32 { F32(Int(palette.is_long(length))) }

pub fn draw(edit pass: RenderPass, beads: [Bead], pixel_size: F32) {
  items = gpu.Buffer.of(beads)
  pass.draw_quads(
    items,
    :add,
    bead => Quad.square(bead.at, glow_radius),
    (pixel, bead) => bead.glow_at(pixel.position_2d()),
  )
  pass.draw_quads(
    items,
    :alpha,
    bead => Quad.square(bead.at, radius + pixel_size),
    (pixel, bead) => bead.color_at(pixel.position_2d(), pixel_size),
  )
}

fn Bead.glow_at(self, point: Vec2) -> Rgba {
  distance = (point - @at).length()
  @color.with_alpha(0.4 * exp(-distance * 2) * smoothstep(glow_radius, 0.5, distance))
}

// The light comes from the top left, and gathers again on the far side of the glass.
fn Bead.color_at(self, point: Vec2, pixel_size: F32) -> Rgba {
  offset = (point - @at) / radius
  body = @color * (0.45 + 0.75 * smoothstep(1.25, 0.1, (offset - vec2(0.12, 0.16)).length()))
  glint = smoothstep(0.36, 0.08, (offset - vec2(-0.33, -0.4)).length())
  edge = pixel_size / radius * 0.6
  rim = @trim * smoothstep(0.72 - edge, 0.72 + edge, offset.length())
  body.mix(white, max(glint * (1 - @trim), rim) * 0.85)
    .with_alpha(smoothstep(1 + edge, 1 - edge, offset.length()))
}

// Lines with round ends, which make up everything that's flat. One with no length is a dot.
import gpu
import graphics { Blend, RenderPass }
import shading { Quad, Rgba, Vec2, saturate, smoothstep }

// A stroke fades out over `blur`, which reaches inward from its edge.
pub data Stroke { from: Vec2, to: Vec2, radius: F32, color: Rgba, blur: F32 = 0 }

pub fn dot(at: Vec2, radius: F32, color: Rgba, blur: F32 = 0) -> Stroke {
  Stroke { from: at, to: at, radius, color, blur }
}

pub fn add_line(edit line: List<Stroke>, path: [Vec2], radius: F32, color: Rgba) {
  for k in 1..path.size {
    line.push(Stroke { from: path[k - 1], to: path[k], radius, color })
  }
}

// `pixel_size` is in boxes, like everything else.
pub fn draw(edit pass: RenderPass, strokes: gpu.Buffer<Stroke>, blend: Blend, pixel_size: F32) {
  pass.draw_quads(
    strokes,
    blend,
    stroke => Quad.stroke(stroke.from, stroke.to, stroke.radius + pixel_size),
    (pixel, stroke) => {
      depth = stroke.radius - stroke.distance(pixel.position_2d())
      cover = smoothstep(-pixel_size * 0.6, stroke.blur + pixel_size * 0.6, depth)
      stroke.color.rgb().with_alpha(stroke.color.a * cover)
    },
  )
}

fn Stroke.distance(self, point: Vec2) -> F32 {
  span = @to - @from
  nearest = @from + span * saturate((point - @from).dot(span) / max(span.length_squared(), 1e-9))
  (point - nearest).length()
}

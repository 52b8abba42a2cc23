// The history of each wheel spreads from its track, inward and outward. The farther a point is from
// the track, the longer ago is the moment that it shows, so a run's band is a spiral whose slope is
// its speed.
import gpu
import graphics { RenderPass, Sampler, Texture }
import shading {
  Rgb, Rgba, Vec2, black, clamp, exp, ln, log2, mix, rgb, saturate, smoothstep, vec2,
}
import ../history { History }
import ../ink { columns_per_box, rows_per_lap }
import ../layout { Layout, Wheel }
import ../palette
import ../world { World }
import ./track

// How far a band spreads in one lap, beside the track.
pub const lap_width: F32 = 0.45

const paper_height = history.depth * rows_per_lap

// The paper is a loop, on which each new lap is printed over the oldest.
pub type Paper { texture: Texture, printed: Int = 0 }

pub fn Paper.new(layout: Layout) -> Paper {
  sampler = Sampler { srgb: false, most_mipmaps: 3 }
  Paper {
    texture: graphics.create_writable_texture(ink.width(layout), paper_height, :rgba8, sampler),
  }
}

// Prints the laps that it doesn't have yet, on a clean sheet if the history has started afresh.
pub fn Paper.catch_up(edit self, layout: Layout, past: History) {
  width = ink.width(layout)
  if @texture.width != width or @printed < past.first_serial { self = Paper(layout) }
  for lap in past.laps {
    if lap.serial <= @printed { continue }
    pixels = gpu.Buffer.of(ink.print(lap, layout))
    top = lap.number.floor_mod(history.depth) * rows_per_lap
    @texture.fill_part(
      0,
      top,
      width,
      rows_per_lap,
      (x, y) => Rgba.from_bytes(pixels.items()[(y - top) * width + x]),
    )
    @printed = lap.serial
  }
}

// A wheel, and where its boxes begin on the paper.
data Strip { wheel: Wheel, first_column: F32 }

pub fn Paper.draw(self, edit pass: RenderPass, world: World, pixel_size: F32) {
  wheels = world.layout.wheels
  strips = gpu.Buffer.of(List.filled_by(wheels.size, k => Strip {
    wheel: wheels[k],
    first_column: F32(ink.first_column(world.layout, k)),
  }))

  now = F32(world.laps.floor_mod(history.depth)) + world.phase
  texture = @texture
  pass.fill(pixel => {
    point = pixel.position_2d()
    var nearest: F32 = 1e6, spread: F32 = 1
    for strip in strips.items() {
      distance = strip.wheel.distance(point)
      if distance < nearest {
        (nearest, spread) = (distance, 1 + distance / strip.wheel.radius)
      }
    }

    // Halfway between two wheels, the bands of one melt into those of the other.
    var print = black, total: F32 = 0
    for strip in strips.items() {
      weight = smoothstep(0.6 + max(nearest, 0) * 0.5, 0, strip.wheel.distance(point) - nearest)
      if weight > 0 {
        print += strip.print_at(point, texture, now, pixel_size) * weight
      }

      total += weight
    }

    if nearest < 0 { inside(print, spread) } else { outside(print / total, nearest) }
  })
}

// The light that the paper gives at a point. Distance stands for time on a logarithmic scale, so
// bands keep their shape as they grow or shrink.
fn Strip.print_at(self, point: Vec2, paper: Texture, now: F32, pixel_size: F32) -> Rgb {
  distance = @wheel.distance(point)
  spread = max(1 + distance / @wheel.radius, 0.001)
  age = ln(spread).abs() * @wheel.radius / lap_width
  column = @first_column + @wheel.along(point) * F32(columns_per_box)
  uv = vec2(column / F32(paper.width), (now - age) / F32(history.depth))
  rows_per_pixel = pixel_size / spread * F32(rows_per_lap) / lap_width
  print = paper.sample(uv, clamp(log2(rows_per_pixel) - 0.5, 0, 3))

  // Where the paper is enlarged, its blurred edges are sharpened again.
  softness = clamp(rows_per_pixel * 0.5, 0.05, 0.5)
  cover = saturate((print.a - 0.5) / (2 * softness) + 0.5)
  band = print.rgb() * (cover / max(print.a, 0.01))
  halo = paper.sample(uv, 3).rgb()

  // The oldest laps fade away, and the newest are shaded by the track so that the beads stand out.
  freshness = smoothstep(F32(history.depth - 3), F32(history.depth) * 0.55, age)
  shade = mix(0.2, 1, smoothstep(track.half_width, track.half_width + 0.8, distance.abs()))
  (band * 0.85 + halo * 0.15) * (freshness * shade)
}

// `spread` runs from 0 at a wheel's center to 1 at its track.
fn inside(print: Rgb, spread: F32) -> Rgb {
  palette.night.mix(palette.dusk, spread * spread)
    + hazed(print, smoothstep(0.6, 0, spread)) * (0.75 * smoothstep(0, 0.55, spread))
}

fn outside(print: Rgb, distance: F32) -> Rgb {
  ground = palette.night.mix(palette.dusk, 0.5 * exp(-distance * 0.12))
  ground + hazed(print, 1 - exp(-distance * 0.25)) * (0.04 + 0.36 * exp(-distance * 0.1))
}

// Dim yellows and oranges look like mud, so bands turn toward violet as they fade.
fn hazed(print: Rgb, amount: F32) -> Rgb {
  print.mix(rgb(print.r * 0.65, print.g * 0.3, max(print.b, print.g * 0.7 + print.r * 0.1)), amount)
}

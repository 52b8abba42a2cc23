// A run's color tells its length, on the track, on the paper and in the ledger.
import shading { Rgb, srgb }

// From one ball to twelve.
const run_colors: [u32; _] = [
  0xff5470, 0xff9538, 0xffdf4f, 0x6fe06a, 0x22d8cf, 0x3f9bff,
  0x9a78ff, 0xf56bff, 0xff9ed2, 0xd4ff4a, 0x7dffc0, 0x86dcff,
]

// From 13 to 24, and then over again. They're deep where the others are bright.
const long_run_colors: [u32; _] = [
  0x087a14, 0x1428f0, 0xa000f0, 0xd01000, 0x7a4000, 0xd000a0,
  0x00807a, 0x787c00, 0x00407c, 0x8c0040, 0x5410a0, 0x64646e,
]

// A deep color alone could pass for a bright one in the shade, so a long run is trimmed with white.
pub fn is_long(length: Int) -> Bool { length > run_colors.size }

// As CSS writes it, 0xrrggbb.
pub fn run_hex(length: Int) -> u32 {
  colors = if is_long(length) { long_run_colors } else { run_colors }
  colors[(length - 1).floor_mod(colors.size)]
}

// No two lengths up to 24 share a color, and no longer run has a short one's.
pub proof fn colors_tell_lengths_apart(shorter: Int, longer: Int) {
  claim if 1 <= shorter < longer and (longer <= 24 or shorter <= 12) {
    run_hex(shorter) != run_hex(longer)
  }
}

pub fn run_color(length: Int) -> Rgb { srgb(run_hex(length)) }

pub const night: Rgb = srgb(0x090b1a)
pub const dusk: Rgb = srgb(0x181a3c)
pub const track_bed: Rgb = srgb(0x0c0e1c)
pub const rail: Rgb = srgb(0x8b86a3)
pub const empty_box: Rgb = srgb(0x3a3c58)
pub const start_mark: Rgb = srgb(0xe4e0ff)
pub const brass: Rgb = srgb(0xffe2a0)
pub const alarm: Rgb = srgb(0xff2a1e)

// The colors that more than one part of the picture uses.
import shading { Rgb, srgb }

pub const gold = srgb(0xffc23c)
pub const orange = srgb(0xf2711c)
pub const red = srgb(0xd9262c)
pub const green = srgb(0x11945a)
pub const blue = srgb(0x1f62c9)
pub const turquoise = srgb(0x22c1c3)
pub const ivory = srgb(0xfff4dc)
pub const ink = srgb(0x1b1420)
pub const wood = srgb(0x6b3f24)

const brights: [Rgb; 10] = [
  gold,
  blue,
  red,
  ivory,
  green,
  orange,
  turquoise,
  srgb(0xe0448f),
  srgb(0xf7e35a),
  srgb(0x5b3aa8),
]

// One of the market's bright colors, for a number from 0 to 1. Other numbers wrap around.
pub fn bright(choice: F32) -> Rgb { brights[(shading.fract(choice) * 10).to_int_clamped(0, 9)] }

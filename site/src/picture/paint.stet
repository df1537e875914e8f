// Everything is painted as a sign painter would, in flat shapes laid one over another. A shape is
// given by the distance to its edge, which is negative inside it.
import shading { Rgb, Rgba, Vec2, fract, saturate, transparent }

// The paint so far on one pixel, whose width is `pixel`. Its color is premultiplied.
pub data Paint { pixel: F32, color: Rgba = transparent }

pub fn Paint.cover(self, distance: F32) -> F32 { saturate(0.5 - distance / @pixel) }

pub fn Paint.is_solid(self) -> Bool { @color.a > 0.5 }

pub fn Paint.lay(edit self, distance: F32, color: Rgb, opacity: F32 = 1) {
  @color = @color.mix(color.opaque(), @cover(distance) * opacity)
}

pub fn Paint.cover_with(edit self, top: Paint) { @color = top.color + @color * (1 - top.color.a) }

// A line that's thinner than a pixel fades, so that it doesn't shimmer.
pub fn Paint.line(edit self, distance: F32, width: F32, color: Rgb, opacity: F32 = 1) {
  @lay(distance.abs() - max(width, @pixel) / 2, color, opacity * min(width / @pixel, 1))
}

// How much of a pattern of this size can be made out, from 0 to 1.
pub fn Paint.detail(self, size: F32) -> F32 { saturate(size / @pixel * 0.4 - 0.6) }

pub fn disc(at: Vec2, center: Vec2, radius: F32) -> F32 { (at - center).length() - radius }

pub fn oval(at: Vec2, center: Vec2, radii: Vec2) -> F32 {
  scaled = (at - center) / radii
  length = max(scaled.length(), 0.001)
  (length - 1) * length / max((scaled / radii).length(), 0.0001)
}

pub fn box(at: Vec2, center: Vec2, half_size: Vec2) -> F32 {
  outside = (at - center).abs() - half_size
  max(outside.x, outside.y)
}

pub fn limb(at: Vec2, from: Vec2, to: Vec2, radius: F32) -> F32 {
  along = saturate((at - from).dot(to - from) / max((to - from).length_squared(), 0.0001))
  disc(at, from.mix(to, along), radius)
}

// The distance to the nearest multiple of `spacing`, for stripes.
pub fn stripes(x: F32, spacing: F32) -> F32 { (fract(x / spacing + 0.5) - 0.5).abs() * spacing }

// A number from 0 to 1 that looks random. Unlike shading.random it needs no 64-bit numbers, which
// are slow on a GPU.
pub fn scatter(seed: F32) -> F32 {
  folded = fract(seed * 0.1031)
  spread = folded * (folded + 33.33)
  fract(spread * spread * 2)
}

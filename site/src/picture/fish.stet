// The coffin: a red snapper, carved and painted. Its side is measured in meters from its middle,
// with x toward the mouth and y up.
import shading { Rgb, Vec2, floor, fract, mix, smoothstep, srgb, vec2, vec3 }
import ./paint { Paint, disc, limb, oval, stripes }
import ./palette { blue, gold, ink, ivory, orange, red, turquoise }

pub const radii = vec3(7.6, 2, 3.1)

const crimson = srgb(0x9e1030)
const coral = srgb(0xff7a52)

// `at` is a point in the picture, from the middle of the fish.
pub fn paint_on(edit paint: Paint, at: Vec2, time: F32) {
  var fins = Paint { pixel: paint.pixel }
  paint_fins(edit fins, at)

  (on_side, outside) = on_body(at)
  paint.cover_with(fins)
  paint.lay(outside - 0.08, crimson * 0.4)
  paint.lay(outside, varnished(side_color(on_side, paint.pixel), on_side, time))
  if at.y > on_side.y { paint.cover_with(fins) }
}

// The point of the rounded body that shows there, and the distance to the body's outline.
fn on_body(at: Vec2) -> (Vec2, F32) {
  start = vec3(at.x, -at.y, 0) / radii
  sight = (vec3(0, 1, 1) / radii).normalize_or_zero()
  nearest = start - sight * start.dot(sight)
  surface = (nearest + sight * max(1 - nearest.length_squared(), 0).sqrt()) * radii
  (vec2(surface.x, surface.z), (nearest.length() - 1) * 4)
}

fn paint_fins(edit paint: Paint, at: Vec2) {
  from_root = at - vec2(-6.2, 0)
  fan = max(from_root.y.abs() * 0.72 + from_root.x * 0.69, from_root.length() - 5.4)
  tail = max(fan, -disc(at, vec2(-13.6, 0), 4))
  paint_fin(edit paint, tail, from_root.y.atan2(-from_root.x) * 2.6)

  rays = at.x + at.y * 0.55
  dorsal = oval(vec2(rays, at.y), vec2(1.9, 1.7), vec2(5.2, 3.9)) + stripes(rays, 0.9) * 0.7
  paint_fin(edit paint, max(dorsal, 1 - at.y), rays)
  paint_fin(edit paint, limb(at, vec2(-3.6, -2), vec2(-5.6, -3), 0.85), at.y * 1.6 - at.x * 0.8)
}

fn paint_fin(edit paint: Paint, outside: F32, rays: F32) {
  paint.lay(outside, gold)
  paint.lay(outside + 0.2, red.mix(crimson, smoothstep(-0.2, -1.4, outside)))
  paint.line(stripes(rays, 0.9), 0.2, gold, paint.cover(outside))
}

fn side_color(at: Vec2, pixel: F32) -> Rgb {
  var paint = Paint { pixel }
  paint_scales(edit paint, at)
  paint.lay(at.y + 0.75 + stripes(at.x, 0.9) * 0.6, ivory)

  gill = disc(at, vec2(7.2, 0.9), 3.9)
  paint.lay(gill - 0.5, gold)
  paint.lay(gill - 0.34, if stripes(at.y, 0.5) < 0.125 { turquoise } else { blue })
  paint.lay(gill, coral.mix(red, smoothstep(-0.6, 1.8, at.y)))
  paint_face(edit paint, at)

  from_shoulder = at - vec2(2.9, 1)
  flipper = oval(from_shoulder.rotate(vec2(0.96, -0.28)), vec2(-1.6, 0), vec2(1.7, 0.62))
  paint.lay(flipper, gold)
  paint.lay(flipper + 0.13, turquoise)
  paint.line(
    stripes(from_shoulder.y.atan2(-from_shoulder.x), 0.22),
    0.06,
    blue,
    paint.cover(flipper + 0.13),
  )
  paint.color.rgb()
}

// Each column of scales overlaps the one behind it, and is half a scale out of step with it.
fn paint_scales(edit paint: Paint, at: Vec2) {
  unrolled = vec2(at.x / 0.8, shading.clamp(at.y / radii.z, -1, 1).asin() * 3.4)
  column = floor(unrolled.x)
  ahead = vec2(unrolled.x - column - 1, stripes(unrolled.y + (column + 1) * 0.75, 1.5)).length()
  behind = vec2(unrolled.x - column, stripes(unrolled.y + column * 0.75, 1.5)).length()
  from_middle = if ahead < 0.85 { ahead } else { behind * 0.5 }
  ground = coral.mix(red, smoothstep(-0.4, 1.6, at.y)).mix(crimson, smoothstep(2, 3.1, at.y))
  paint.lay(-100, ground.mix(orange, smoothstep(0.45, 0.85, from_middle) * 0.45))
  paint.line(ahead - 0.8, 0.11, gold)
}

fn paint_face(edit paint: Paint, at: Vec2) {
  eye = disc(at, vec2(5.3, 1.35), 0.66)
  paint.lay(eye - 0.13, gold)
  paint.lay(eye, ivory)
  paint.lay(eye + 0.26, ink)
  paint.lay(disc(at, vec2(5.15, 1.5), 0.11), ivory)

  smile = max(disc(at, vec2(7.3, 2.1), 2.3).abs(), 5.9 - at.x)
  paint.lay(smile - 0.24, gold)
  paint.lay(smile - 0.07, ink)
}

// The belly is in shade, and every few seconds a gleam runs along the varnish.
fn varnished(color: Rgb, at: Vec2, time: F32) -> Rgb {
  gleam = smoothstep(1.3, 0, (at.x + at.y * 0.6 - mix(14, -40, fract(time / 7))).abs())
  color * mix(0.55, 1.1, smoothstep(-1.8, 0.8, at.y)) + gold * (gleam * 0.22)
}

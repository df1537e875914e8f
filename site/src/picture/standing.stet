// The ground is drawn as a map, and things stand up from it toward the top of the picture, as in a
// folk painting. Whatever has its foot farther south is in front.
import gpu
import graphics { RenderPass }
import shading { Quad, Vec2, smoothstep, vec2, vec4 }
import ./light { View, shadow_color }
import ./paint { Paint }

// The rectangle that a thing is painted on. It reaches `above` its foot, and `below` it.
pub data Cutout { foot: Vec2, half_width: F32, above: F32, below: F32 }

// `picture` is given a point that's measured from the item's foot, with y running down.
pub inline fn draw<T: Plain>(
  edit pass: RenderPass,
  items: gpu.Buffer<T>,
  view: View,
  cutout_of: pure fn(T) -> Cutout,
  picture: pure fn(T, Vec2) -> Paint,
) {
  pass.draw(
    :triangle_strip,
    4,
    items.size,
    :premultiplied,
    (corner, k) => {
      cutout = cutout_of(items.items()[k])
      offset = vec2(
        if corner % 2 == 0 { -cutout.half_width } else { cutout.half_width },
        if corner < 2 { -cutout.above } else { cutout.below },
      )
      clip = view.camera.project(cutout.foot + offset)
      (vec4(clip.x, clip.y, 0.5 - cutout.foot.y / 2000, 1), offset)
    },
    (_, offset, k) => {
      color = picture(items.items()[k], offset).color

      // A nearly clear pixel mustn't hide what's drawn behind it later.
      if color.a < 0.2 { none } else { color }
    },
    depth: :test_and_write,
  )
}

// Draws a soft oval of shadow that fills each item's quad.
pub inline fn draw_shadows<T: Plain>(
  edit pass: RenderPass,
  items: gpu.Buffer<T>,
  quad_of: pure fn(T) -> Quad,
) {
  pass.draw_quads(
    items,
    :alpha,
    quad_of,
    (pixel, _) => shadow_color.with_alpha(smoothstep(0.5, 0.36, (pixel.uv - 0.5).length()) * 0.5),
  )
}

// Golden threads, and the glints of light where they're tied.
import gpu
import graphics { RenderPass }
import shading { Quad, Vec2, exp, saturate, srgb, vec2, white }
import ./light { View, shadow_color }
import ./paint { Paint }

const thread_gold = srgb(0xffbb26)
const white_gold = srgb(0xffeb9e)

// A thread with `slack` arches and flutters. Only the `paid_out` share of it is drawn, starting at
// `from`. `weight` is 1 for a strand of the net.
pub data Thread {
  from: Vec2,
  to: Vec2,
  weight: F32,
  slack: F32 = 0,
  paid_out: F32 = 1,
  whiteness: F32 = 0,
}

pub fn Thread.point(self, share: F32, time: F32) -> Vec2 {
  length = (@to - @from).length()
  belly = share * (1 - share) * @slack * min(length, 24 + length * 0.3)
  flutter = (share * 7 - time * 1.6 + @from.x * 0.03).sin()
  @from.mix(@to, share) + vec2(0.25 + flutter * 0.12, flutter * 0.1 - 0.7) * belly
}

// Each thread is drawn as a ribbon of this many straight `pieces`.
pub fn draw(edit pass: RenderPass, list: [Thread], pieces: Size, view: View) {
  threads = gpu.Buffer.of(list)
  piece_share = 1 / F32(pieces)
  pass.draw(
    :triangle_strip,
    pieces * 2 + 2,
    threads.size,
    :premultiplied,
    (corner, k) => {
      thread = threads.items()[k]
      share = F32(corner / 2) * piece_share * thread.paid_out
      at = thread.point(share, view.time)
      sideways = (thread.point(share + 0.01, view.time) - at).normalize_or_zero().perpendicular()
      aside = (F32(corner % 2) * 2 - 1) * (width(thread.weight, view) / 2 + view.pixel * 2)
      (view.camera.project(at + sideways * aside), vec2(aside, sheen(at, view.time)))
    },
    (_, ribbon, k) => {
      thread = threads.items()[k]
      var paint = Paint { pixel: view.pixel }

      // A dark edge keeps a loose thread from getting lost against the crowd.
      breadth = width(thread.weight, view)
      paint.line(ribbon.x, breadth + view.pixel * 2.4, shadow_color, saturate(thread.slack) * 0.4)
      paint.line(
        ribbon.x,
        breadth * (0.9 + ribbon.y * 0.5),
        thread_gold.mix(white_gold, ribbon.y * 0.6).mix(white, thread.whiteness),
      )
      paint.color
    },
  )
}

// A thread stays fine when it's near, and doesn't vanish when it's far.
fn width(weight: F32, view: View) -> F32 { weight * (0.045 + view.pixel * 0.3) }

// Bands of light that drift over the gold.
fn sheen(at: Vec2, time: F32) -> F32 {
  ((at.x * 0.07 + at.y * 0.045 - time * 0.8).sin() * 0.5 + 0.5).powi(4)
}

// A point of light with a halo. One with a `ring` has a circle of that radius instead of a point.
pub data Glint { at: Vec2, radius: F32, strength: F32 = 1, ring: F32 = 0 }

pub fn draw_glints(edit pass: RenderPass, glints: [Glint], view: View) {
  pass.draw_quads(
    gpu.Buffer.of(glints),
    :add,
    glint => Quad.square(glint.at, glint.ring + glint.radius * 6),
    (pixel, glint) => {
      distance = ((pixel.position_2d() - glint.at).length() - glint.ring).abs()
      core = saturate(0.5 - (distance - glint.radius) / view.pixel)
      halo = exp(-(distance / glint.radius).powi(2) / 8) * (0.1 + view.lateness() * 0.08)
      (thread_gold.mix(white_gold, 0.5) * core + thread_gold * thread_gold * halo).with_alpha(
        glint.strength
      )
    },
  )
}

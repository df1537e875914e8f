// The fish on its bier, and the six who carry it.
import gpu
import graphics { RenderPass }
import math { pi }
import shading { Quad, Vec2, clamp, mix, vec2 }
import ../rules/bearers { bearer_count }
import ../town/procession { Procession }
import ./cloth { Cloth }
import ./fish
import ./light { View }
import ./looks
import ./paint { Paint, box, disc, limb, oval }
import ./palette { gold, green, ink, ivory, red }
import ./standing { Cutout }

pub const pole_height: F32 = F32(bearers.carry_height) / 100
const fish_scale: F32 = 1.25
pub const fish_height: F32 = pole_height + 4.9
pub const pole_spacing: F32 = 1.1

// The fish and its bearers fit in a box of this size, whichever way they face.
pub const extent = vec2(F32(29), 20.5)

// The bearers keep the coffin's painted side toward us, and step sideways to go north or south.
// `swing` is 1 while it faces east and -1 while it faces west, and passes between in under a
// second.
pub data Bier { at: Vec2, swing: F32 }

pub fn pose(procession: Procession) -> Bier {
  coffin = procession.coffin()
  Bier { at: coffin.at, swing: clamp(coffin.heading.x / 0.025, -1, 1) }
}

fn Bier.facing(self) -> F32 {
  if @swing < 0 { -1 } else { 1 }
}

// This is negative when it faces west. The fish narrows as it's swung round, but skips the part of
// the turn where it would be seen end on.
fn Bier.breadth(self) -> F32 { @facing() * mix(0.78, 1, @swing.abs()) }

// The middle of the coffin's `extent`, in the picture.
pub fn middle(coffin: Bier) -> Vec2 { coffin.at - vec2(0, 8.4) }

// Where the net is tied on. As the fish is swung round, this passes behind its body.
pub fn tail(coffin: Bier) -> Vec2 {
  coffin.at - vec2(coffin.swing * fish.radii.x * fish_scale, fish_height)
}

// Whether a point of the picture is on the fish, its bier or a bearer.
pub fn is_painted_at(coffin: Bier, at: Vec2, tick: Size, view: View) -> Bool {
  picture(at - coffin.at, coffin.breadth(), view).is_solid()
    or bearers_of(coffin, tick).any(
      bearer => bearer.picture((at - bearer.at) * vec2(1, -1), coffin.facing(), view).is_solid()
    )
}

// Whether it's beside the fish's body, or among the bearers.
pub fn is_near(coffin: Bier, at: Vec2) -> Bool {
  half = vec2(6, 0)
  [3.5, fish_height].any(height => limb(at - coffin.at + vec2(0, height), -half, half, 3.8) < 0)
}

// Heights are in meters.
pub data Bearer { at: Vec2, shoulder: F32, hands: F32 }

pub fn bearers_of(coffin: Bier, tick: Size) -> List<Bearer> {
  var all = List<Bearer>()
  for k in 0..bearer_count {
    stance = bearers.stance(k, tick)
    all.push(Bearer {
      at: coffin.at + vec2((F32(k) - 2.5) * 2.3, F32(k % 2 * 2 - 1) * pole_spacing),
      shoulder: F32(stance.shoulder) / 100,
      hands: F32(stance.shoulder + stance.reach) / 100,
    })
  }

  all
}

pub fn draw_shadow(edit pass: RenderPass, coffin: Bier, view: View) {
  across = vec2(8.5, 0)
  under = Quad { center: coffin.at + view.shadow(), across, down: vec2(0, 2) }
  cast = Quad { center: coffin.at + view.shadow() * fish_height, across, down: under.down * 1.3 }
  standing.draw_shadows(edit pass, gpu.Buffer.of([under, cast]), quad => quad)
}

pub fn draw(edit pass: RenderPass, coffin: Bier, tick: Size, view: View) {
  standing.draw(
    edit pass,
    gpu.Buffer.of(bearers_of(coffin, tick)),
    view,
    bearer => Cutout { foot: bearer.at, half_width: 1.8, above: 7, below: 0.4 },
    (bearer, at) => bearer.picture(vec2(at.x, -at.y), coffin.facing(), view),
  )

  // The coffin counts as standing a little to the south, so that it's in front of all its bearers.
  south = vec2(0, 7)
  standing.draw(
    edit pass,
    gpu.Buffer.of([coffin]),
    view,
    bier => Cutout { foot: bier.at + south, half_width: 15, above: 28, below: 1 },
    (bier, at) => picture(at + south, bier.breadth(), view),
  )
}

fn picture(offset: Vec2, breadth: F32, view: View) -> Paint {
  var paint = Paint { pixel: view.pixel }
  on_bier = offset + vec2(0, pole_height)
  for side in [-pole_spacing, pole_spacing] {
    for end in [F32(3.4), -3.4] {
      paint.lay(limb(on_bier, vec2(end, side), vec2(end, -2), 0.16), gold * 0.55)
    }

    paint.lay(limb(on_bier, vec2(-7.4, side), vec2(7.4, side), 0.17), gold)
  }

  paint.pixel /= fish_scale
  on_fish = (offset + vec2(0, fish_height)) / vec2(breadth, -1) / fish_scale
  fish.paint_on(edit paint, on_fish, view.time)
  paint
}

// He wears a white suit with a kente sash, and dark glasses. Here y runs up from his feet.
fn Bearer.picture(self, at: Vec2, facing: F32, view: View) -> Paint {
  var paint = Paint { pixel: view.pixel }
  swing = (view.beat() * pi).sin()
  hips = vec2(swing * 0.18, @shoulder - 2.3)
  suit = ivory * mix(1, 0.6, shading.smoothstep(-0.2, 0.9, at.x))
  for side in [F32(-1), 1] {
    foot = vec2(side * 0.5 + swing * 0.3, 0.15 + max(side * (view.beat() * pi).cos(), 0) * 0.4)
    paint.lay(limb(at, hips + vec2(side * 0.26, 0), foot, 0.24), suit * 0.85)
    paint.lay(oval(at, foot + vec2(facing * 0.14, -0.08), vec2(0.4, 0.2)), red)
    hand = vec2(side * 0.85, @hands)
    paint.lay(limb(at, vec2(side * 0.6, @shoulder - 0.3), hand, 0.18), suit)
    paint.lay(disc(at, hand, 0.26), looks.lightest_skin)
  }

  jacket = limb(at, hips + vec2(0, 0.4), vec2(0, @shoulder - 0.6), 0.62)
  paint.lay(jacket, suit)
  sash = Cloth { pattern: :kente, ground: green, print: gold }
  paint.lay(
    max(jacket, (at.y - @shoulder + 1.1 - at.x).abs() - 0.36),
    sash.color_at(at - hips, paint),
  )
  head = vec2(0, @shoulder + 0.48)
  paint.lay(oval(at, head, vec2(0.43, 0.52)), looks.lightest_skin * 0.75)
  paint.lay(box(at, head + vec2(facing * 0.1, 0.06), vec2(0.34, 0.08)), ink)
  paint.lay(box(at, head + vec2(0, 0.48), vec2(0.38, 0.17)), red)
  paint
}

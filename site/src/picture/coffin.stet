// The fish on its bier, and the six who carry it.
import gpu
import graphics { RenderPass }
import math { pi }
import shading { Quad, Vec2, vec2 }
import ../rules/bearers { bearer_count }
import ../town/procession { Procession }
import ../town/roundabout { Pose }
import ./cloth { Cloth }
import ./fish
import ./light { View }
import ./looks
import ./paint { Paint, box, disc, limb, oval }
import ./palette { gold, green, ink, ivory, red }
import ./standing { Cutout }

pub const pole_height: F32 = F32(bearers.carry_height) / 100
const fish_scale: F32 = 1.25
pub const fish_height: F32 = pole_height + 4.9
pub const pole_spacing: F32 = 1.1

// The bearers swing the coffin as they dance, to keep its painted side toward us for as long as
// they can.
pub fn pose(procession: Procession) -> Pose {
  Pose { at, heading } = procession.coffin()
  Pose { at, heading: (heading * vec2(1, 0.16)).normalize_or_zero() }
}

pub fn tail(coffin: Pose) -> Vec2 {
  coffin.at - coffin.heading * (fish.radii.x * fish_scale) - vec2(0, fish_height)
}

// Whether a point of the picture is on the fish, its bier or a bearer.
pub fn is_painted_at(coffin: Pose, at: Vec2, tick: Size, view: View) -> Bool {
  picture(at - coffin.at, coffin.heading, view).is_solid()
    or bearers_of(coffin, tick).any(
      bearer => bearer.picture((at - bearer.at) * vec2(1, -1), coffin.heading, view).is_solid()
    )
}

// Whether it's beside the fish's body, or among the bearers.
pub fn is_near(coffin: Pose, at: Vec2) -> Bool {
  half = coffin.heading * 6
  [3.5, fish_height].any(height => limb(at - coffin.at + vec2(0, height), -half, half, 3.8) < 0)
}

// Heights are in meters.
pub data Bearer { at: Vec2, shoulder: F32, hands: F32 }

pub fn bearers_of(coffin: Pose, tick: Size) -> List<Bearer> {
  var all = List<Bearer>()
  for k in 0..bearer_count {
    stance = bearers.stance(k, tick)
    spot = vec2((F32(k) - 2.5) * 2.3, F32(k % 2 * 2 - 1) * pole_spacing)
    all.push(Bearer {
      at: coffin.at + spot.rotate(coffin.heading),
      shoulder: F32(stance.shoulder) / 100,
      hands: F32(stance.shoulder + stance.reach) / 100,
    })
  }

  all
}

pub fn draw_shadow(edit pass: RenderPass, coffin: Pose, view: View) {
  across = coffin.heading * 8.5
  under = Quad {
    center: coffin.at + view.shadow(),
    across,
    down: coffin.heading.perpendicular() * 2,
  }

  cast = Quad { center: coffin.at + view.shadow() * fish_height, across, down: under.down * 1.3 }
  standing.draw_shadows(edit pass, gpu.Buffer.of([under, cast]), quad => quad)
}

pub fn draw(edit pass: RenderPass, coffin: Pose, tick: Size, view: View) {
  standing.draw(
    edit pass,
    gpu.Buffer.of(bearers_of(coffin, tick)),
    view,
    bearer => Cutout { foot: bearer.at, half_width: 1.8, above: 7, below: 0.4 },
    (bearer, at) => bearer.picture(vec2(at.x, -at.y), coffin.heading, view),
  )

  // The coffin counts as standing a little to the south, so that it's in front of all its bearers.
  south = vec2(0, 7)
  standing.draw(
    edit pass,
    gpu.Buffer.of([coffin]),
    view,
    bier => Cutout { foot: bier.at + south, half_width: 15, above: 36, below: 1 },
    (bier, at) => picture(at + south, bier.heading, view),
  )
}

fn picture(offset: Vec2, heading: Vec2, view: View) -> Paint {
  var paint = Paint { pixel: view.pixel }
  on_bier = offset + vec2(0, pole_height)
  for side in [-pole_spacing, pole_spacing] {
    middle = heading.perpendicular() * side
    for end in [heading * 3.4, heading * -3.4] {
      paint.lay(limb(on_bier, middle + end, end - vec2(0, 2), 0.16), gold * 0.55)
    }

    paint.lay(limb(on_bier, middle - heading * 7.4, middle + heading * 7.4, 0.17), gold)
  }

  paint.pixel /= fish_scale
  fish.paint_on(edit paint, (offset + vec2(0, fish_height)) / fish_scale, heading, view.time)
  paint
}

// He wears a white suit with a kente sash, and dark glasses. Here y runs up from his feet.
fn Bearer.picture(self, at: Vec2, heading: Vec2, view: View) -> Paint {
  var paint = Paint { pixel: view.pixel }
  swing = (view.beat() * pi).sin()
  hips = vec2(swing * 0.18, @shoulder - 2.3)
  suit = ivory * shading.mix(1, 0.6, shading.smoothstep(-0.2, 0.9, at.x))
  for side in [F32(-1), 1] {
    foot = vec2(side * 0.5 + swing * 0.3, 0.15 + max(side * (view.beat() * pi).cos(), 0) * 0.4)
    paint.lay(limb(at, hips + vec2(side * 0.26, 0), foot, 0.24), suit * 0.85)
    paint.lay(oval(at, foot + vec2(heading.x * 0.14, -0.08), vec2(0.4, 0.2)), red)
    hand = vec2(0, @hands) + vec2(heading.x, -heading.y) * (side * 0.85)
    paint.lay(limb(at, vec2(side * 0.6, @shoulder - 0.3), hand, 0.18), suit)
    paint.lay(disc(at, hand, 0.26), looks.lightest_skin)
  }

  jacket = limb(at, hips + vec2(0, 0.4), vec2(0, @shoulder - 0.6), 0.62)
  paint.lay(jacket, suit)
  sash = Cloth { pattern: :kente, ground: green, print: gold }
  paint.lay(
    max(jacket, (at.y - @shoulder + 1.1 - at.x).abs() - 0.36),
    sash.color_at(at - hips, paint),
  )
  head = vec2(0, @shoulder + 0.48)
  paint.lay(oval(at, head, vec2(0.43, 0.52)), looks.lightest_skin * 0.75)
  paint.lay(box(at, head + vec2(heading.x * 0.1, 0.06), vec2(0.34, 0.08)), ink)
  paint.lay(box(at, head + vec2(0, 0.48), vec2(0.38, 0.17)), red)
  paint
}

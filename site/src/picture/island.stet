// The island, which is a lawn with paved walks that lead to a black star. Both are dark, so that
// gold shines against them.
import math { tau }
import shading { Vec2, direction, floor, fract, noise, srgb, vec2 }
import ../town/roundabout { island_radius }
import ./paint { Paint, limb, scatter, stripes }
import ./palette { gold, green, ink, red }

const lawn = srgb(0x264e20)
const dry_lawn = srgb(0x405a24)
const stone = srgb(0x4d463f)
const joint = srgb(0x241f1c)
const edging = srgb(0x94785c)

pub fn paint_on(edit paint: Paint, at: Vec2) {
  (radius, bearing) = (at.length(), roundabout.bearing_of(at))
  paint.lay(radius - island_radius, ink)
  paint_border(edit paint, radius, bearing / tau)
  paint_lawn(edit paint, at, radius - island_radius + 2.4)
  paint_walks(edit paint, at, radius, bearing)
  paint.lay(radius - 8, red)
  paint.lay(radius - 7.2, green)
  paint.lay(radius - 6.4, gold)
  paint.lay(star(at, 6), ink)
}

// A strip of kente, in blocks that are woven first one way and then the other.
fn paint_border(edit paint: Paint, radius: F32, turn: F32) {
  block = fract(turn * 30)
  color = if block < 0.25 { red } else if 0.5 < block < 0.75 { green } else { gold }
  strip = (radius - island_radius + 1.2).abs() - 0.9
  bars = if fract(block * 2) < 0.5 { stripes(radius, 0.6) } else { stripes(turn * 300, 0.625) }
  paint.lay(strip, color * 0.75)
  paint.line(bars, 0.2, ink, paint.cover(strip))
}

// It's mown in straight stripes, and is dry in patches. Each square has one tuft.
fn paint_lawn(edit paint: Paint, at: Vec2, outside: F32) {
  mown = 0.9 + paint.cover(stripes(at.x + at.y, 9) - 2.25) * 0.2
  paint.lay(outside, lawn.mix(dry_lawn, noise(at * 0.13)) * (mown * (0.85 + noise(at * 2.3) * 0.2)))

  square = (at / 1.7).map(floor)
  seed = square.x + square.y * 71 + 3000
  root = (square + vec2(0.25 + scatter(seed) * 0.5, 0.4 + scatter(seed + 37) * 0.5)) * 1.7
  blade = vec2((at.x - root.x).abs(), root.y - at.y)
  tuft =
    min(limb(blade, Vec2.zero(), vec2(0, 0.5), 0), limb(blade, vec2(0.08, 0), vec2(0.3, 0.36), 0))
  paint.line(tuft, 0.07, dry_lawn * 2, paint.cover(outside))
}

// One walk goes round the edge and one round the star, and a spoke comes from each crossing.
fn paint_walks(edit paint: Paint, at: Vec2, radius: F32, bearing: F32) {
  spokes = stripes(bearing, tau / F32(roundabout.avenue_count)).sin() * radius - 2.2
  walks = max(min(spokes, min(radius - 13, 42 - radius)), radius - island_radius + 2.4)
  paint.lay(walks - 0.3, edging)
  paint_flagstones(edit paint, at, walks)
}

// Each flagstone is half a length out of step with those beside it.
fn paint_flagstones(edit paint: Paint, at: Vec2, outside: F32) {
  course = floor(at.y / 1.5)
  along = at.x + course
  shade = scatter(floor(along / 2) + course * 71 + 9000) - 0.5
  paint.lay(outside, stone * (1 + shade * 0.6 * paint.detail(2)))
  paint.line(min(stripes(at.y, 1.5), stripes(along, 2)), 0.12, joint, paint.cover(outside))
}

pub fn star(at: Vec2, radius: F32) -> F32 {
  folded = direction(stripes(at.x.atan2(-at.y), tau / 5)) * at.length()
  (folded - vec2(radius, 0)).dot(direction(tau / 5))
}

// The flagstones go on down the middle of Harbour Street, between painted kerbs.
pub fn paint_harbour_street(edit paint: Paint, at: Vec2) {
  kerb = at.y.abs() - 9
  paint.lay(kerb - 0.9, if stripes(at.x, 4) < 1 { red * 0.75 } else { gold * 0.75 })
  paint_flagstones(edit paint, at, kerb)
}

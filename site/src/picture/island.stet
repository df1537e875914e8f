// The island, which is paved as a sea in mosaic, with shoals of herring round a black star.
import math { tau }
import shading { Vec2, direction, floor, fract, smoothstep, srgb, vec2 }
import ../town/roundabout { island_radius }
import ./paint { Paint, oval, scatter, stripes }
import ./palette { gold, green, ink, ivory, red }

const deep = srgb(0x0c2357)
const shallow = srgb(0x0f5f86)
const foam = srgb(0x58b9c9)

pub fn paint_on(edit paint: Paint, at: Vec2) {
  (radius, turn) = (at.length(), roundabout.bearing_of(at) / tau)
  paint.lay(radius - island_radius, ink)
  paint_border(edit paint, radius, turn)
  paint_waves(edit paint, radius, turn)
  paint_shoals(edit paint, radius, turn)
  paint.lay(radius - 8, red)
  paint.lay(radius - 7.2, green)
  paint.lay(radius - 6.4, gold)
  paint.lay(star(at, 6), ink)
}

// A strip of kente, in blocks that are woven first one way and then the other.
fn paint_border(edit paint: Paint, radius: F32, turn: F32) {
  block = fract(turn * 30)
  color = if block < 0.25 { red } else if 0.5 < block < 0.75 { green } else { gold }
  strip = (radius - island_radius + 1.2).abs() - 0.9
  bars = if fract(block * 2) < 0.5 { stripes(radius, 0.6) } else { stripes(turn * 300, 0.625) }
  paint.lay(strip, color * 0.75)
  paint.line(bars, 0.2, ink, paint.cover(strip))
}

fn paint_waves(edit paint: Paint, radius: F32, turn: F32) {
  sea = radius - island_radius + 2.4
  scalloped = radius + (turn * tau * 18).sin().abs() * radius * 0.035
  course = floor(radius / 0.6)
  tile = scatter(floor(turn * course * tau) + course * 71) - 0.5
  depth = smoothstep(6, 62, floor(scalloped / 4) * 4) + fract(scalloped / 4) * 0.16
  paint.lay(sea, deep.mix(shallow, depth) * (1 + tile * 0.4 * paint.detail(0.6)))
  paint.line(stripes(scalloped, 4), 0.18, foam, paint.cover(sea) * 0.22)
}

fn paint_shoals(edit paint: Paint, radius: F32, turn: F32) {
  if not (12 < radius < 44) { return }
  shoal = floor(radius / 8 + 0.5)
  count = shoal * 6
  at = vec2((fract(turn * count + shoal * 0.4) - 0.5) * tau * radius / count, radius - shoal * 8)
  tail = max(at.y.abs() + (at.x + 1.2) * 0.7, -2.3 - at.x)
  paint.lay(min(oval(at, vec2(0.2, 0), vec2(1.8, 0.62)), tail), foam, 0.3)
  paint.lay((at - vec2(1.3, 0)).length() - 0.16, deep)
}

pub fn star(at: Vec2, radius: F32) -> F32 {
  folded = direction(stripes(at.x.atan2(-at.y), tau / 5)) * at.length()
  (folded - vec2(radius, 0)).dot(direction(tau / 5))
}

// The mosaic goes on down the middle of Harbour Street, toward the real sea.
pub fn paint_river(edit paint: Paint, at: Vec2) {
  bank = at.y.abs() - 9
  scalloped = at.x + (at.y * 0.52).sin().abs() * 1.4
  paint.lay(bank - 0.9, if stripes(at.x, 4) < 1 { red * 0.75 } else { gold * 0.75 })
  paint.lay(bank, deep.mix(shallow, 0.3 + fract(scalloped / 4) * 0.3))
  paint.line(stripes(scalloped, 4), 0.18, foam, paint.cover(bank) * 0.22)
}

// All that's flat: the earth, the bay, the paving and the roads.
import gpu
import graphics { RenderPass }
import math { tau }
import shading { Quad, Rgb, Vec2, floor, noise, smoothstep, srgb, vec2 }
import ../town/roundabout { avenue_half_width, island_radius, kerb_radius, lane_width }
import ../town/streets
import ./island
import ./light { View }
import ./paint { Paint, limb, scatter, stripes }
import ./palette { gold, ink, ivory }

const earth = srgb(0x9c5636)
const paving = srgb(0xc4925f)
const asphalt = srgb(0x3b3548)
const grass = srgb(0x4f7f3a)
const sand = srgb(0xefd39c)
const surf = srgb(0x3fb8ae)
const open_sea = srgb(0x12568c)

// A straight piece of a street.
pub data Stretch { from: Vec2, to: Vec2, half_width: F32 }

pub fn stretches() -> List<Stretch> {
  streets.all.filter(street => street.kind is :market | :lane).flat_map(street => {
    step = street.arc.length / 12
    List.filled_by(12, k => Stretch {
      from: street.arc.point(F32(k) * step, 0),
      to: street.arc.point(F32(k + 1) * step, 0),
      half_width: street.half_width + 1,
    })
  })
}

pub const bay_center = vec2(-540, 0)

// How far inland a place is. Harbour Street ends at the beach.
pub fn distance_from_sea(at: Vec2) -> F32 { (at - bay_center).length() - 190 }

pub fn draw(edit pass: RenderPass, paved: gpu.Buffer<Stretch>, view: View) {
  pass.fill(pixel => earth * grain(pixel.position_2d()))
  pass.draw_quads(
    paved,
    :alpha,
    stretch => Quad.stroke(stretch.from, stretch.to, stretch.half_width + 1),
    (pixel, stretch) => {
      at = pixel.position_2d()
      edge = limb(at, stretch.from, stretch.to, stretch.half_width)
      (paving * grain(at)).with_alpha(smoothstep(0.8, -0.4, edge))
    },
  )
  pass.fill_with_alpha(:premultiplied, pixel => {
    at = pixel.position_2d()
    var paint = Paint { pixel: view.pixel }
    if distance_from_sea(at) < 30 { paint_bay(edit paint, at, view.time) }
    if at.length() > island_radius - 1 { paint_roads(edit paint, at) }
    if -330 < at.x < -kerb_radius - 0.5 and at.y.abs() < 11 {
      island.paint_harbour_street(edit paint, at)
    }

    if at.length() < island_radius + 1 { island.paint_on(edit paint, at) }
    paint.color
  })
}

fn grain(at: Vec2) -> F32 { 0.86 + noise(at * 0.17) * 0.2 + noise(at * 1.9) * 0.08 }

fn paint_bay(edit paint: Paint, at: Vec2, time: F32) {
  shore = distance_from_sea(at) + noise(at * 0.06) * 5
  paint.lay(shore - 29, sand * grain(at))
  water = shore - (time * 0.6).sin() * 1.2
  paint.lay(water, surf.mix(open_sea, smoothstep(0, -45, shore)))
  breakers = stripes(shore - time * 1.3 + noise(at * 0.25) * 2.5, 9)
  paint.line(breakers, 1.1, ivory, paint.cover(water) * smoothstep(-45, 5, shore))
  paint.line(water, 0.8, ivory)
}

fn paint_roads(edit paint: Paint, at: Vec2) {
  (radius, aside) = (at.length(), streets.distance_to_avenue(at))
  paved = min(radius - streets.plaza_radius - 2, aside - 17.5)
  if paved > 1 { return }
  paint.lay(paved, paving * grain(at))
  paint.line(stripes(radius, 4.5), 0.35, earth, paint.cover(paved) * 0.35)

  road = rounded_union(radius - kerb_radius, aside - avenue_half_width, 15)
  is_white = stripes(radius + aside, 3) < 0.75
  paint.lay(road - 0.5, if is_white { ivory } else { ink })
  paint.lay(road, asphalt * grain(at))
  if radius < kerb_radius {
    paint_ring_markings(edit paint, radius, roundabout.bearing_of(at))
  } else {
    paint_avenue_markings(edit paint, radius, aside)
  }
}

fn rounded_union(a: F32, b: F32, radius: F32) -> F32 {
  min(a, b) - max(radius - (a - b).abs(), 0).powi(2) / (4 * radius)
}

fn paint_ring_markings(edit paint: Paint, radius: F32, bearing: F32) {
  from_crossing = stripes(bearing, tau / F32(roundabout.avenue_count))
  zebra = (from_crossing - roundabout.sector_angle * 0.42) * radius
  dashes = paint.cover((stripes(bearing, tau / 90) - tau / 400) * radius)
    * paint.cover(max(1 - zebra, max(island_radius + 1 - radius, radius - kerb_radius + 1)))
  paint.line(stripes(radius - island_radius, lane_width), 0.14, ivory, dashes * 0.35)
  paint.line(stripes(radius, 1.8), 0.85, ivory, paint.cover(zebra) * 0.6)
}

fn paint_avenue_markings(edit paint: Paint, radius: F32, aside: F32) {
  median = max(aside - 0.7, kerb_radius + 3 - radius)
  paint.lay(median - 0.2, gold)
  paint.lay(median, grass)
  dashes = paint.cover(max(stripes(radius, 5) - 1.1, kerb_radius + 12 - radius))
  paint.line(aside - 4.6, 0.14, ivory, dashes * 0.4)
}

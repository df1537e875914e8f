// Houses and shops, with painted walls and hipped roofs of corrugated iron.
import gpu
import graphics { RenderPass }
import shading { Rgb, Vec2, noise, random, sign, smoothstep, srgb, vec2 }
import ./block { Block }
import ./light { View, facing }
import ./paint { Paint, box, stripes }
import ./palette { bright, gold, ink, ivory }
import ./plots { Plot }
import ./standing

const rust = srgb(0x8f4526)

const roof_colors: [Rgb; 8] = [
  rust,
  srgb(0xb5562e),
  srgb(0xa83a2c),
  srgb(0xc9773d),
  srgb(0x9aa0a3),
  srgb(0xb9b2a2),
  srgb(0x3a7f86),
  srgb(0x3f6598),
]

pub data House { at: Vec2, block: Block, walls: Rgb, trim: Rgb, roof: Rgb }

pub fn build(plots: [Plot]) -> List<House> {
  houses = List.filled_by(plots.size, k => {
    Plot { pose, half_size } = plots[k]
    House {
      at: pose.at,
      block: Block { heading: pose.heading, half_size, top: 3 + random(k * 3) * 0.8 },
      walls: bright(random(k * 3 + 1)).mix(ivory, 0.22),
      trim: bright(random(k * 3 + 1) + 0.1) * 0.6,
      roof: roof_colors[(random(k * 3 + 2) * 8).to_int_clamped(0, 7)],
    }
  })

  houses.sorted_by(house => house.at.y.to_int_clamped())
}

pub fn draw_shadows(edit pass: RenderPass, houses: gpu.Buffer<House>, view: View) {
  pass.draw_quads(
    houses,
    :alpha,
    house => house.block.shadow_quad(house.at, view),
    (pixel, house) => house.block.shadow(pixel.position_2d() - house.at, view),
  )
}

pub fn draw(edit pass: RenderPass, houses: gpu.Buffer<House>, view: View) {
  standing.draw(
    edit pass,
    houses,
    view,
    house => house.block.cutout(house.at),
    (house, at) => {
      var paint = Paint { pixel: view.pixel }
      house.paint_walls(edit paint, at, view)
      house.paint_roof(edit paint, house.block.on_top(at))
      paint
    },
  )
}

fn House.paint_walls(self, edit paint: Paint, at: Vec2, view: View) {
  wall = @block.wall(at)
  below_eaves = smoothstep(@block.top + 0.4, @block.top - 1.2, wall.height)
  paint.lay(wall.outside, @walls * facing(wall.normal) * below_eaves)
  paint.lay(max(wall.outside, wall.height - 0.7), @trim * facing(wall.normal))

  lamplight = ink.mix(gold * 1.6, smoothstep(0.6, 0.9, view.lateness()))
  windows = box(vec2(stripes(wall.along, 2.1), wall.height), vec2(0, 1.6), vec2(0.42, 0.42))
  paint.lay(max(wall.outside, windows - 0.12), ivory * facing(wall.normal))
  paint.lay(max(wall.outside, windows), lamplight)
  door = box(vec2(wall.along, wall.height), vec2(0, 1.1), vec2(0.6, 1.1))
  if not wall.is_end { paint.lay(max(wall.outside, door), @trim * 0.5) }
}

fn House.paint_roof(self, edit paint: Paint, at: Vec2) {
  from_eaves = at.abs() - @block.half_size - 0.3
  outside = max(from_eaves.x, from_eaves.y)
  is_hip = from_eaves.x > from_eaves.y
  downhill = (if is_hip { vec2(sign(at.x), 0) } else { vec2(0, sign(at.y)) }).rotate(@block.heading)
  weathered = @roof.mix(rust, smoothstep(0.55, 0.95, noise(at * vec2(0.9, 0.3) + @at)) * 0.6)
  paint.lay(outside, weathered * facing(downhill.rotate(vec2(0.8, 0.45))))
  sheets = stripes(if is_hip { at.y } else { at.x }, 0.7)
  paint.line(sheets, 0.14, ink, paint.cover(outside) * 0.4 * paint.detail(0.9))
  ridge = min((from_eaves.x - from_eaves.y).abs(), if is_hip { 9 } else { at.y.abs() })
  paint.line(ridge, 0.2, @roof.mix(ivory, 0.2), paint.cover(outside))
}

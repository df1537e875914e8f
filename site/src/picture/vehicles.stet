// Taxis, with Accra's yellow corners, and the minibuses that are called tro-tros.
import gpu
import graphics { RenderPass }
import shading { Rgb, Vec2, random, srgb, vec2 }
import ../town/roundabout { Pose }
import ../town/vehicle { Vehicle }
import ./block { Block, Wall }
import ./light { View, facing }
import ./paint { Paint, box, disc, stripes }
import ./palette { bright, gold, ink, ivory, red }
import ./standing

const glass = srgb(0x1d3a52)

// Vehicles are drawn this much smaller than the models below, so that one can change lane between
// two others, even where the ring's cells are shortest.
pub const scale: F32 = 0.85

pub data Car { pose: Pose, is_taxi: Bool, color: Rgb, trim: Rgb }

pub fn car(vehicle: Vehicle) -> Car {
  is_taxi = vehicle.id % 5 < 3
  color = bright(random(vehicle.id + 500))
  is_white = not is_taxi and vehicle.id % 2 == 0
  trim = bright(random(vehicle.id + 500) + 0.1)
  Car { pose: vehicle.pose(), is_taxi, color: if is_white { ivory } else { color }, trim }
}

pub fn draw_shadows(edit pass: RenderPass, cars: gpu.Buffer<Car>, view: View) {
  pass.draw_quads(
    cars,
    :alpha,
    car => car.body().shadow_quad(car.pose.at, view),
    (pixel, car) => car.body().shadow(pixel.position_2d() - car.pose.at, view),
  )
}

pub fn draw(edit pass: RenderPass, cars: gpu.Buffer<Car>, view: View) {
  standing.draw(
    edit pass,
    cars,
    view,
    car => car.body().cutout(car.pose.at),
    (car, offset) => {
      var paint = Paint { pixel: view.pixel / scale }
      at = offset / scale
      if car.is_taxi { car.paint_taxi(edit paint, at) } else { car.paint_minibus(edit paint, at) }
      paint
    },
  )
}

fn Car.body(self) -> Block {
  Block { heading, half_size, bottom, top } = @model()
  Block { heading, half_size: half_size * scale, bottom: bottom * scale, top: top * scale }
}

fn Car.model(self) -> Block {
  if @is_taxi {
    return Block { heading: @pose.heading, half_size: vec2(2.1, 0.95), bottom: 0.2, top: 0.9 }
  }

  Block { heading: @pose.heading, half_size: vec2(2.4, 1), bottom: 0.2, top: 2 }
}

fn Car.paint_taxi(self, edit paint: Paint, at: Vec2) {
  wall = @model().wall(at)
  is_corner = wall.along.abs() > if wall.is_end { 0.5 } else { 1.05 }
  paint.lay(wall.outside, (if is_corner { gold } else { @color }) * facing(wall.normal))
  @paint_wheels_and_lamps(edit paint, wall)
  top = @model().on_top(at)
  paint.lay(box(top, Vec2.zero(), @model().half_size), @color)
  paint.lay(box(top.abs(), vec2(1.58, 0.7), vec2(0.52, 0.25)), gold)

  cabin = Block { heading: @pose.heading, half_size: vec2(0.95, 0.8), bottom: 0.9, top: 1.4 }
  from_cabin = at + @pose.heading * 0.2
  paint.lay(min(cabin.wall(from_cabin).outside, box(top, vec2(-0.1, 0), vec2(1.25, 0.75))), glass)
  roof = cabin.on_top(from_cabin)
  paint.lay(box(roof, Vec2.zero(), cabin.half_size - 0.05), @color.mix(ivory, 0.06))
  paint.lay(box(roof, vec2(0.2, 0), vec2(0.16, 0.38)), gold)
}

fn Car.paint_minibus(self, edit paint: Paint, at: Vec2) {
  wall = @model().wall(at)
  paint.lay(wall.outside, @color * facing(wall.normal))
  paint.lay(max(wall.outside, (wall.height - 0.9).abs() - 0.12), @trim * facing(wall.normal))
  panes = if wall.is_end { wall.along.abs() - 0.8 } else { stripes(wall.along, 0.96) - 0.38 }
  paint.lay(max(wall.outside, max(panes, (wall.height - 1.48).abs() - 0.3)), glass)
  @paint_wheels_and_lamps(edit paint, wall)

  roof = @model().on_top(at)
  paint.lay(box(roof, Vec2.zero(), @model().half_size), @color)
  paint.line(box(roof, vec2(-0.4, 0), vec2(1.5, 0.72)), 0.08, ink)
  paint.lay(box(roof, vec2(-1.1, 0.05), vec2(0.55, 0.5)), @trim)
  paint.lay(disc(roof, vec2(0.25, -0.1), 0.48), palette.wood)
}

fn Car.paint_wheels_and_lamps(self, edit paint: Paint, wall: Wall) {
  on_wall = vec2(wall.along.abs(), wall.height)
  if wall.is_end {
    lamp = if wall.normal.dot(@pose.heading) > 0 { ivory } else { red }
    paint.lay(disc(on_wall, vec2(0.68, 0.58), 0.16), lamp)
  } else {
    paint.lay(disc(on_wall, vec2(1.4, 0.32), 0.38), ink)
    paint.lay(disc(on_wall, vec2(1.4, 0.32), 0.15), ivory * 0.5)
  }
}

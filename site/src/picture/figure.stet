// One person, painted. Its shapes are measured in meters from the feet, with y running up and x the
// way that the person faces.
import shading { Quad, Vec2, direction, mix, smoothstep, vec2, white }
import ./light { View }
import ./looks { Look }
import ./paint { Paint, box, disc, limb, oval, stripes }
import ./palette { gold, ink, ivory, red }
import ./standing { Cutout }

// Where a hand is when it's held up, for a person of size 1.
const raised_hand: Vec2 = vec2(0.42, 2.55)

// `stride` swings from -1 to 1 as the person walks. `raise` lifts an arm as it goes from 0 to 1,
// and `wave` puts a white handkerchief in that hand.
pub data Figure {
  look: Look,
  at: Vec2,
  facing: F32 = 1,
  stride: F32 = 0,
  raise: F32 = 0,
  wave: F32 = 0,
}

pub fn Figure.cutout(self) -> Cutout {
  Cutout { foot: @at, half_width: 1.4 * @look.size, above: 3.5 * @look.size, below: 0.2 }
}

pub fn Figure.hand(self) -> Vec2 { @at + raised_hand * vec2(@facing, -1) * @look.size }

pub fn Figure.shadow(self, view: View) -> Quad {
  half = view.shadow() * (1.15 * @look.size)
  Quad { center: @at + half * 0.8, across: half, down: vec2(0, 0.36 * @look.size) }
}

pub fn Figure.picture(self, offset: Vec2, view: View) -> Paint {
  var paint = Paint { pixel: view.pixel / @look.size }
  at = vec2(offset.x * @facing, -offset.y) / @look.size
  @paint_legs(edit paint, at)
  bobbed = at + vec2(0, @stride.abs() * 0.07)
  @paint_body(edit paint, bobbed, view.time)
  @paint_head(edit paint, bobbed)
  @paint_load(edit paint, bobbed)
  paint
}

fn Figure.paint_legs(self, edit paint: Paint, at: Vec2) {
  legs = min(
    limb(at, vec2(-0.1, 1), vec2(-0.12 - @stride * 0.26, 0.08), 0.1),
    limb(at, vec2(0.1, 1), vec2(0.12 + @stride * 0.26, 0.08), 0.1),
  )
  paint.lay(legs, if @look.is_female { @look.skin } else { ink.mix(@look.cloth.print, 0.08) })
}

fn Figure.paint_body(self, edit paint: Paint, at: Vec2, time: F32) {
  flutter = (time * 7 + @look.size * 300).sin() * @wave
  hand = vec2(0.42 - @stride * 0.16, 0.95).mix(raised_hand + vec2(flutter * 0.15, 0), @raise)
  arms = min(
    limb(at, vec2(-0.3, 1.58), vec2(-0.42 + @stride * 0.16, 0.95), 0.075),
    limb(at, vec2(0.3, 1.58), hand, 0.075),
  )
  paint.lay(arms, @look.skin)
  if @wave > 0 {
    on_cloth = (at - hand).rotate(direction(flutter * 0.6 - 0.5))
    rippled = on_cloth + vec2((on_cloth.y * 9 + time * 9).sin(), (on_cloth.x * 9).sin()) * 0.04
    paint.lay(box(rippled, vec2(0.26, 0.26), vec2(0.34, 0.34) * @wave), white)
  }

  (hem, flare): (F32, F32) = if @look.is_female { (0.28, 0.11) } else { (0.8, 0.02) }
  half_width = 0.31 + flare * (1.4 - at.y)
  garment = max(max(at.x.abs() - half_width, hem - at.y), disc(at, vec2(0, 0.9), 0.86))
  roundness = mix(1, 0.62, smoothstep(-0.05, 0.35, at.x * @facing))
  paint.lay(garment, @look.cloth.color_at(at, paint) * roundness)
}

fn Figure.paint_head(self, edit paint: Paint, at: Vec2) {
  crown = if @look.is_female {
    min(oval(at, vec2(-0.04, 2.13), vec2(0.28, 0.21)), disc(at, vec2(-0.24, 2.3), 0.12))
  } else {
    disc(at, vec2(-0.01, 2.03), 0.225)
  }

  paint.lay(crown, @look.crown)
  paint.lay(oval(at, vec2(0.04, 1.94), vec2(0.2, 0.225)), @look.skin)
}

fn Figure.paint_load(self, edit paint: Paint, at: Vec2) {
  match @look.load {
    :nothing => {}
    :oranges | :basin => {
      heap = disc(vec2(stripes(at.x, 0.26), at.y + at.x.abs() * 0.25), vec2(0, 2.6), 0.17)
      goods = if @look.load == :oranges { palette.orange } else { palette.green }
      paint.lay(max(heap, at.x.abs() - 0.42), goods)
      paint.lay(max(oval(at, vec2(0, 2.5), vec2(0.55, 0.26)), at.y - 2.5), ivory * 0.65)
    }
    :trumpet => {
      flare = 0.04 + max(at.x - 0.55, 0).powi(2) * 1.3
      paint.lay(max((at.y - 1.8 - at.x * 0.4).abs() - flare, (at.x - 0.58).abs() - 0.4), gold)
    }
    :sousaphone => {
      paint.line(oval(at, vec2(0, 1.4), vec2(0.42, 0.33)), 0.13, gold)
      paint.lay(
        min(limb(at, vec2(-0.38, 1.5), vec2(-0.2, 2.4), 0.1), disc(at, vec2(0.1, 2.68), 0.52)),
        gold,
      )
      paint.lay(disc(at, vec2(0.14, 2.68), 0.3), palette.wood)
    }
    :drum => {
      paint.lay(disc(at, vec2(0.4, 1.15), 0.52), red)
      paint.lay(disc(at, vec2(0.4, 1.15), 0.41), ivory)
      paint.lay(disc(at, vec2(0.4, 1.15), 0.12), ink)
    }
  }
}

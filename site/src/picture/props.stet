// The smaller scenery: shade trees, palms, traders' umbrellas, and the canoes in the bay.
import math { tau }
import shading { Quad, Rgb, Vec2, direction, noise, random, smoothstep, srgb, vec2 }
import ../rules/people
import ../town/crowd
import ./ground
import ./light { View }
import ./paint { Paint, box, disc, limb, oval, stripes }
import ./palette { bright, ivory, wood }
import ./standing { Cutout }

const dark_leaf = srgb(0x1c4d34)
const sunlit_leaf = srgb(0x7fae3c)
const flame = srgb(0xe8431f)

pub table Kind | radius: F32 | height: F32 {
  neem         | 4.6         | 5
  palm         | 3.8         | 7.5
  umbrella     | 1.9         | 3.2
  canoe        | 7           | 0.5
}

// `variety` is a number from 0 to 1 that makes each one different.
pub data Prop { kind: Kind, at: Vec2, variety: F32 }

pub fn arrange(trees: [Vec2]) -> List<Prop> {
  var props = List.filled_by(trees.size, k => Prop {
    kind: if k % 3 == 0 { :palm } else { :neem },
    at: trees[k],
    variety: random(k),
  })

  for person in people.retinue_size..people.population by 7 {
    trader = crowd.bystander(person)
    at = trader.pose(0).at
    if trader.range == 0 and at.length() > 88 and trader.aside.abs() > 2.4 {
      props.push(Prop { kind: :umbrella, at: at + vec2(0.6, -0.3), variety: random(person) })
    }
  }

  // The whole fleet has stayed home for him.
  for k in 0..44 {
    at = ground.bay_center
      + direction((F32(k) - 22) * 0.028) * (158 + F32(k % 3) * 15 + random(k) * 6)
    props.push(Prop { kind: :canoe, at, variety: random(k + 99) })
  }

  props.sorted_by(prop => prop.at.y.to_int_clamped())
}

pub fn Prop.cutout(self) -> Cutout {
  reach = @kind.radius + 1
  Cutout { foot: @at, half_width: reach, above: @kind.height + reach, below: 1.5 }
}

pub fn Prop.shadow(self, view: View) -> Quad {
  depth: F32 = if @kind == :canoe { 0.3 } else { 1.4 }
  Quad.rectangle(@at + view.shadow() * @kind.height * 0.8, vec2(2, depth) * @kind.radius, 0)
}

pub fn Prop.picture(self, at: Vec2, view: View) -> Paint {
  var paint = Paint { pixel: view.pixel }
  sway = (view.time * 0.9 + @variety * 40).sin()
  match @kind {
    :neem => @paint_neem(edit paint, at, sway)
    :palm => @paint_palm(edit paint, at, sway)
    :umbrella => @paint_umbrella(edit paint, at)
    :canoe => @paint_canoe(edit paint, at.rotate(direction(sway * 0.05)), sway)
  }

  paint
}

fn Prop.paint_neem(self, edit paint: Paint, at: Vec2, sway: F32) {
  crown = vec2(sway * 0.1, -@kind.height)
  paint.lay(limb(at, Vec2.zero(), crown, 0.32), wood * 0.6)
  ragged = noise(at * 1.7 + @at) - 0.5
  for k in 0..7 {
    middle = crown + direction(F32(k) * 2.4 + @variety * 9) * vec2(1, 0.75) * (2.7 - F32(k) * 0.33)
    sunlit = smoothstep(1.4, -1.8, (at - middle).dot(vec2(0.7, 0.7)) + ragged * 2)
    leaves = dark_leaf.mix(sunlit_leaf, sunlit * (0.35 + F32(k) * 0.1))

    // A few are flame trees, in flower.
    blossom = if @variety < 0.1 { sunlit } else { 0 }
    paint.lay(disc(at, middle, 1.6 + @variety * 0.5 + ragged * 0.7), leaves.mix(flame, blossom))
  }
}

fn Prop.paint_palm(self, edit paint: Paint, at: Vec2, sway: F32) {
  crown = vec2(@variety * 1.4 - 0.7 + sway * 0.2, -@kind.height)
  paint.lay(limb(at, Vec2.zero(), crown, 0.2), wood.mix(ivory, 0.12))
  offset = (at - crown) * vec2(1, 1.2)
  reach = offset.length() / @kind.radius
  from_rib =
    stripes((offset.y - reach * reach).atan2(offset.x) + @variety * 9, tau / 9) * offset.length()
  frond = max(
    from_rib - (1 - reach) * (0.35 + reach * 1.5) + stripes(offset.length(), 0.36) * 0.7,
    reach - 1,
  )
  paint.lay(frond, dark_leaf.mix(sunlit_leaf, smoothstep(3.5, -2.5, offset.x + offset.y)))
}

fn Prop.paint_umbrella(self, edit paint: Paint, at: Vec2) {
  top = vec2(0, -@kind.height)
  paint.lay(limb(at, Vec2.zero(), top, 0.05), wood)
  from_tip = at - top + vec2(0, 0.55)
  panel = stripes(from_tip.y.atan2(from_tip.x * 0.7), tau / 5) - tau / 20
  canopy = oval(at, top, vec2(1, 0.66) * @kind.radius)
  shade = 0.85 - at.x * 0.13
  paint.lay(canopy, bright(@variety) * shade)
  paint.lay(max(canopy, panel * from_tip.length()), bright(@variety * 7) * shade)
}

fn Prop.paint_canoe(self, edit paint: Paint, at: Vec2, sway: F32) {
  paint.lay(limb(at, vec2(-2, 0), vec2(-2.2, -6), 0.07), wood)
  flag = at + vec2(0, (at.x * 2 + sway * 6).sin() * 0.14)
  paint.lay(box(flag, vec2(-1, -5.2), vec2(1.2, 0.7)), palette.red)
  below_gunwale = at.y + 1.1 + at.x * at.x * 0.028
  hull = max(-below_gunwale, at.y - 0.6 + at.x.powi(4) * 0.0013)
  paint.lay(hull, bright(@variety))
  paint.lay(max(hull, (below_gunwale - 0.7).abs() - 0.38), ivory)
  paint.lay(
    max(hull, (below_gunwale - 0.7).abs() + stripes(at.x, 1) - 0.36),
    bright(@variety + 0.1),
  )
}

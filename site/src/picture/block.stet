// Where the walls and the top of a box fall in the picture, for painting houses and vehicles.
import shading { Quad, Rgba, Vec2, saturate, vec2 }
import ./light { View, shadow_color }
import ./paint { box }
import ./standing { Cutout }

// `half_size.x` is along `heading`. Points are measured from the middle of the block's footprint.
pub data Block { heading: Vec2, half_size: Vec2, bottom: F32 = 0, top: F32 }

// A point on one of the walls that face south. `outside` is its distance from the walls' outline.
pub data Wall { outside: F32, along: F32, height: F32, normal: Vec2, is_end: Bool }

fn Block.turned(self, offset: Vec2) -> Vec2 { vec2(offset.dot(@heading), @heading.cross(offset)) }

fn Block.extent(self) -> Vec2 {
  @heading.abs() * @half_size.x + @heading.perpendicular().abs() * @half_size.y
}

pub fn Block.cutout(self, foot: Vec2) -> Cutout {
  extent = @extent() + 1
  Cutout { foot, half_width: extent.x, above: extent.y + @top, below: extent.y }
}

// The point of the top that shows here, along the block and across it.
pub fn Block.on_top(self, offset: Vec2) -> Vec2 { @turned(offset + vec2(0, @top)) }

// What shows at this point of the picture is as far south of it as it's high. So go south until the
// footprint ends, and that distance is the height on the wall.
pub fn Block.wall(self, offset: Vec2) -> Wall {
  (start, south) = (@turned(offset), @turned(vec2(0, 1)).map(away_from_zero))
  side = south.map(shading.sign)
  exits = (@half_size * side - start) / south
  (is_end, height) = (exits.x < exits.y, min(exits.x, exits.y))
  point = start + south * height
  Wall {
    outside: max(offset.x.abs() - @extent().x, max(@bottom - height, height - @top - 0.2)),
    along: if is_end { point.y } else { point.x },
    height,
    normal: if is_end { @heading * side.x } else { @heading.perpendicular() * side.y },
    is_end,
  }
}

fn away_from_zero(x: F32) -> F32 {
  if x.abs() < 0.001 { 0.001 } else { x }
}

pub fn Block.shadow_quad(self, foot: Vec2, view: View) -> Quad {
  half_fall = view.shadow() * (@top / 2)
  Quad.rectangle(foot + half_fall, (@extent() + half_fall + 0.5) * 2, 0)
}

// The shadow is the footprint, smeared away from the sun.
pub fn Block.shadow(self, offset: Vec2, view: View) -> Rgba {
  half_fall = @turned(view.shadow() * (@top / 2))
  from_middle = @turned(offset) - half_fall
  sideways = half_fall.normalize_or_zero().perpendicular()
  outside = max(
    box(from_middle, Vec2.zero(), @half_size + half_fall.abs()),
    from_middle.dot(sideways).abs() - @half_size.dot(sideways.abs()),
  )
  shadow_color.with_alpha(saturate(0.5 - outside / max(view.pixel, 0.3)) * 0.55)
}

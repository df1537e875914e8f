// The cloths that people wear.
import shading { Rgb, Vec2, floor, fract, vec2 }
import ./paint { Paint, stripes }

pub type Pattern = kente | wells | zigzag | smock | scales | diamonds

pub data Cloth { pattern: Pattern, ground: Rgb, print: Rgb }

// `paint` says how fine a print can be seen. From far away, only the ground color is left.
pub fn Cloth.color_at(self, at: Vec2, paint: Paint) -> Rgb {
  tile = (at / 0.36).map(fract) - 0.5
  distance = match @pattern {
    :kente => {
      is_warp = fract((floor(at.x / 0.3) + floor(at.y / 0.3)) / 2) < 0.25
      if is_warp { stripes(at.x, 0.15) - 0.02 } else { stripes(at.y, 0.15) - 0.055 }
    }
    :wells => (stripes(tile.length(), 0.3) - 0.06) * 0.36
    :zigzag => stripes(at.y + stripes(at.x, 0.26), 0.3) - 0.055
    :smock => stripes(at.x, 0.17) - 0.03
    :scales => (((tile - vec2(0, 0.35)).length() - 0.52).abs() - 0.09) * 0.36
    :diamonds => (tile.x.abs() + tile.y.abs() - 0.36) * 0.26
  }

  @ground.mix(@print, paint.cover(distance) * paint.detail(0.4))
}

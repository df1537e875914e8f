// Which part of the town the window shows.
import shading { Camera2d, Vec2, clamp, exp, mix, smoothstep, vec2 }
import ./town/procession { Procession }

// The window never shows anything beyond these corners.
pub const town_top_left = vec2(-400, -320)
pub const town_bottom_right = vec2(360, 320)
pub const closest_span: F32 = 22

// A tour comes down to meet the fish, and rises again as the net grows. A free camera stays where
// the viewer puts it.
pub type Shot = tour | fish | visit(center: Vec2, span: F32) | free

// `span` is how many meters the window's shorter side shows, and `window` is its size in pixels.
pub type Camera {
  pub shot: Shot = :tour,
  pub readonly span: F32 = 235,
  center: Vec2 = vec2(-30, 0),
  window: Vec2 = vec2(1, 1),
}

pub fn Camera.new() -> Camera { Camera {} }

pub fn Camera.meters_per_pixel(self) -> F32 { @span / min(@window.x, @window.y) }

pub fn Camera.rectangle(self) -> Camera2d {
  size = @window * @meters_per_pixel()
  Camera2d { top_left: @center - size / 2, size }
}

pub fn Camera.place_under(self, pixel: Vec2) -> Vec2 {
  @rectangle().top_left + pixel * @meters_per_pixel()
}

pub fn Camera.pixel_of(self, at: Vec2) -> Vec2 {
  (at - @rectangle().top_left) / @meters_per_pixel()
}

pub fn Camera.widest_span(self) -> F32 {
  fit = (town_bottom_right - town_top_left) / @window
  min(fit.x, fit.y) * min(@window.x, @window.y)
}

pub fn Camera.resize(edit self, window: Vec2) {
  @window = window.max(vec2(1, 1))
  @stay_in_town()
}

fn Camera.stay_in_town(edit self) {
  @span = @zoomed_span(1)
  half = @rectangle().size / 2
  @center = @center.max(town_top_left + half).min(town_bottom_right - half)
}

// Zooms by `scale`, and moves what was under one pixel to another.
pub fn Camera.drag(edit self, from: Vec2, to: Vec2, scale: F32) {
  held = @place_under(from)
  @span = @zoomed_span(scale)
  @center += held - @place_under(to)
  @shot = :free
  @stay_in_town()
}

// Zooms smoothly, about the middle of the window.
pub fn Camera.zoom(edit self, scale: F32) { @shot = :visit(@center, @zoomed_span(scale)) }

// A scale of 0 goes all the way out.
fn Camera.zoomed_span(self, scale: F32) -> F32 {
  min(max(@span / max(scale, 0.001), closest_span), @widest_span())
}

pub fn Camera.glide(edit self, procession: Procession, seconds: F32) {
  coffin = procession.coffin()
  (center, span) = match @shot {
    :tour => {
      risen = smoothstep(14, 85, procession.time)
      ((coffin.at - coffin.heading * 16) * (1 - risen), mix(85, 178, risen))
    }
    :fish => (coffin.at - coffin.heading * 4 - vec2(0, 8), F32(54))
    :visit(wanted_center, wanted_span) => (wanted_center, wanted_span)
    :free => return
  }

  eagerness: F32 = if @shot == :tour { smoothstep(2, 16, procession.time) * 1.2 } else { 2 }
  share = 1 - exp(-seconds * eagerness)
  (@center, @span) = (@center.mix(center, share), mix(@span, span, share))
  @stay_in_town()
}

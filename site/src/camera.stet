// Which part of the town the window shows.
import shading { Camera2d, Vec2, exp, mix, smoothstep, vec2 }
import ./rules/people { Person }
import ./town/procession { Procession }

// The window shows nothing beyond these corners, except to follow someone at the edge of town.
pub const town_top_left = vec2(-400, -320)
pub const town_bottom_right = vec2(360, 320)
pub const closest_span: F32 = 22
const close_up_span: F32 = 54

// A person and their knot fit in this many meters.
const room_to_follow: F32 = 18

// A tour comes down to meet the fish, and rises again as the net grows. A free camera stays where
// the viewer puts it.
pub type Shot = tour | fish | follow(Person) | visit(center: Vec2, span: F32) | free

// The part of the window that no panel covers, in pixels.
pub data Clearing { top_left: Vec2 = Vec2.zero(), size: Vec2 = vec2(1, 1) }

// `span` is how many meters the window's shorter side shows, and `window` is its size in pixels.
// `overhang` is how many meters beyond the town the window may show for now.
pub type Camera {
  pub shot: Shot = :tour,
  pub clearing: Clearing = Clearing {},
  pub readonly span: F32 = 235,
  center: Vec2 = vec2(-30, 0),
  window: Vec2 = vec2(1, 1),
  overhang: F32 = 0,
}

pub fn Camera.new() -> Camera { Camera {} }

pub fn Camera.meters_per_pixel(self) -> F32 { @span / min(@window.x, @window.y) }

pub fn Camera.rectangle(self) -> Camera2d {
  size = @window * @meters_per_pixel()
  Camera2d { top_left: @center - size / 2, size }
}

pub fn Camera.place_under(self, pixel: Vec2) -> Vec2 {
  @rectangle().top_left + pixel * @meters_per_pixel()
}

pub fn Camera.pixel_of(self, at: Vec2) -> Vec2 {
  (at - @rectangle().top_left) / @meters_per_pixel()
}

pub fn Camera.widest_span(self) -> F32 {
  fit = (town_bottom_right - town_top_left) / @window
  min(fit.x, fit.y) * min(@window.x, @window.y)
}

pub fn Camera.resize(edit self, window: Vec2) {
  @window = window.max(vec2(1, 1))
  @stay_in_town()
}

fn Camera.stay_in_town(edit self) {
  @span = @zoomed_span(1)
  half = @rectangle().size / 2 - @overhang
  @center = @center.max(town_top_left + half).min(town_bottom_right - half)
}

// Zooms by `scale`, and moves what was under one pixel to another.
pub fn Camera.drag(edit self, from: Vec2, to: Vec2, scale: F32) {
  held = @place_under(from)
  @span = @zoomed_span(scale)
  @center += held - @place_under(to)
  @shot = :free
  @stay_in_town()
}

// Zooms smoothly, about the middle of the window.
pub fn Camera.zoom(edit self, scale: F32) { @shot = :visit(@center, @zoomed_span(scale)) }

// A scale of 0 goes all the way out.
fn Camera.zoomed_span(self, scale: F32) -> F32 {
  min(max(@span / max(scale, 0.001), closest_span), @widest_span())
}

pub fn Camera.glide(edit self, procession: Procession, seconds: F32) {
  coffin = procession.coffin()
  (center, span) = match @shot {
    :tour => {
      risen = smoothstep(14, 85, procession.time)
      ((coffin.at - coffin.heading * 16) * (1 - risen), mix(85, 178, risen))
    }
    :fish => (coffin.at - coffin.heading * 4 - vec2(0, 8), close_up_span)
    :visit(wanted_center, wanted_span) => (wanted_center, wanted_span)
    :free | :follow(_) => (@center, @span)
  }

  eagerness: F32 = if @shot == :tour { smoothstep(2, 16, procession.time) * 1.2 } else { 2 }
  @approach(center, span, 1 - exp(-seconds * eagerness))
  @overhang *= exp(-seconds * 2)
  @stay_in_town()
}

// Keeps pace with something that has just moved, while bringing it to the middle of the clearing.
pub fn Camera.track(edit self, from: Vec2, to: Vec2, seconds: F32) {
  room = max(min(@clearing.size.x, @clearing.size.y), 1)
  shorter_side = min(@window.x, @window.y)
  span = min(max(close_up_span, room_to_follow * shorter_side / room), @widest_span())
  off_center = (@clearing.top_left + (@clearing.size - @window) / 2) * (span / shorter_side)
  @center += to - from
  @approach(to - off_center, span, 1 - exp(-seconds * 3))

  Camera2d { top_left, size } = @rectangle()
  beyond = (town_top_left - top_left).max(top_left + size - town_bottom_right)
  @overhang = max(max(beyond.x, beyond.y), 0)
}

fn Camera.approach(edit self, center: Vec2, span: F32, share: F32) {
  @center += (center - @center) * share
  @span += (span - @span) * share
}

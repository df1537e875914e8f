// Which part of the town the window shows.
import shading { Camera2d, Vec2, exp, mix, smoothstep, vec2 }
import ./rules/people { Person }
import ./town/procession { Procession }

// The window shows nothing beyond these corners, except to show someone at the edge of town.
pub const town_top_left = vec2(-400, -320)
pub const town_bottom_right = vec2(360, 320)
pub const closest_span: F32 = 22

// A target is kept this many pixels inside the clearing, which leaves room for a ring of light.
const margin: F32 = 12

// A tour comes down to meet the fish, and rises again as the net grows. A free camera stays where
// the viewer puts it.
pub type Shot = tour | fish | follow(Person) | street(Vec2) | visit(center: Vec2, span: F32) | free

// The part of the window that no panel covers, in pixels.
pub data Clearing { top_left: Vec2 = Vec2.zero(), size: Vec2 = vec2(1, 1) }

// What the picture was sent to show. It fits in `room`, in meters, and is shown at `span` unless
// the picture has to pull back.
pub data Target { at: Vec2, room: Vec2, span: F32 }

// `span` is how many meters the window's shorter side shows, and `window` is its size in pixels.
// `overhang` is how many meters beyond the town the window may show for now.
pub type Camera {
  pub shot: Shot = :tour,
  pub clearing: Clearing = Clearing {},
  pub readonly span: F32 = 235,
  center: Vec2 = vec2(-30, 0),
  window: Vec2 = vec2(1, 1),
  overhang: F32 = 0,
}

pub fn Camera.new() -> Camera { Camera {} }

pub fn Camera.meters_per_pixel(self) -> F32 { @span / min(@window.x, @window.y) }

pub fn Camera.rectangle(self) -> Camera2d {
  size = @window * @meters_per_pixel()
  Camera2d { top_left: @center - size / 2, size }
}

pub fn Camera.place_under(self, pixel: Vec2) -> Vec2 {
  @rectangle().top_left + pixel * @meters_per_pixel()
}

pub fn Camera.pixel_of(self, at: Vec2) -> Vec2 {
  (at - @rectangle().top_left) / @meters_per_pixel()
}

pub fn Camera.widest_span(self) -> F32 {
  fit = (town_bottom_right - town_top_left) / @window
  min(fit.x, fit.y) * min(@window.x, @window.y)
}

pub fn Camera.resize(edit self, window: Vec2) {
  @window = window.max(vec2(1, 1))
  @stay_in_town()
}

fn Camera.stay_in_town(edit self) {
  @span = @zoomed_span(1)
  half = @rectangle().size / 2 - @overhang
  @center = @center.max(town_top_left + half).min(town_bottom_right - half)
}

// Zooms by `scale`, and moves what was under one pixel to another.
pub fn Camera.drag(edit self, from: Vec2, to: Vec2, scale: F32) {
  held = @place_under(from)
  @span = @zoomed_span(scale)
  @center += held - @place_under(to)
  @shot = :free
  @stay_in_town()
}

// Zooms smoothly, about the middle of the window.
pub fn Camera.zoom(edit self, scale: F32) { @shot = :visit(@center, @zoomed_span(scale)) }

// A scale of 0 goes all the way out.
fn Camera.zoomed_span(self, scale: F32) -> F32 {
  min(max(@span / max(scale, 0.001), closest_span), @widest_span())
}

// Moves the picture while it has no target.
pub fn Camera.glide(edit self, procession: Procession, seconds: F32) {
  coffin = procession.coffin()
  (center, span) = match @shot {
    :tour => {
      risen = smoothstep(14, 85, procession.time)
      ((coffin.at - coffin.heading * 16) * (1 - risen), mix(85, 178, risen))
    }
    :visit(wanted_center, wanted_span) => (wanted_center, wanted_span)
    :free | :fish | :follow(_) | :street(_) => (@center, @span)
  }

  eagerness: F32 = if @shot == :tour { smoothstep(2, 16, procession.time) * 1.2 } else { 2 }
  @approach(center, span, 1 - exp(-seconds * eagerness))
  @overhang *= exp(-seconds * 2)
  @stay_in_town()
}

// Keeps pace with a target that has just moved, while bringing all of it into the clearing, as near
// to the middle of the window as it will go.
pub fn Camera.track(edit self, from: Vec2, target: Target, seconds: F32) {
  shorter_side = min(@window.x, @window.y)
  clear = (@clearing.size - 2 * margin).max(vec2(1, 1))
  needed = target.room / clear * shorter_side
  span = min(max(target.span, max(needed.x, needed.y)), @widest_span())

  // These are in meters, from the middle of the window.
  scale = span / shorter_side
  middle = (@clearing.top_left + (@clearing.size - @window) / 2) * scale
  leeway = ((clear * scale - target.room) / 2).max(Vec2.zero())
  off_center = Vec2.zero().max(middle - leeway).min(middle + leeway)

  @center += target.at - from
  @approach(target.at - off_center, span, 1 - exp(-seconds * 3))

  Camera2d { top_left, size } = @rectangle()
  beyond = (town_top_left - top_left).max(top_left + size - town_bottom_right)
  @overhang = max(max(beyond.x, beyond.y), 0)
}

fn Camera.approach(edit self, center: Vec2, span: F32, share: F32) {
  @center += (center - @center) * share
  @span += (span - @span) * share
}

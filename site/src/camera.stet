// Which part of the town the window shows.
import shading { Camera2d, Vec2, exp, mix, smoothstep, vec2 }
import ./picture/coffin
import ./rules/people { Person }
import ./town/funeral { Funeral }

// The window shows nothing beyond these corners, except to show someone at the edge of town.
pub const town_top_left = vec2(-400, -320)
pub const town_bottom_right = vec2(360, 320)
pub const closest_span: F32 = 22

// A target is kept this many pixels inside the clearing, which leaves room for a ring of light.
const margin: F32 = 12

const close_up_span: F32 = 54
const street_span: F32 = 95

// A person and their knot fit in this many meters.
const room_to_follow = vec2(F32(18), 18)

// This leaves room for the neighbors who wave, and for the first steps of whoever was told.
const room_for_street = vec2(F32(26), 26)

// What the picture is doing. `Camera.aim` works each one out.
pub type Shot =
  // It comes down to meet the fish, and rises over the roundabout as the net grows.
  | tour
  // It keeps the fish and its bearers in view.
  | fish
  // It keeps one person in view, wherever they go.
  | follow(Person)
  // It stays on the spot where someone was told, even once they set out.
  | street(Vec2)
  // It zooms smoothly to a span.
  | zoom(center: Vec2, span: F32)
  // It stays where the viewer put it.
  | free

// Where a shot wants the picture at one moment. The higher its `eagerness`, the sooner the picture
// gets there. If it has a `target`, something of that size in meters is kept in the clearing.
pub type Aim { at: Vec2, span: F32, eagerness: F32 = 2, target: Vec2? = none }

// The part of the window that no panel covers, in pixels.
pub data Clearing { top_left: Vec2 = Vec2.zero(), size: Vec2 = vec2(1, 1) }

// `span` is how many meters the window's shorter side shows, and `window` is its size in pixels.
// `overhang` is how many meters beyond the town the window may show for now.
pub type Camera {
  pub shot: Shot = :tour,
  pub clearing: Clearing = Clearing {},
  pub readonly span: F32 = 235,
  center: Vec2 = vec2(-30, 0),
  window: Vec2 = vec2(1, 1),
  overhang: F32 = 0,
}

pub fn Camera.new() -> Camera { Camera {} }

pub fn Camera.meters_per_pixel(self) -> F32 { @span / min(@window.x, @window.y) }

pub fn Camera.rectangle(self) -> Camera2d {
  size = @window * @meters_per_pixel()
  Camera2d { top_left: @center - size / 2, size }
}

pub fn Camera.place_under(self, pixel: Vec2) -> Vec2 {
  @rectangle().top_left + pixel * @meters_per_pixel()
}

pub fn Camera.pixel_of(self, at: Vec2) -> Vec2 {
  (at - @rectangle().top_left) / @meters_per_pixel()
}

pub fn Camera.widest_span(self) -> F32 {
  fit = (town_bottom_right - town_top_left) / @window
  min(fit.x, fit.y) * min(@window.x, @window.y)
}

pub fn Camera.resize(edit self, window: Vec2) {
  @window = window.max(vec2(1, 1))
  @stay_in_town()
}

fn Camera.stay_in_town(edit self) {
  @span = @zoomed_span(1)
  half = @rectangle().size / 2 - @overhang
  @center = @center.max(town_top_left + half).min(town_bottom_right - half)
}

// Zooms by `scale`, and moves what was under one pixel to another.
pub fn Camera.drag(edit self, from: Vec2, to: Vec2, scale: F32) {
  held = @place_under(from)
  @span = @zoomed_span(scale)
  @center += held - @place_under(to)
  @shot = :free
  @stay_in_town()
}

// Zooms smoothly, about the middle of the window.
pub fn Camera.zoom(edit self, scale: F32) { @shot = :zoom(@center, @zoomed_span(scale)) }

// A scale of 0 goes all the way out.
fn Camera.zoomed_span(self, scale: F32) -> F32 {
  min(max(@span / max(scale, 0.001), closest_span), @widest_span())
}

pub fn Camera.aim(self, funeral: Funeral) -> Aim {
  match @shot {
    :tour => {
      (bier, time) = (funeral.procession.coffin(), funeral.time())
      risen = smoothstep(14, 85, time)
      Aim {
        at: (bier.at - bier.heading * 16) * (1 - risen),
        span: mix(85, 178, risen),
        eagerness: smoothstep(2, 16, time) * 1.2,
      }
    }
    :fish => {
      at = coffin.middle(coffin.pose(funeral.procession))
      Aim { at, span: close_up_span, eagerness: 3, target: coffin.extent }
    }
    :follow(person) => Aim {
      at: funeral.spot_of(person),
      span: close_up_span,
      eagerness: 3,
      target: room_to_follow,
    }
    :street(at) => Aim { at, span: street_span, eagerness: 3, target: room_for_street }
    :zoom(at, span) => Aim { at, span }
    :free => Aim { at: @center, span: @span }
  }
}

// `before` is what the aim was `seconds` ago.
pub fn Camera.move(edit self, before: Aim, aim: Aim, seconds: F32) {
  share = 1 - exp(-seconds * aim.eagerness)
  if aim.target is some(room) {
    // It keeps pace with the target, as well as closing in on it.
    @center += aim.at - before.at
    @track(aim, room, share)
  } else {
    @approach(aim.at, aim.span, share)
    @overhang *= exp(-seconds * 2)
    @stay_in_town()
  }
}

// Brings all of a target into the clearing, as near to the middle of the window as it will go. The
// picture pulls back if it has to.
fn Camera.track(edit self, aim: Aim, room: Vec2, share: F32) {
  shorter_side = min(@window.x, @window.y)
  clear = (@clearing.size - 2 * margin).max(vec2(1, 1))
  needed = room / clear * shorter_side
  span = min(max(aim.span, max(needed.x, needed.y)), @widest_span())

  // These are in meters, from the middle of the window.
  scale = span / shorter_side
  middle = (@clearing.top_left + (@clearing.size - @window) / 2) * scale
  leeway = ((clear * scale - room) / 2).max(Vec2.zero())
  off_center = Vec2.zero().max(middle - leeway).min(middle + leeway)

  @approach(aim.at - off_center, span, share)

  Camera2d { top_left, size } = @rectangle()
  beyond = (town_top_left - top_left).max(top_left + size - town_bottom_right)
  @overhang = max(max(beyond.x, beyond.y), 0)
}

fn Camera.approach(edit self, center: Vec2, span: F32, share: F32) {
  @center += (center - @center) * share
  @span += (span - @span) * share
}

// The funeral as one viewer sees it.
import shading { Vec2 }
import ./camera { Camera, Shot }
import ./town/clock { tick_seconds }
import ./town/funeral { Funeral }

// A hidden tab gets no frames, and the afternoon waits for it.
const longest_frame: F32 = 0.26

// Points are in the window's pixels.
pub type Request = drag(from: Vec2, to: Vec2, scale: F32) | zoom(scale: F32) | frame(Shot)

// What the page shows around the picture.
pub data Status { shot: Shot = :tour, can_zoom_in: Bool = true, can_zoom_out: Bool = true }

pub type World {
  pub readonly funeral: Funeral = Funeral(),
  pub readonly camera: Camera = Camera(),
  unspent_seconds: F32 = tick_seconds / 2,
}

pub fn World.new() -> World { World {} }

pub fn World.resize(edit self, window: Vec2) { @camera.resize(window) }

pub fn World.advance(edit self, seconds: F32) {
  @unspent_seconds += min(seconds, longest_frame)
  while @unspent_seconds >= tick_seconds {
    @unspent_seconds -= tick_seconds
    @funeral.step()
    @camera.glide(@funeral.procession, tick_seconds)
  }
}

pub fn World.handle(edit self, request: Request) {
  match request {
    :drag(from, to, scale) => @camera.drag(from, to, scale)
    :zoom(scale) => @camera.zoom(scale)
    :frame(shot) => @camera.shot = shot
  }
}

pub fn World.status(self) -> Status {
  Status {
    shot: @camera.shot,
    can_zoom_in: @camera.span > camera.closest_span + 1,
    can_zoom_out: @camera.span < @camera.widest_span() - 1,
  }
}

// The funeral as one viewer sees it.
import shading { Vec2 }
import ./camera { Camera }
import ./town/clock { tick_seconds }
import ./town/funeral { Funeral }

// A hidden tab gets no frames, and the afternoon waits for it.
const longest_frame: F32 = 0.26

pub type World {
  pub readonly funeral: Funeral = Funeral(),
  pub readonly camera: Camera = Camera(),
  unspent_seconds: F32 = tick_seconds / 2,
}

pub fn World.new() -> World { World {} }

pub fn World.resize(edit self, window: Vec2) { @camera.resize(window) }

pub fn World.advance(edit self, seconds: F32) {
  @unspent_seconds += min(seconds, longest_frame)
  while @unspent_seconds >= tick_seconds {
    @unspent_seconds -= tick_seconds
    @funeral.step()
    @camera.glide(@funeral.procession, tick_seconds)
  }
}

// The afternoon's light, which deepens to a long golden dusk while the net grows.
import shading { Camera2d, Rgb, Vec2, noise, rgb, smoothstep, vec2 }
import ../rules/bearers
import ../town/clock

pub const shadow_color = rgb(0.008, 0.006, 0.03)

// What every shader needs to know about this frame. `pixel` is the width of one in meters.
pub data View { camera: Camera2d, pixel: F32, time: F32 }

// This goes from 0 at the start to 1 at dusk.
pub fn View.lateness(self) -> F32 { smoothstep(20, 330, @time) }

// Where the shadow of a point one meter up falls, from the ground beneath it.
pub fn View.shadow(self) -> Vec2 { vec2(0.75, 0.3).mix(vec2(1.5, 0.35), @lateness()) }

// The count of the band's beats.
pub fn View.beat(self) -> F32 { @time / clock.seconds(bearers.beat_ticks) }

// How a wall or a slope is tinted when it faces this way. The sun is in the west.
pub fn facing(normal: Vec2) -> Rgb {
  rgb(0.42, 0.4, 0.56).mix(rgb(1.12, 1, 0.86), smoothstep(0.9, -0.9, normal.x))
}

// The light that falls on a place. It pools on the roundabout, to keep the eye there.
pub fn View.sunlight(self, at: Vec2) -> Rgb {
  sun = rgb(1, 0.95, 0.84).mix(rgb(0.98, 0.7, 0.5), @lateness())
  shade = rgb(0.76, 0.64, 0.66).mix(rgb(0.36, 0.24, 0.4), @lateness())
  cloud = smoothstep(0.45, 0.8, noise(at * 0.008 - vec2(0.012, 0.004) * @time))
  sun.mix(shade, smoothstep(55, 150, at.length()) * (0.65 + cloud * 0.35))
}

// Helpers for tests that watch for harm. They go by where things are drawn, and look on every tick,
// since a vehicle passes a person in less than a second.
import shading { Vec2 }
import ./clock { tick_seconds, ticks_per_second }
import ./funeral { Funeral }
import ./roundabout { Cell, Pose, island_radius, kerb_radius }
import ./streets

// The least room, in meters, between a person's feet and a vehicle.
pub const elbow_room: F32 = 0.4

// How far a place is from a vehicle's body, which is at most 4.8 meters long and 2 wide.
pub fn gap_to_vehicle(at: Vec2, vehicle: Pose) -> F32 {
  offset = at - vehicle.at
  max(offset.dot(vehicle.heading).abs() - 2.4, offset.cross(vehicle.heading).abs() - 1)
}

pub fn watch_for(edit funeral: Funeral, seconds: Int) {
  for _ in 0..seconds * ticks_per_second {
    before = funeral.procession.coffin()
    funeral.step()
    speed = (funeral.procession.coffin().at - before.at).dot(before.heading) / tick_seconds
    expect 1.9 < speed < 3.7
    expect_no_harm(funeral)
  }
}

fn expect_no_harm(funeral: Funeral) {
  coffin = funeral.procession.coffin().at
  vehicles =
    funeral.traffic.vehicles.map(vehicle => vehicle.pose()).filter(pose => pose.at.length() < 95)
  expect vehicles.all(vehicle => gap_to_vehicle(coffin, vehicle) > 7)
  expect is_peoples_ground(funeral, coffin)

  // No part of a vehicle is 3 meters from its middle, so most of the net needs no closer look.
  out_of_reach = (vehicles.map(pose => pose.at.length()).min() else 0) - 4
  for mourner in funeral.mourners {
    at = mourner.pose(funeral.procession).at
    expect (at - coffin).length() > 8
    expect is_peoples_ground(funeral, at)
    if out_of_reach < at.length() < 92 {
      expect vehicles.all(vehicle => gap_to_vehicle(at, vehicle) > elbow_room)
    }
  }
}

// This catches someone who is where a vehicle may drive, even if none happens to come.
fn is_peoples_ground(funeral: Funeral, at: Vec2) -> Bool {
  radius = at.length()
  if radius < island_radius { return true }
  if radius >= kerb_radius {
    return streets.distance_to_avenue(at) > roundabout.avenue_half_width
  }

  lane = ((radius - island_radius) / roundabout.lane_width).to_int_clamped(0, 6)
  sector = (roundabout.bearing_of(at) / roundabout.sector_angle).round().to_int_clamped()
  road = funeral.traffic.road
  road.held_until[Cell.ring(lane, sector.floor_mod(roundabout.sector_count)).number()] > road.now
}

// All the ground that any vehicle could ever cover. A test against this doesn't depend on which
// vehicles happen to pass.
import shading { Vec2, vec2 }
import ./harm { elbow_room, gap_to_vehicle }
import ./roundabout { Pose }
import ./traffic
import ./vehicle { Vehicle }

// Each pose is listed under every square of the ground that it could reach into.
pub type Sweep { poses: Map<(Int, Int), List<Pose>> = Map() }

const square_size: F32 = 4

fn square_of(at: Vec2) -> (Int, Int) {
  ((at.x / square_size).floor().to_int_clamped(), (at.y / square_size).floor().to_int_clamped())
}

// A vehicle standing in each cell, and one at each stage of every move from there.
pub fn every_position() -> List<Vehicle> {
  var vehicles = List<Vehicle>()
  for from in roundabout.all_cells() {
    standing = Vehicle(0, from)
    vehicles.push(standing)

    // One that wants to leave and one that wants to go round make every move between them.
    moves = [(0, 0), (50, 0), (50, traffic.lanes_for_net)].flat_map(
      ((sectors_left, inner_lane)) => Vehicle { ..standing, sectors_left }.choices(inner_lane)
    )
    for to in Set.of(moves) {
      for part in 0..=16 {
        vehicles.push(Vehicle { ..standing, cells: [from, to], progress: F32(part) / 16 })
      }
    }
  }

  vehicles
}

pub fn Sweep.new() -> Sweep {
  var sweep = Sweep {}
  for vehicle in every_position() { sweep.add(vehicle.pose()) }
  sweep
}

fn Sweep.add(edit self, pose: Pose) {
  for x in [-square_size, 0, square_size] {
    for y in [-square_size, 0, square_size] {
      @poses.get_or_insert(square_of(pose.at + vec2(x, y)), []).push(pose)
    }
  }
}

pub fn Sweep.could_hit(self, at: Vec2) -> Bool {
  near = @poses.get(square_of(at)) else return false
  near.any(pose => gap_to_vehicle(at, pose) <= elbow_room)
}

test "the sweep covers every corner of every vehicle, and not the island" {
  sweep = Sweep()
  expect not sweep.could_hit(vec2(48, 0))
  var town = traffic.Traffic()
  for _ in 0..150 {
    for _ in 0..47 { town.step() }
    for pose in town.vehicles.map(vehicle => vehicle.pose()) {
      corners = [vec2(F32(2.4), 1), vec2(2.4, -1), vec2(-2.4, 1), vec2(-2.4, -1)]
      expect corners.all(corner => sweep.could_hit(pose.at + corner.rotate(pose.heading)))
    }
  }
}

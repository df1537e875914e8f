import ../town/harm { gap_to_vehicle }
import ../town/sweep
import ../town/traffic { Traffic }

test "no vehicle is drawn larger than the body that the tests for harm measure from" {
  var traffic = Traffic()
  for _ in 0..100 { traffic.step() }
  for vehicle in traffic.vehicles {
    drawn = car(vehicle)
    for side in [vec2(F32(1), 1), vec2(1, -1), vec2(-1, 1), vec2(-1, -1)] {
      corner = drawn.pose.at + (drawn.body().half_size * side).rotate(drawn.body().heading)
      expect gap_to_vehicle(corner, vehicle.pose()) < 0.001
    }
  }
}

// How far apart two bodies are as they're drawn, which is negative if they overlap.
fn gap_between(a: Car, b: Car) -> F32 {
  var gap = -F32.max_value()
  for heading in [a.pose.heading, b.pose.heading] {
    for axis in [heading, heading.perpendicular()] {
      gap = max(gap, (a.pose.at - b.pose.at).dot(axis).abs() - reach(a, axis) - reach(b, axis))
    }
  }

  gap
}

fn reach(car: Car, axis: Vec2) -> F32 {
  car.body().half_size.dot(vec2(car.pose.heading.dot(axis), car.pose.heading.cross(axis)).abs())
}

test "no vehicle drives through another in the first ten seconds" {
  var traffic = Traffic()
  for _ in 0..50 {
    for _ in 0..12 { traffic.step() }
    cars = traffic.vehicles.map(car).filter(drawn => drawn.pose.at.length() < 80)
    for k, one in cars {
      for other in cars[..k] { expect gap_between(one, other) > 0 }
    }
  }
}

test "two vehicles that share no cell never touch, whatever moves they're making" {
  set_time_limit(120s)

  // The plan repeats five times round the ring, so this takes a little more than a fifth of it.
  positions = sweep.every_position().filter(vehicle => {
    at = vehicle.pose().at
    at.length() < 120 and 0 < roundabout.bearing_of(at) < 1.5
  })

  is_taxi = each(false, true)
  cars = positions.map(vehicle => Car { ..car(vehicle), is_taxi })
  for a in 0..cars.size {
    for b in 0..a {
      if (cars[a].pose.at - cars[b].pose.at).length() > 6 { continue }
      if positions[a].cells.any(cell => positions[b].cells.has(cell)) { continue }
      expect gap_between(cars[a], cars[b]) > 0.05
    }
  }
}

import ../town/harm { gap_to_vehicle }
import ../town/traffic { Traffic }

test "no vehicle is drawn larger than the body that the tests for harm measure from" {
  var traffic = Traffic()
  for _ in 0..100 { traffic.step() }
  for vehicle in traffic.vehicles {
    drawn = car(vehicle)
    for side in [vec2(F32(1), 1), vec2(1, -1), vec2(-1, 1), vec2(-1, -1)] {
      corner = drawn.pose.at + (drawn.body().half_size * side).rotate(drawn.body().heading)
      expect gap_to_vehicle(corner, vehicle.pose()) < 0.001
    }
  }
}

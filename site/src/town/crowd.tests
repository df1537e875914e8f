import ./roundabout
import ./sweep { Sweep }

test "the streets share out everyone but the retinue" {
  expect streets.all[0].first_person == people.retinue_size
  expect streets.all.last()?.end_person == people.population
  expect streets.all.all(street => street.end_person - street.first_person > 60)
}

test "no bystander strays onto the road, or into the coffin's way" {
  time = each(F32(0), 7.5, 19, 600)
  for person in people.retinue_size..people.population {
    at = whereabouts(person, time)
    if at.length() < 27 { continue }  // The middle of the island is inside the coffin's circle.
    expect at.length() > roundabout.kerb_radius + 1
    expect streets.distance_to_avenue(at) > roundabout.avenue_half_width + 1
    expect at.x > 0 or at.y.abs() > 9
  }
}

test "no vehicle could clip a bystander, at any point of their stroll" {
  set_time_limit(300s)
  sweep = Sweep()
  for person in people.retinue_size..people.population {
    stroller = bystander(person)

    // The longest stroll takes 83 seconds, there and back.
    for second in 0..83 { expect not sweep.could_hit(stroller.pose(F32(second)).at) }
  }
}

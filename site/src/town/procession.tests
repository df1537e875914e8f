import ../rules/people

test "the coffin enters from the west, and never slows below a walk" {
  expect Procession {}.coffin().at.x < -90 and Procession {}.coffin().heading.x == 1
  for second in 0..400 {
    before = Procession { time: F32(second) }.coffin()
    after = Procession { time: F32(second + 1) }.coffin()
    expect 1.9 < (after.at - before.at).dot(before.heading) < 3
  }
}

test "a net of any length stays on the people's ground, and clear of the coffin" {
  // Each time is late enough for all of those places to have come round the turn.
  (knots, time) = each((4000, F32(900)), (people.population, F32(7200)))
  procession = Procession { time: time + each(F32(0), 13.5, 41, 77), radius: full_radius }
  for place in 0..knots {
    at = procession.place(mesh_of(place)).at
    expect at.length() < full_radius - 0.5
    expect (at - procession.coffin().at).length() > coffin_clearance
  }
}

test "with everyone who knew him in it, the net leaves the star clear and its tail's meshes open" {
  set_time_limit(120s)

  // The net goes round in 88 seconds.
  procession = Procession { time: 630 + F32(each(0..30)) * 3.1, radius: full_radius }
  knots = List.filled_by(2_279, place => procession.resting_knot(mesh_of(place)))
  for place, knot in knots {
    // The star's disc has a radius of 8 meters, and a knot's halo is about half a meter across.
    expect knot.length() > 9
    if place < 1_400 { continue }
    expect knots[place + 1..].all(other => (other - knot).length() > 0.8)
  }
}

test "the net keeps its pace, and a place has come round the turn before it's paid out" {
  for (place, second) in [(100, 38), (1_000, 86), (1_800, 156), (2_278, 230)] {
    expect not Procession { time: F32(second - 1) }.is_paid_out(mesh_of(place))
    expect Procession { time: F32(second) }.is_paid_out(mesh_of(place))
  }

  var time: F32 = 0
  for place in 0..people.population by row_size {
    while not Procession { time }.is_paid_out(mesh_of(place)) { time += 0.25 }
    expect Procession { time }.past_turn(distance_behind(mesh_of(place))) >= turn_half_length
  }
}

import ../rules/people

test "the coffin enters from the west, and never slows below a walk" {
  expect Procession {}.coffin().at.x < -90 and Procession {}.coffin().heading.x == 1
  for second in 0..400 {
    before = Procession { time: F32(second) }.coffin()
    after = Procession { time: F32(second + 1) }.coffin()
    expect 1.9 < (after.at - before.at).dot(before.heading) < 3
  }
}

test "a net of any length stays on the people's ground, and clear of the coffin" {
  // Each time is late enough for all of those places to have come round the turn.
  (knots, time) = each((4000, F32(900)), (people.population, F32(7200)))
  procession = Procession { time: time + each(F32(0), 13.5, 41, 77), radius: full_radius }
  for place in 0..knots {
    at = procession.place(mesh_of(place)).at
    expect at.length() < full_radius - 0.5
    expect (at - procession.coffin().at).length() > coffin_clearance
  }
}

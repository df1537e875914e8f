test "all six bearers have their hands on a pole, however the coffin is turned" (tick: u16) {
  bier = pose(Procession { time: F32(tick) / 60 })
  team = bearers_of(bier, tick)
  expect team.size == 6
  expect team.count(bearer => bier.heading.cross(bearer.at - bier.at) > 0) == 3
  for bearer in team {
    expect bearer.hands == pole_height
    expect bier.heading.cross(bearer.at - bier.at).abs().is_near(pole_spacing, 0.001)
  }
}

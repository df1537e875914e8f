// The points of a grid that the fish, its bier or a bearer is painted on.
pub fn painted_points(bier: Pose, tick: Size, view: View) -> List<Vec2> {
  grid = List.filled_by(30 * 30, k => bier.at + vec2(F32(k % 30 - 15), F32(k / 30 - 22)) * 1.3)
  grid.filter(at => {
    picture(at - bier.at, bier.heading, view).color.a == 1
      or bearers_of(bier, tick).any(
        bearer => bearer.picture((at - bearer.at) * vec2(1, -1), bier.heading, view).color.a == 1
      )
  })
}

test "all six bearers have their hands on a pole, however the coffin is turned" (tick: u16) {
  bier = pose(Procession { time: F32(tick) / 60 })
  team = bearers_of(bier, tick)
  expect team.size == 6
  expect team.count(bearer => bier.heading.cross(bearer.at - bier.at) > 0) == 3
  for bearer in team {
    expect bearer.hands == pole_height
    expect bier.heading.cross(bearer.at - bier.at).abs().is_near(pole_spacing, 0.001)
  }
}

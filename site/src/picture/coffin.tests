import ../camera { Camera }

// The points of a grid that the fish, its bier or a bearer is painted on.
pub fn painted_points(bier: Bier, tick: Size, view: View) -> List<Vec2> {
  grid = List.filled_by(30 * 30, k => bier.at + vec2(F32(k % 30 - 15), F32(k / 30 - 22)) * 1.3)
  grid.filter(at => {
    picture(at - bier.at, bier.breadth(), view).color.a == 1
      or bearers_of(bier, tick).any(
        bearer => bearer.picture((at - bearer.at) * vec2(1, -1), bier.facing(), view).color.a == 1
      )
  })
}

test "all six bearers have their hands on a pole, however the coffin is turned" (tick: u16) {
  bier = pose(Procession { time: F32(tick) / 60 })
  team = bearers_of(bier, tick)
  expect team.size == 6
  expect team.count(bearer => bearer.at.y > bier.at.y) == 3
  for bearer in team {
    expect bearer.hands == pole_height
    expect (bearer.at.y - bier.at.y).abs().is_near(pole_spacing, 0.001)
  }
}

test "nothing of the fish or its bearers is painted beyond its extent" (tick: u16) {
  procession = Procession { time: F32(tick) / 60 }
  bier = pose(procession)
  view = View { camera: Camera().rectangle(), pixel: 0.03, time: procession.time }
  for step in -100..=100 {
    along = F32(step) / 100
    for edge in [vec2(along, -1), vec2(along, 1), vec2(-1, along), vec2(1, along)] {
      expect not is_painted_at(bier, middle(bier) + edge * extent / 2, tick, view)
    }
  }
}

// Where the pupil of the fish's eye is in the picture.
pub fn eye(bier: Bier) -> Vec2 { bier.at + vec2(6.6 * bier.breadth(), -fish_height - 0.2) }

test "on every tick of a lap, the fish shows its eye, fins and tail, and hides no bearer" {
  set_time_limit(120s)
  for tick in 0..125 * 60 {
    procession = Procession { time: F32(tick) / 60 }
    bier = pose(procession)
    view = View { camera: Camera().rectangle(), pixel: 0.03, time: procession.time }
    pupil = picture(eye(bier) - bier.at, bier.breadth(), view).color
    expect pupil.a == 1 and pupil.b < 0.03 and pupil.r < 0.3

    // These are the top fin, and the two tips of the tail, which are level with each other.
    (fin, tip) = (vec2(0, -5), vec2(bier.breadth() * -11.2, 3))
    expect tip.x.abs() > 8.5
    for part in [fin, tip, tip * vec2(1, -1)] {
      expect picture(part - vec2(0, fish_height), bier.breadth(), view).is_solid()
    }

    for bearer in bearers_of(bier, tick) {
      chest = bearer.at - vec2(0, bearer.shoulder - 0.8)
      expect not picture(chest - bier.at, bier.breadth(), view).is_solid()
    }

    // It never goes tail first, and the net's end never jumps.
    expect procession.coffin().heading.x * bier.facing() >= 0
    expect (tail(pose(Procession { time: F32(tick + 1) / 60 })) - tail(bier)).length() < 0.6
  }
}

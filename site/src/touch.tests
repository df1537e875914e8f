import ./world { World }

fn zoomed_in(seconds: Int) -> World {
  var viewed = World()
  viewed.resize(vec2(1200, 800))
  viewed.handle(:drag(Vec2.zero(), Vec2.zero(), 100))
  for _ in 0..seconds * 4 { viewed.advance(0.25) }
  viewed
}

fn found_at(take viewed: World, place: Vec2) -> Subject? {
  viewed.handle(:touch(viewed.camera.pixel_of(place)))
  viewed.subject
}

test "the fish's tail and its top fin are part of the fish" {
  viewed = zoomed_in(0)
  fish = viewed.funeral.procession.coffin().at - vec2(0, coffin.fish_height)
  expect found_at(viewed, fish + each(vec2(F32(-11), -2), vec2(0, -5))) == :fisherman
}

test "touching someone's face tells them, and not the person behind" {
  face = crowd.whereabouts(9_003, 0) - vec2(0, 1.95)
  expect found_at(zoomed_in(0), face) == :person(9_003)
}

test "any painted part of the fish or its bearers gives his obituary, whichever way it faces" {
  set_time_limit(120s)
  viewed = zoomed_in(each(0, 21, 60, 80))
  funeral = viewed.funeral
  points =
    coffin.painted_points(coffin.pose(funeral.procession), funeral.traffic.road.now, viewed.view())
  expect points.size > 40
  for at in points { expect found_at(viewed, at) == :fisherman }
}

test "a touch finds the knot that it's on, or else whoever is painted in front there" {
  set_time_limit(120s)
  viewed = zoomed_in(each(5, 40))
  (funeral, view) = (viewed.funeral, viewed.view())
  (knots, drawn) = (funeral.knots(), throng.everyone_drawn(funeral, view))
  bier = funeral.procession.coffin().at
  for turn, mourner in funeral.mourners {
    if (knots[turn] - bier).length() < 28 or not mourner.has_thread(view.time) { continue }
    expect found_at(viewed, knots[turn]) == :person(mourner.person)
  }

  // Every other try is at a mourner, who are last in the list.
  var touched = 0
  for k in 0..400 {
    among = if k % 2 == 0 { drawn.size } else { knots.size }
    aim = drawn[drawn.size - 1 - k * 67 % among].1
    at = aim.at + vec2(shading.random(k) - 0.5, shading.random(k + 400) * -3)
    if (at - bier).length() < 28 or knots.any(knot => (knot - at).length() < 0.6) { continue }
    painted = drawn.filter(
      ((_, figure)) => (figure.at - at).length() < 5
        and figure.picture(at - figure.at, view).color.a > 0.5
    )
    (in_front, _) = painted.max_by(((_, figure)) => figure.at.y) else continue
    expect found_at(viewed, at) == :person(in_front)
    touched += 1
  }

  expect touched > 100
}

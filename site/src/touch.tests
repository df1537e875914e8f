import ./world { World }

fn zoomed_in(seconds: Int) -> World {
  var viewed = World()
  viewed.resize(vec2(1200, 800))
  viewed.handle(:drag(Vec2.zero(), Vec2.zero(), 100))
  for _ in 0..seconds * 4 { viewed.advance(0.25) }
  viewed
}

fn found_at(take viewed: World, place: Vec2) -> Subject? {
  viewed.handle(:touch(viewed.camera.pixel_of(place)))
  viewed.subject
}

test "the fish's tail and its top fin are part of the fish" {
  viewed = zoomed_in(0)
  fish = viewed.funeral.procession.coffin().at - vec2(0, coffin.fish_height)
  expect found_at(viewed, fish + each(vec2(F32(-11), -2), vec2(0, -5))) == :fisherman
}

test "touching someone's face tells them, and not the person behind" {
  face = crowd.whereabouts(9_003, 0) - vec2(0, 1.95)
  expect found_at(zoomed_in(0), face) == :person(9_003)
}

import shading { vec2 }
import ./town/streets

fn opened() -> World {
  var world = World()
  world.resize(vec2(1200, 800))
  world
}

fn run_for(edit world: World, seconds: Int) {
  for _ in 0..seconds * 4 { world.advance(0.25) }
}

fn touch_at(edit world: World, place: Vec2) { world.handle(:touch(world.camera.pixel_of(place))) }

test "touching a bystander tells them, and they keep their memory once they're a knot" {
  var world = opened()
  person = 9_001
  touch_at(edit world, crowd.whereabouts(person, 0) - vec2(0, 1.2))
  expect world.subject == :person(person) and world.status().on_their_way == 1
  first_told = world.status().card

  world.handle(:look_away)
  expect world.status().card is none
  run_for(edit world, 150)
  turn = world.funeral.news.turns.get(person) else panic("they were told")
  expect world.funeral.mourners[turn].stage is :in_net(_, _)
  touch_at(edit world, world.funeral.knots()[turn])
  expect world.status().card == first_told and first_told is not none
}

test "touching an empty place tells nobody" {
  var world = opened()
  touch_at(edit world, vec2(0, 42))
  expect world.subject is none and world.status().on_their_way == 0
}

test "each press for a far street tells a different one, and then it starts again" {
  var world = opened()
  far_streets = streets.all.count(street => street.kind is :market | :lane | :pavement)
  for _ in 0..far_streets { world.handle(:tell_far_street) }
  told = world.funeral.mourners[32..].map(mourner => streets.street_of(mourner.person))
  expect Set.of(told).size == far_streets

  world.handle(:tell_far_street)
  expect world.status().on_their_way == far_streets + 1
}

test "those who are still waiting on the island for their places aren't counted as in the net" {
  var world = opened()
  run_for(edit world, 40)
  mourners = world.funeral.mourners
  expect mourners.count(mourner => mourner.stage is :falling_in(_)) > 50
  expect world.status().knots == mourners.count(mourner => mourner.stage is :in_net(_, _))
}

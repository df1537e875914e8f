// These look at the pixels that the page draws.
import shading { Vec2, vec2 }
import test_tabs
import ../helpers/landmarks { chest_of, island, up_to_chest }
import ../helpers/looking { open }
import ../town/crowd
import ./figure { Figure }
import ./looks
import ./palette

with test_tabs

test "the first screen has the island, the ring road, an avenue and the plaza" {
  set_time_limit(10m)
  var visit = open()
  visit.watch(500ms)
  expect visit.hue_at(vec2(0, 0)) == :dark and visit.hue_at(vec2(0, 4.5)) == :gold
  expect visit.hue_at(vec2(0, -34)) == :green
  expect visit.hue_at(vec2(-62, 8)) == :dark

  // No minibus can stand in front of the grass on this avenue, which runs south.
  expect visit.hue_at(vec2(30.9, 95.1)) == :green
  expect visit.hue_at(vec2(-76.6, 12)) == :sandy

  // Neither Harbour Street nor the island looks like water, and both are dark enough for gold.
  street = List.filled_by(12, k => vec2(-152 + F32(k) * 1.3, F32(k) - 5.5))
  lawn = List.filled_by(12, k => shading.direction(F32(k)) * (30 + F32(k) * 1.5))
  for place in street + lawn {
    ground = visit.color_at(place)
    expect ground.b < ground.g < 130 and ground.r < 150
  }

  expect visit.tab.browser_messages() == []
}

test "bystanders and the family are drawn where they stand" {
  set_time_limit(10m)
  var visit = open(1280, 640)
  visit.watch(18s)
  funeral = visit.twin.funeral

  // Those in red show best against the island's lawn.
  var seen = 0
  for person in island.first_person..island.end_person {
    look = looks.of(person)
    if look.cloth.ground != palette.red or funeral.news.has_reached(person) { continue }
    chest = visit.color_at(crowd.whereabouts(person, funeral.time()) + up_to_chest * look.size)
    expect chest.r > 150
    seen += 1
  }

  expect seen >= 3
  widow = funeral.mourners[0].pose(funeral.procession).at
  expect visit.shows(:white, widow - vec2(0.1, 1), 0.3)
}

test "taxis and minibuses are drawn where they drive, in their own colors" {
  set_time_limit(10m)
  var visit = open(960, 720)
  visit.watch(3s)
  cars = visit.twin.funeral.traffic.vehicles.map(vehicles.car)
    .filter(car => car.pose.at.length() < 74 and car.color == palette.green)
  expect cars.any(car => car.is_taxi) and cars.any(car => not car.is_taxi)
  for car in cars {
    roof = if car.is_taxi {
      car.pose.heading * -0.7 - vec2(0, 1.4)
    } else {
      car.pose.heading * 1.7 - vec2(0, 2)
    }

    expect visit.hue_at(car.pose.at + roof * vehicles.scale) == :green
  }
}

test "the red fish rides level on a golden pole, above six bearers in white" {
  set_time_limit(10m)
  var visit = open(960, 720)
  visit.watch(12s)
  bier = coffin.pose(visit.twin.funeral.procession)
  fish = bier.at - vec2(0, coffin.fish_height)
  expect visit.shows(:red, fish - vec2(2, 1), 0.3) and visit.shows(:white, fish + vec2(0, 3.6), 0.2)
  for along in [F32(-7), 7] {
    pole = bier.at + vec2(along, coffin.pole_spacing - coffin.pole_height)
    expect visit.hue_at(pole) == :gold
  }

  for bearer in coffin.bearers_of(bier, 0) {
    expect visit.hue_at(bearer.at - vec2(0, 2.5)) == :white
  }
}

test "heading north, and then south, it's still a fish on six bearers, who walk on the ground" {
  set_time_limit(10m)
  var visit = open()
  visit.click("Fish")
  for (time, heading) in [(64s, F32(-1)), (44s, F32(1))] {
    visit.watch(time)
    procession = visit.twin.funeral.procession
    expect procession.coffin().heading.y.is_near(heading, 0.001)
    bier = coffin.pose(procession)
    fish = bier.at - vec2(0, coffin.fish_height)

    // A golden gleam may be passing over the pupil.
    expect visit.color_at(coffin.eye(bier)).r < 150 and visit.shows(:white, coffin.eye(bier), 0.6)
    expect visit.shows(:red, fish - vec2(0, 5), 0.3)
    expect visit.shows(:red, fish - vec2(9.5 * bier.swing.sign(), 2), 0.3)
    for bearer in coffin.bearers_of(bier, 0) {
      expect visit.hue_at(bearer.at - vec2(0, 2.5)) == :white
      expect visit.hue_at(bearer.at + vec2(0, 1)) != :blue
    }
  }
}

test "after a minute and a half, a golden net trails behind the fish" {
  set_time_limit(10m)
  var visit = open(1000, 1000)
  visit.watch(90s)
  funeral = visit.twin.funeral
  knot_at = funeral.knots()
  var seen = 0
  for turn, mourner in funeral.mourners {
    if mourner.stage is not :in_net(200..=207, _) { continue }
    knot = visit.color_at(knot_at[turn])
    expect knot.r > 240 and knot.g > 190
    seen += 1
  }

  expect seen == 8

  // A strand is finer than a pixel, so it only tints the dark ground.
  strands = funeral.weave.strands.filter(strand => strand.front.row == 30)
  expect strands.size > 10
  for strand in strands {
    ends = [strand.front, strand.back].map(mesh => funeral.procession.resting_knot(mesh))
    tinted = visit.color_at((ends[0] + ends[1]) / 2)
    expect tinted.r > 95 and tinted.g > 75
  }
}

test "houses, trees and umbrellas stand on their plots" {
  set_time_limit(10m)
  var visit = open(960, 720)
  visit.watch(500ms)
  land = Land()
  scenery = props.arrange(land.trees).filter(prop => visit.can_see(prop.at))

  // Some of each kind are hidden behind a tree or an umbrella, so most have to show.
  blue_roofs = houses.build(land.houses)
    .filter(house => visit.can_see(house.at) and house.roof.b > house.roof.g * 2)
    .map(house => house.at - vec2(0, house.block.top) + house.block.heading.perpendicular())
  expect visit.mostly_shows(:blue, blue_roofs)
  neems = scenery.filter(prop => prop.kind == :neem and prop.variety > 0.1)
  expect visit.mostly_shows(:green, neems.map(tree => tree.at - vec2(0, 5)))
  blue_umbrellas =
    scenery.filter(prop => prop.kind == :umbrella and palette.bright(prop.variety) == palette.blue)
  expect visit.mostly_shows(:blue, blue_umbrellas.map(umbrella => umbrella.at - vec2(0.8, 3.7)))
}

test "dragging west comes to the bay and its canoes" {
  set_time_limit(10m)
  var visit = open(960, 720)
  visit.drag(vec2(20, 400), vec2(900, 400))
  visit.watch(500ms)
  expect visit.hue_at(vec2(-397, 0)) == :blue and visit.hue_at(vec2(-340, 0)) == :sandy
  canoes = props.arrange([]).filter(prop => prop.kind == :canoe and visit.can_see(prop.at))
  expect visit.mostly_shows(:red, canoes.map(canoe => canoe.at - vec2(1, 5.2)))
}

test "a street that has just been told waves white handkerchiefs" {
  set_time_limit(10m)
  var visit = open(1280, 960)
  visit.touch(chest_of(visit.twin, island.first_person + 3))
  visit.watch(4s)
  funeral = visit.twin.funeral
  var handkerchiefs = List<Vec2>()
  for person in island.first_person..island.end_person {
    pose = crowd.bystander(person).pose(funeral.time())
    figure = Figure { look: looks.of(person), at: pose.at, facing: pose.heading.x.sign() }
    if not funeral.news.has_reached(person) { handkerchiefs.push(figure.hand() - vec2(0, 0.26)) }
  }

  expect visit.mostly_shows(:white, handkerchiefs)
}

test "someone who sets out leaves no double behind, and trails a loose thread" {
  set_time_limit(10m)
  var visit = open(1280, 720)
  var person = island.first_person
  while looks.of(person).cloth.ground != palette.red { person += 1 }
  visit.touch(chest_of(visit.twin, person))
  visit.next_frame()
  visit.click("Close")
  visit.watch(3s)

  funeral = visit.twin.funeral
  expect visit.color_at(crowd.whereabouts(person, funeral.time()) - vec2(0, 1.1)).r < 100
  thread = net.loose_threads(funeral, funeral.knots())[0]
  expect visit.color_at(thread.point(0.7, funeral.time())).r > 150
}

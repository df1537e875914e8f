import shading { Vec2, vec2 }
import test_tabs { BoundingBox, css, open_tab, wait }
import ./helpers/browsing { next_frame, open_page }
import ./helpers/landmarks { chest_of, fish_side, island, up_to_chest }
import ./helpers/looking { entry, open }
import ./picture/coffin
import ./picture/figure { Figure }
import ./picture/houses
import ./picture/looks
import ./picture/net
import ./picture/palette
import ./picture/plots { Land }
import ./picture/props
import ./picture/thread { Thread }
import ./picture/throng
import ./picture/vehicles
import ./town/crowd
import ./town/streets
import ./words/names
import ./words/stories

with test_tabs

test "a browser without WebGPU is told so" {
  tab = open_tab("/")
  wait(100ms)
  expect tab.is_visible("This page needs a browser with WebGPU.")
}

test "the first screen has the island, the ring road, an avenue and the plaza" {
  set_time_limit(1200s)
  var visit = open()
  visit.watch(500ms)
  expect visit.hue_at(vec2(0, 0)) == :dark and visit.hue_at(vec2(0, 4.5)) == :gold
  expect visit.hue_at(vec2(0, -34)) == :green
  expect visit.hue_at(vec2(-62, 8)) == :dark

  // No minibus can stand in front of the grass on this avenue, which runs south.
  expect visit.hue_at(vec2(30.9, 95.1)) == :green
  expect visit.hue_at(vec2(-76.6, 12)) == :sandy

  // Neither Harbour Street nor the island looks like water, and both are dark enough for gold.
  street = List.filled_by(12, k => vec2(-152 + F32(k) * 1.3, F32(k) - 5.5))
  lawn = List.filled_by(12, k => shading.direction(F32(k)) * (30 + F32(k) * 1.5))
  for place in street + lawn {
    ground = visit.color_at(place)
    expect ground.b < ground.g < 130 and ground.r < 150
  }

  expect visit.tab.browser_messages() == []
}

test "bystanders and the family are drawn where they stand" {
  set_time_limit(1200s)
  var visit = open(1280, 640)
  visit.watch(18s)
  funeral = visit.twin.funeral

  // Those in red show best against the island's lawn.
  var seen = 0
  for person in island.first_person..island.end_person {
    look = looks.of(person)
    if look.cloth.ground != palette.red or funeral.news.has_reached(person) { continue }
    chest = visit.color_at(crowd.whereabouts(person, funeral.time()) + up_to_chest * look.size)
    expect chest.r > 150
    seen += 1
  }

  expect seen >= 3
  widow = funeral.mourners[0].pose(funeral.procession).at
  expect visit.shows(:white, widow - vec2(0.1, 1), 0.3)
}

test "taxis and minibuses are drawn where they drive, in their own colors" {
  set_time_limit(1200s)
  var visit = open(960, 720)
  visit.watch(3s)
  cars = visit.twin.funeral.traffic.vehicles.map(vehicles.car)
    .filter(car => car.pose.at.length() < 74 and car.color == palette.green)
  expect cars.any(car => car.is_taxi) and cars.any(car => not car.is_taxi)
  for car in cars {
    roof = if car.is_taxi {
      car.pose.heading * -0.7 - vec2(0, 1.4)
    } else {
      car.pose.heading * 1.7 - vec2(0, 2)
    }

    expect visit.hue_at(car.pose.at + roof * vehicles.scale) == :green
  }
}

test "the red fish rides level on a golden pole, above six bearers in white" {
  set_time_limit(1200s)
  var visit = open(960, 720)
  visit.watch(12s)
  bier = coffin.pose(visit.twin.funeral.procession)
  fish = bier.at - vec2(0, coffin.fish_height)
  expect visit.shows(:red, fish - vec2(2, 1), 0.3) and visit.shows(:white, fish + vec2(0, 3.6), 0.2)
  for along in [F32(-7), 7] {
    pole = bier.at + vec2(along, coffin.pole_spacing - coffin.pole_height)
    expect visit.hue_at(pole) == :gold
  }

  for bearer in coffin.bearers_of(bier, 0) {
    expect visit.hue_at(bearer.at - vec2(0, 2.5)) == :white
  }
}

test "heading north, and then south, it's still a fish on six bearers, who walk on the ground" {
  set_time_limit(1200s)
  var visit = open()
  visit.click("Fish")
  for (time, heading) in [(64s, F32(-1)), (44s, F32(1))] {
    visit.watch(time)
    procession = visit.twin.funeral.procession
    expect procession.coffin().heading.y.is_near(heading, 0.001)
    bier = coffin.pose(procession)
    fish = bier.at - vec2(0, coffin.fish_height)

    // A golden gleam may be passing over the pupil.
    expect visit.color_at(coffin.eye(bier)).r < 150 and visit.shows(:white, coffin.eye(bier), 0.6)
    expect visit.shows(:red, fish - vec2(0, 5), 0.3)
    expect visit.shows(:red, fish - vec2(9.5 * bier.swing.sign(), 2), 0.3)
    for bearer in coffin.bearers_of(bier, 0) {
      expect visit.hue_at(bearer.at - vec2(0, 2.5)) == :white
      expect visit.hue_at(bearer.at + vec2(0, 1)) != :blue
    }
  }
}

test "after a minute and a half, a golden net trails behind the fish" {
  set_time_limit(1200s)
  var visit = open(1000, 1000)
  visit.watch(90s)
  funeral = visit.twin.funeral
  knot_at = funeral.knots()
  var seen = 0
  for turn, mourner in funeral.mourners {
    if mourner.stage is not :in_net(200..=207, _) { continue }
    knot = visit.color_at(knot_at[turn])
    expect knot.r > 240 and knot.g > 190
    seen += 1
  }

  expect seen == 8

  // A strand is finer than a pixel, so it only tints the dark ground.
  strands = funeral.weave.strands.filter(strand => strand.front.row == 30)
  expect strands.size > 10
  for strand in strands {
    ends = [strand.front, strand.back].map(mesh => funeral.procession.resting_knot(mesh))
    tinted = visit.color_at((ends[0] + ends[1]) / 2)
    expect tinted.r > 95 and tinted.g > 75
  }
}

test "houses, trees and umbrellas stand on their plots" {
  set_time_limit(1200s)
  var visit = open(960, 720)
  visit.watch(500ms)
  land = Land()
  scenery = props.arrange(land.trees).filter(prop => visit.can_see(prop.at))

  // Some of each kind are hidden behind a tree or an umbrella, so most have to show.
  blue_roofs = houses.build(land.houses)
    .filter(house => visit.can_see(house.at) and house.roof.b > house.roof.g * 2)
    .map(house => house.at - vec2(0, house.block.top) + house.block.heading.perpendicular())
  expect visit.mostly_shows(:blue, blue_roofs)
  neems = scenery.filter(prop => prop.kind == :neem and prop.variety > 0.1)
  expect visit.mostly_shows(:green, neems.map(tree => tree.at - vec2(0, 5)))
  blue_umbrellas =
    scenery.filter(prop => prop.kind == :umbrella and palette.bright(prop.variety) == palette.blue)
  expect visit.mostly_shows(:blue, blue_umbrellas.map(umbrella => umbrella.at - vec2(0.8, 3.7)))
}

test "dragging west comes to the bay and its canoes" {
  set_time_limit(1200s)
  var visit = open(960, 720)
  visit.drag(vec2(20, 400), vec2(900, 400))
  visit.watch(500ms)
  expect visit.hue_at(vec2(-397, 0)) == :blue and visit.hue_at(vec2(-340, 0)) == :sandy
  canoes = props.arrange([]).filter(prop => prop.kind == :canoe and visit.can_see(prop.at))
  expect visit.mostly_shows(:red, canoes.map(canoe => canoe.at - vec2(1, 5.2)))
}

test "touching the widow's knot, and then the fish, tells their stories" {
  set_time_limit(1200s)
  var visit = open(960, 720)
  expect visit.tab.texts(css(".tally")) == ["32 in the net, 0 on their way"]
  visit.touch(visit.twin.funeral.knots()[0])
  visit.next_frame()
  expect visit.tab.texts(css("article h2, article p")) == [
    "Naa Dedei",
    "84, his widow",
    "He left a red snapper at her mother's door every morning, until she came out to complain. That is why the coffin is a snapper.",
    "1963, aged 20",
    "Every thread leads back to her.",
  ]

  visit.touch(fish_side(visit.twin))
  visit.next_frame()
  expect visit.tab.texts(css("h2, .date")) == ["Ataa Nii Okaija", "1938 to 2026"]
  visit.click("Close")
  visit.next_frame()
  expect visit.tab.count(css("article")) == 0 and visit.tab.count(css(".hint")) == 1
}

test "touching a bystander flies a thread to them, and marks them with a light" {
  set_time_limit(1200s)
  var visit = open(960, 720)
  person = island.first_person + 3
  visit.touch(chest_of(visit.twin, person))
  visit.watch(1500ms)
  expect visit.tab.texts(css("h2, .story")) == [names.of(person), stories.of(person)]
  expect visit.tab.has_text(css(".who"), "from the island")

  funeral = visit.twin.funeral
  (knots, teller_turn) = (funeral.knots(), funeral.news.hearings[32].teller_turn)
  expect visit.tab.has_text(
    css(".thread"),
    "Told by {names.of(funeral.mourners[teller_turn].person)}",
  )
  expect visit.color_at(knots[32]).g > 200
  flown = Thread { from: knots[teller_turn], to: knots[32], weight: 1, slack: 1 }
  expect visit.hue_at(flown.point(0.8, funeral.time())) == :white
}

test "the buttons give a memory, tell a far street and follow the fish" {
  set_time_limit(1200s)
  tab = open_page()
  tab.click("Tell a far street")
  next_frame()
  expect tab.texts(css(".tally")) == ["32 in the net, 1 on their way"]
  expect tab.has_text(css(".who"), "Lane")
  tab.click("A memory")
  tab.click("Fish")
  next_frame()
  expect tab.has_text(css(".who"), ", his ") or tab.has_text(css(".who"), "Brass Band")
  expect tab.attribute("Fish", "aria-pressed") == "true"
}

test "the afternoon goes on from where it was when a lost GPU comes back" {
  set_time_limit(1200s)
  var visit = open()
  visit.pass(10s)
  (tally, knots_before) = (visit.tab.texts(css(".tally")), visit.twin.status().knots)

  // The page looks for a GPU again after 2 seconds, and the twin sits those out too.
  visit.tab.lose_gpu(1s)
  wait(1500ms)
  expect visit.tab.texts(css(".tally")) == tally
  wait(500ms)
  visit.watch(1s)
  expect visit.tab.texts(css(".tally b"))[0].to_int() is some(knots) and knots > knots_before > 32
  expect visit.shows(:green, vec2(-36, -12), 1)
}

test "a street that has just been told waves white handkerchiefs" {
  set_time_limit(1200s)
  var visit = open(1280, 960)
  visit.touch(chest_of(visit.twin, island.first_person + 3))
  visit.watch(4s)
  funeral = visit.twin.funeral
  var handkerchiefs = List<Vec2>()
  for person in island.first_person..island.end_person {
    pose = crowd.bystander(person).pose(funeral.time())
    figure = Figure { look: looks.of(person), at: pose.at, facing: pose.heading.x.sign() }
    if not funeral.news.has_reached(person) { handkerchiefs.push(figure.hand() - vec2(0, 0.26)) }
  }

  expect visit.mostly_shows(:white, handkerchiefs)
}

test "on a phone, whoever is told in a far street is seen, with the street waving round them" {
  set_time_limit(1200s)
  var visit = open(390, 664, has_touch_screen: true)
  for _ in 0..5 {
    visit.tap("Tell a far street")
    visit.pass(2500ms)
  }

  visit.watch(500ms)
  expect visit.tab.texts(css("h2, .who")) == ["Bright Ocansey", "46, from Sea Breeze Lane"]
  some(:person(told)) = visit.twin.subject else panic("his card is open")
  expect visit.is_in_view(told) and visit.marks(told)

  funeral = visit.twin.funeral
  street = streets.all[streets.street_of(told)]
  waving = List
    .filled_by(street.end_person - street.first_person, k => street.first_person + k)
    .map(person => throng.figure_of(funeral, person, visit.twin.view()))
    .filter(figure => figure.wave == 1 and (figure.at - funeral.spot_of(told)).length() < 12)
  handkerchiefs = waving.map(figure => figure.hand() - vec2(0, 0.26))
  expect handkerchiefs.size > 20 and visit.is_clear(handkerchiefs)
  expect handkerchiefs.count(place => visit.shows(:white, place, 0.25)) * 2 > handkerchiefs.size
}

test "the band is silent until it's asked, and then plays without an error" {
  set_time_limit(1200s)
  tab = open_page()
  expect tab.attribute("Band", "aria-pressed") == "false"
  tab.click("Band")
  wait(5s)
  expect tab.attribute("Band", "aria-pressed") == "true"
  expect tab.browser_messages() == []
}

test "once every street has been told and has come, the page says so" {
  set_time_limit(1200s)
  tab = open_page(390, 800)
  for _ in streets.all { tab.click("Tell a far street") }

  // By now they're all across the ring, but many are waiting for their places to come round.
  wait(140s)
  expect tab.count(css("header .thread")) == 0
  wait(134s)
  expect tab.texts(css("header .thread")) == ["All who knew him are here. It’s his finest catch."]
  expect not tab.overflows_horizontally(css("nav"))
}

test "someone who sets out leaves no double behind, and trails a loose thread" {
  set_time_limit(1200s)
  var visit = open(1280, 720)
  var person = island.first_person
  while looks.of(person).cloth.ground != palette.red { person += 1 }
  visit.touch(chest_of(visit.twin, person))
  visit.next_frame()
  visit.click("Close")
  visit.watch(3s)

  funeral = visit.twin.funeral
  expect visit.color_at(crowd.whereabouts(person, funeral.time()) - vec2(0, 1.1)).r < 100
  thread = net.loose_threads(funeral, funeral.knots())[0]
  expect visit.color_at(thread.point(0.7, funeral.time())).r > 150
}

test "his obituary can be opened with the keyboard alone" {
  set_time_limit(1200s)
  tab = open_page()
  tab.press_in("Fish", "enter")
  wait(3s)
  expect not tab.is_visible(css(".sight"))
  tab.press("shift+tab")
  expect tab.is_focused(css("canvas")) and tab.is_visible(css(".sight"))
  tab.press("enter")
  next_frame()
  expect tab.texts(css("h2")) == ["Ataa Nii Okaija"]
}

test "wherever the arrows lead, Enter or Space does what a touch in the middle would" {
  set_time_limit(1200s)
  var visit = open(), found = Set<Text>()
  visit.focus(css("canvas"))

  // The way leads over the road, the bearers and the band's knots, and into the crowd.
  for k, arrow in ["left", "left", "left", "left", "up", "up", "up", "up"] {
    visit.press(arrow)
    visit.press(if k % 2 == 0 { "enter" } else { "space" })
    visit.next_frame()
    name = visit.twin.status().card?.name else ""
    expect visit.tab.texts(css("h2")).join("") == name
    found.add(match visit.twin.subject {
      none => "nothing"
      some(:fisherman) => "the fish"
      some(:person(person)) => if visit.twin.funeral.is_in_net(person) {
        "a knot"
      } else {
        "a bystander"
      }
    })
  }

  expect found.size == 4
}

test "the band can be stopped while the GPU is away" {
  set_time_limit(1200s)
  tab = open_page()
  tab.click("Band")
  tab.lose_gpu(20s)
  wait(5s)
  tab.click("Band")
  expect tab.attribute("Band", "aria-pressed") == "false"
}

test "however long the GPU is away, the page keeps all its words and buttons" {
  set_time_limit(1200s)
  tab = open_page()
  tab.click("A memory")
  next_frame()
  before = tab.texts(css("header, article, button"))
  seconds = each(1, 3, 30)
  tab.lose_gpu(1s * seconds)
  for _ in 0..seconds {
    wait(1s)
    expect tab.texts(css("header, article, button")) == before
    expect not tab.is_visible("This page needs a browser with WebGPU.")
  }
}

test "on a phone that's held sideways, a card leaves the middle of the picture in view" {
  set_time_limit(1200s)
  tab = open_page(667, 320)
  tab.click("A memory")
  next_frame()
  middle = BoundingBox { x: 313.0, y: 140.0, width: 40.0, height: 40.0 }
  expect not tab.bounding_box(css("article")).overlaps(middle)
}

test "in windows of every shape, the panels fit, and cover neither each other nor the middle" {
  set_time_limit(1200s)
  var visit = open()

  // His own card has the most words, and Naa Okaitso's the most buttons.
  has_list = each(false, true)
  if has_list {
    visit.click("His life")
    for _ in 0..32 { visit.click("A memory") }
    visit.next_frame()
    visit.click(entry("Naa Okaitso (1988)"))
  } else {
    visit.touch(fish_side(visit.twin))
  }

  visit.next_frame()
  windows = [
    (360, 640), (390, 800), (768, 1024), (568, 300), (667, 320), (844, 340), (700, 520), (800, 600),
    (1280, 720),
  ]
  for (width, height) in windows {
    visit.resize(width, height)
    panels = visit.tab.bounding_boxes(css("header, .life, article, nav, .zoom button"))
    clear = visit.tab.bounding_box(css(".clearing"))
    expect clear.width >= 100.0 and clear.height >= 100.0

    // In a small window, the list takes the title's place.
    has_both = has_list and width > 760 and height > 500
    expect panels.size == (if has_both { 7 } else { 6 })
      and not visit.tab.overflows_horizontally(css("nav"))
    (right, bottom) = (F64(width), F64(height))
    middle = BoundingBox { x: right / 2.0 - 8.0, y: bottom / 2.0 - 8.0, width: 16.0, height: 16.0 }
    for k, panel in panels {
      expect 0.0 <= panel.x <= right - panel.width and 0.0 <= panel.y <= bottom - panel.height
      expect not panel.overlaps(middle) and not panel.overlaps(clear)
      expect panels[..k].first_where(other => other.overlaps(panel)) is none
    }
  }
}

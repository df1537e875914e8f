import shading { vec2 }
import ./helpers/landmarks { a_pair, chest_of, fish_places, fish_side, marked_places }
import ./rules/memories
import ./town/harm
import ./town/streets

fn opened() -> World {
  var world = World()
  world.resize(vec2(1200, 800))
  world.set_clearing(Clearing { top_left: vec2(350, 20), size: vec2(500, 700) })
  world
}

fn run_for(edit world: World, seconds: Int) {
  for _ in 0..seconds * 4 { world.advance(0.25) }
}

fn touch_at(edit world: World, place: Vec2) { world.handle(:touch(world.camera.pixel_of(place))) }

test "touching a bystander tells them, and they keep their memory once they're a knot" {
  var world = opened()
  person = 9_001
  touch_at(edit world, chest_of(world, person))
  expect world.subject == :person(person) and world.status().on_their_way == 1
  first_told = world.status().card

  world.handle(:look_away)
  expect world.status().card is none
  run_for(edit world, 150)
  turn = world.funeral.news.turns.get(person) else panic("they were told")
  expect world.funeral.mourners[turn].stage is :in_net(_, _)
  touch_at(edit world, world.funeral.knots()[turn])
  expect world.status().card == first_told and first_told is not none
}

test "touching an empty place tells nobody" {
  var world = opened()
  touch_at(edit world, vec2(0, 42))
  expect world.subject is none and world.status().on_their_way == 0
}

test "each press for a far street tells a different one, and then it starts again" {
  var world = opened()
  far_streets = streets.all.count(street => street.kind is :market | :lane | :pavement)
  for _ in 0..far_streets { world.handle(:tell_far_street) }
  told = world.funeral.mourners[32..].map(mourner => streets.street_of(mourner.person))
  expect Set.of(told).size == far_streets

  world.handle(:tell_far_street)
  expect world.status().on_their_way == far_streets + 1
}

test "those who are still waiting on the island for their places aren't counted as in the net" {
  var world = opened()
  run_for(edit world, 40)
  mourners = world.funeral.mourners
  expect mourners.count(mourner => mourner.stage is :falling_in(_)) > 50
  expect world.status().knots == mourners.count(mourner => mourner.stage is :in_net(_, _))
}

test "left alone, the afternoon keeps its course, and the last one is in after 630 seconds" {
  set_time_limit(300s)
  var world = opened(), seconds = 0
  tallies = [(60, 346, 360), (120, 846, 428), (300, 1_901, 97), (629, 2_278, 1), (630, 2_279, 0)]
  for (time, in_net, on_their_way) in tallies {
    run_for(edit world, time - replace(edit seconds, time))
    expect world.funeral.traffic.road.now == time * clock.ticks_per_second
    expect (world.status().knots, world.status().on_their_way) == (in_net, on_their_way)
  }

  world.handle(:follow(24_000))
  expect world.card()?.thread == "Told by Adoley Tagoe, 7 threads from his widow."
}

// ## Following

// A phone that's held upright, with a panel above the clearing and another below.
fn on_a_phone() -> World {
  var world = World()
  world.resize(vec2(390, 800))
  world.set_clearing(Clearing { top_left: vec2(123, 304), size: vec2(144, 104) })
  world
}

fn are_in_clearing(world: World, places: [Vec2], margin: F32 = 0) -> Bool {
  Clearing { top_left, size } = world.camera.clearing
  places.all(at => {
    margins =
      (world.camera.pixel_of(at) - top_left).min(top_left + size - world.camera.pixel_of(at))
    margins.x > margin and margins.y > margin
  })
}

fn is_in_clearing(world: World, person: Person) -> Bool {
  mourner = world.funeral.mourner_with_thread(person) else return false
  ends = [mourner.pose(world.funeral.procession).at, mourner.knot(world.funeral.procession)]
  ring = marked_places(world, person) else return false
  are_in_clearing(world, ends, margin: 8) and are_in_clearing(world, ring)
}

// Draws a window, and a clearing anywhere in it. That's often the smallest that the page leaves.
fn lay_out_at_random(edit world: World, seed: Int) {
  draws = List.filled_by(3, k => vec2(random(seed * 6 + k), random(seed * 6 + k + 3)))
  window = vec2(320, 320) + draws[0] * draws[0] * vec2(2200, 1200)
  size = vec2(100, 100).max(window * (draws[1] * 2 - 1))
  world.resize(window)
  world.set_clearing(Clearing { top_left: (window - size) * draws[2], size })
}

test "whatever the picture is sent to show is in the clearing in 3 seconds, wherever that is" {
  set_time_limit(600s)
  var world = opened()
  for round in 0..streets.all.count(street => street.kind is :market | :lane | :pavement) {
    lay_out_at_random(edit world, round)
    world.handle(:tell_far_street)
    some(:person(told)) = world.subject else panic("someone was told")
    spot = world.funeral.spot_of(told)
    run_for(edit world, 3)
    expect is_in_clearing(world, told) and are_in_clearing(world, [spot - 10, spot + 10])

    world.handle(if round % 2 == 0 { Request.frame(:fish) } else { :open_link(:fisherman) })
    run_for(edit world, 3)
    expect are_in_clearing(world, fish_places(world))

    // Whoever's knot flies highest needs the most room.
    procession = world.funeral.procession
    highest = world.funeral.mourners.max_by(
      mourner => mourner.pose(procession).at.y - mourner.knot(procession).y
    )?.person else panic("there are mourners")
    world.handle(:follow(highest))
    run_for(edit world, 3)
    expect is_in_clearing(world, highest)
  }
}

test "someone who is followed stays in the clearing, from their street to a lap in the net" {
  set_time_limit(120s)
  var world = on_a_phone()

  // Besides Senyo, these live at the town's northern and southern ends.
  person: Person = each(24_000, 6_505, 23_067)
  world.handle(:tell(5, person))
  expect world.subject == :person(person) and world.lineage().size == 3
  run_for(edit world, 2)
  for _ in 0..200 * 4 {
    world.resize(vec2(390, 800))
    world.advance(0.25)
    expect is_in_clearing(world, person)
  }

  expect world.funeral.is_in_net(person)
}

test "following ends when the picture is moved or the card goes" {
  var world = opened()
  world.handle(:follow(5))
  run_for(edit world, 2)
  touch_at(edit world, world.funeral.knots()[5])
  expect world.camera.shot == :follow(5)

  fish = world.camera.pixel_of(fish_side(world))
  world.handle(
    each(
      Request.drag(vec2(0, 0), vec2(9, 0), 1),
      Request.zoom(2),
      Request.frame(:fish),
      Request.look_away,
      Request.touch(fish),
      Request.hear_memory,
      Request.tell_far_street,
    )
  )
  expect world.camera.shot is not :follow(_)
}

test "moving or zooming the picture frees it from the fish, or from a far street" {
  var world = on_a_phone()
  world.handle(each(Request.frame(:fish), Request.tell_far_street))
  run_for(edit world, 3)
  world.handle(each(Request.drag(vec2(0, 0), vec2(0, 90), 1), Request.zoom(2)))
  run_for(edit world, 8)
  left_at = world.camera.place_under(vec2(195, 400))
  world.set_clearing(Clearing { top_left: vec2(8, 8), size: vec2(100, 100) })
  run_for(edit world, 2)
  expect (world.camera.place_under(vec2(195, 400)) - left_at).length() < 0.1
}

test "after following someone at the edge of town, the picture eases back inside it" {
  var world = on_a_phone()
  world.handle(:tell(5, 6_505))
  run_for(edit world, 2)
  beyond = world.camera.place_under(vec2(0, 800)).y - camera.town_bottom_right.y
  world.handle(:look_away)
  world.resize(vec2(390, 800))
  expect beyond > 20 and world.camera.place_under(vec2(0, 800)).y > camera.town_bottom_right.y + 20
  run_for(edit world, 5)
  expect world.camera.place_under(vec2(0, 800)).y < camera.town_bottom_right.y + 0.01
}

test "a companion's card doesn't open if the viewer has moved on by the time they're told" {
  var world = opened()
  (friend, companion) = a_pair()
  touch_at(edit world, chest_of(world, friend))
  expect world.subject == :person(friend)
  world.handle(:tell(friend, companion))
  world.handle(each(Request.look_away, Request.follow(0), Request.hear_memory))
  subject = world.subject
  run_for(edit world, 1)
  expect world.funeral.news.teller_of(companion) == friend
  expect world.subject == subject and world.camera.shot != :follow(companion)
}

// ## Links

test "a link finds anyone within 3 seconds, wherever they live, and tells nobody else" {
  set_time_limit(120s)

  // The first and last in town, a friend, and those at the town's northern and southern ends.
  person: Person = each(0, 26_999, 1_440, 6_505, 23_067)
  var world = on_a_phone()
  world.handle(:open_link(:person(person)))
  expect world.card()?.subject == :person(person) and world.album.opened == [person]
  expect world.status().on_their_way == (if person == 0 { 0 } else { 1 })
  run_for(edit world, 2)
  for _ in 0..10 {
    run_for(edit world, 1)
    expect is_in_clearing(world, person)
  }
}

test "a link to the fisherman leaves whoever was followed, for the fish" {
  var world = opened()
  world.handle(:open_link(:person(6_505)))
  run_for(edit world, 3)
  world.handle(:open_link(:fisherman))
  expect world.card()?.name == "Ataa Nii Okaija" and world.album.opened == [6_505]
  run_for(edit world, 3)
  fish = world.camera.pixel_of(fish_side(world))
  expect (fish - vec2(600, 400)).length() < 100
}

test "a link's card stays, though a telling was waiting when it was opened" {
  var world = opened()
  (friend, companion) = a_pair()
  world.handle(:open_link(:person(friend)))
  world.handle(:tell(friend, companion))
  subject = each(Subject.fisherman, Subject.person(5), Subject.person(companion))
  world.handle(:open_link(subject))
  run_for(edit world, 2)
  expect world.subject == subject and world.funeral.news.has_reached(companion)
}

test "links to every street, before the first tick, bring nobody to harm" {
  set_time_limit(300s)
  var world = opened()
  for street in streets.all {
    world.handle(:open_link(:person(street.first_person)))
    world.handle(:open_link(:person(street.end_person - 1)))
  }

  var funeral = world.funeral
  harm.watch_for(edit funeral, 120)
}

// ## A memory

test "a memory is of an unread deed, then of an unread knot, and then of any knot" {
  var world = opened(), picked = List<Int>()
  for _ in 0..33 {
    world.handle(:hear_memory)
    some(:person(person)) = world.subject else panic("there are knots")
    picked.push(person)
  }

  // The family have a deed each, and the band have one between them.
  expect picked[..17].count(person => person < 16) == 16
  expect picked[..32].sorted() == List.filled_by(32, person => person) and picked[32] < 32
  expect world.album.opened.size == 32
}

test "after ten and a half minutes all have come, and 90 memories are of 90 deeds" {
  set_time_limit(300s)
  var world = opened()
  run_for(edit world, 600)
  expect not world.status().has_everyone_come
  run_for(edit world, 40)
  expect world.status().has_everyone_come and world.status().knots == 2_279
  expect world.funeral.knots().all(knot => knot.length() > 9)

  for _ in 0..90 {
    world.handle(:hear_memory)
    world.advance(0.05)
  }

  entries = world.status().album.by_year()
  expect entries.size == 90
  expect Set.of(entries.map(entry => memories.of(entry.person).deed)).size == 90
  years = entries.map(entry => memories.of(entry.person).year)
  expect years == years.sorted()

  for _ in 90..2_279 { world.handle(:hear_memory) }
  expect world.album.opened.size == 2_279 and world.album.saved_count() == 5
}

type Act =
  | touch(u16, u16)
  | lead(u8)
  | entry(u8)
  | link(Subject)
  | memory
  | far_street
  | close
  | wait(u8)

type Acts = List<Act> where it.size <= 24

test "whatever the viewer does, his life has just the cards that were shown" (acts: Acts) {
  set_time_limit(300s)
  var world = opened(), shown = List<Int>()
  world.handle(:follow(5))
  for act in [Act.wait(0)] + acts {
    match act {
      :touch(x, y) => world.handle(:touch(vec2(F32(x % 1200), F32(y % 800))))
      :lead(k) => if world.card() is some(card) and card.subject is :person(person) {
        if card.companions.get(k % 5) is some(lead) { world.handle(:tell(person, lead.person)) }
      }
      :entry(k) => world.handle(:follow(shown[k % shown.size]))
      :link(subject) => world.handle(:open_link(subject))
      :memory => world.handle(:hear_memory)
      :far_street => world.handle(:tell_far_street)
      :close => world.handle(:look_away)
      :wait(k) => world.advance(F32(k % 16) / 60)
    }

    if world.card()?.subject is some(:person(person)) and not shown.has(person) {
      shown.push(person)
    }

    expect world.album.opened.map(person => Int(person)) == shown

    // Each thread left after the teller's own had landed.
    mourners = world.funeral.mourners
    for turn in people.retinue_size..mourners.size {
      teller = mourners[world.funeral.news.hearings[turn].teller_turn]
      expect teller.has_thread(mourners[turn].told_at)
    }
  }
}

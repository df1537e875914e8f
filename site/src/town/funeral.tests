import ./clock { ticks_per_second }
import ./harm { gap_to_vehicle, watch_for }
import ./waits { Waits }

fn run_for(edit funeral: Funeral, seconds: Int) {
  for _ in 0..seconds * ticks_per_second { funeral.step() }
}

test "left alone, the word reaches every friend and no stranger, and they all join unharmed" {
  set_time_limit(300s)
  var funeral = Funeral(), waits = Waits.from(56)
  for _ in 0..660 {
    watch_for(edit funeral, 1)
    waits.note(funeral.traffic)
  }

  // The crossings hold the traffic up, but never for long.
  expect waits.longest_seconds <= 75

  for person in 0..people.population {
    expect funeral.news.has_reached(person) == (people.role(person) != :stranger)
  }

  expect funeral.mourners.all(mourner => mourner.stage is :in_net(_, _))
  expect funeral.traffic.lanes_yielded == 4 and funeral.has_everyone_come()

  // A net with no holes would have 15 strands for each 8 knots.
  expect funeral.woven_at.all(time => time is not none)
  expect funeral.weave.strands.size * 8 > funeral.news.knots.size * 14
}

test "when the whole town is told at once, nobody meets a vehicle or hinders the coffin" {
  set_time_limit(300s)
  var funeral = Funeral()
  start = each(0, 12, 45)
  watch_for(edit funeral, start)
  for street in streets.all {
    funeral.send_word((street.first_person + street.end_person) / 2)
  }

  watch_for(edit funeral, 84)
  expect funeral.news.knots.size > 1000

  // The last of them wait on the island until their places have come round.
  watch_for(edit funeral, 190 - start)
  expect funeral.mourners.all(mourner => mourner.stage is :in_net(_, _))
  expect funeral.has_everyone_come()
}

test "telling one stranger in a far lane brings out all his friends there, and none next door" {
  var funeral = Funeral()
  (lane, next_lane) = (33, 34)
  stranger = streets.all[lane].first_person / 12 * 12 + 101
  funeral.send_word(stranger)
  expect funeral.news.has_reached(stranger) and gossip.first_unaware(funeral.news, lane) is not none

  run_for(edit funeral, 25)
  expect gossip.first_unaware(funeral.news, lane) is none
  expect gossip.first_unaware(funeral.news, next_lane) is not none
}

test "the mourners are just those who have heard, each in the place that they were given" {
  var funeral = Funeral()
  run_for(edit funeral, 40)
  expect funeral.mourners.map(mourner => mourner.person)
    == funeral.news.hearings.map(hearing => hearing.person)
  expect funeral.news.knots.size > 100
  for mourner in funeral.mourners {
    if mourner.stage is :in_net(place, _) { expect funeral.news.knots[place] == mourner.person }
  }
}

test "no vehicle clips a bystander as it turns into or out of an avenue" {
  set_time_limit(300s)
  var funeral = Funeral(), on_corners = List<crowd.Bystander>()
  for person in people.retinue_size..people.population {
    at = crowd.whereabouts(person, 0)
    if 70 < at.length() < 100 and streets.distance_to_avenue(at) < 22 {
      on_corners.push(crowd.bystander(person))
    }
  }

  for _ in 0..150 {
    for _ in 0..10 { funeral.step() }
    vehicles = funeral.traffic.vehicles
      .map(vehicle => vehicle.pose())
      .filter(pose => 72 < pose.at.length() < 105)
    for bystander in on_corners {
      at = bystander.pose(funeral.time()).at
      expect vehicles.all(vehicle => gap_to_vehicle(at, vehicle) > 0.4)
    }
  }
}

test "whoever is touched, and whenever, nobody comes to harm" (touches: [(u8, u16); 6]) {
  set_time_limit(300s)
  var funeral = Funeral()
  for (pause, person) in touches {
    funeral.send_word(Int(person) % people.population)
    watch_for(edit funeral, pause % 16)
  }
}

test "word that's sent from one person goes from them, however far, and stirs the street" {
  var funeral = Funeral()
  funeral.send_word_from(5, 24_000)
  expect funeral.news.teller_of(24_000) == 5
  expect funeral.stirs[streets.street_of(24_000)].time == funeral.time()
}

test "a telling waits for the teller's own thread, and then happens once" {
  var funeral = Funeral()
  funeral.send_word(24_000)
  for _ in 0..2 { funeral.send_word_from(24_000, 15_600) }
  while funeral.mourner_with_thread(24_000) is none {
    expect not funeral.news.has_reached(15_600)
    funeral.step()
  }

  expect funeral.news.teller_of(15_600) == 24_000 and funeral.waiting_calls.is_empty()
  expect funeral.mourners.count(mourner => mourner.person == 15_600) == 1
}

test "someone who hears another way while a telling waits keeps that teller" {
  var funeral = Funeral()
  funeral.send_word(24_000)
  funeral.send_word_from(24_000, 15_600)
  funeral.send_word_from(5, 15_600)
  run_for(edit funeral, 2)
  expect funeral.news.teller_of(15_600) == 5 and funeral.waiting_calls.is_empty()
  expect funeral.stirs[streets.street_of(15_600)].time == 0
}

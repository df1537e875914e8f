import ./clock { ticks_per_second }
import ./roundabout

fn run_for(edit funeral: Funeral, seconds: Int) {
  for _ in 0..seconds * ticks_per_second { funeral.step() }
}

// How far a place is from a vehicle's body, which is at most 4.8 meters long and 2 wide.
fn gap_to_vehicle(at: Vec2, vehicle: roundabout.Pose) -> F32 {
  offset = at - vehicle.at
  max(offset.dot(vehicle.heading).abs() - 2.4, offset.cross(vehicle.heading).abs() - 1)
}

// This goes by where things are drawn, and knows nothing of the road's cells.
fn expect_no_harm(funeral: Funeral) {
  coffin = funeral.procession.coffin().at
  vehicles =
    funeral.traffic.vehicles.map(vehicle => vehicle.pose()).filter(pose => pose.at.length() < 95)
  expect vehicles.all(vehicle => gap_to_vehicle(coffin, vehicle) > 7)
  for mourner in funeral.mourners {
    at = mourner.pose(funeral.procession).at
    expect (at - coffin).length() > 8
    expect at.length() < 90 or streets.distance_to_avenue(at) > roundabout.avenue_half_width
    if 49 < at.length() < 92 {
      expect vehicles.all(vehicle => gap_to_vehicle(at, vehicle) > 0.4)
    }
  }
}

test "left alone, the word reaches every friend and no stranger, and they all join unharmed" {
  set_time_limit(300s)
  var funeral = Funeral()
  for _ in 0..220 {
    run_for(edit funeral, 3)
    expect_no_harm(funeral)
  }

  for person in 0..people.population {
    expect funeral.news.has_reached(person) == (people.role(person) != :stranger)
  }

  expect funeral.mourners.all(mourner => mourner.stage is :in_net(_, _))
  expect funeral.traffic.lanes_yielded == 4 and funeral.has_everyone_come()

  // A net with no holes would have 15 strands for each 8 knots.
  expect funeral.woven_at.all(time => time is not none)
  expect funeral.weave.strands.size * 8 > funeral.news.knots.size * 14
}

test "when the whole town is told at once, nobody meets a vehicle or hinders the coffin" {
  set_time_limit(300s)
  var funeral = Funeral()
  run_for(edit funeral, each(0, 12, 45))
  for street in streets.all {
    funeral.send_word((street.first_person + street.end_person) / 2)
  }

  for _ in 0..250 {
    for _ in 0..20 { funeral.step() }
    expect_no_harm(funeral)
  }

  expect funeral.news.knots.size > 1000
}

test "telling one stranger in a far lane brings out all his friends there, and none next door" {
  var funeral = Funeral()
  (lane, next_lane) = (33, 34)
  stranger = streets.all[lane].first_person / 12 * 12 + 101
  funeral.send_word(stranger)
  expect funeral.news.has_reached(stranger) and gossip.first_unaware(funeral.news, lane) is not none

  run_for(edit funeral, 25)
  expect gossip.first_unaware(funeral.news, lane) is none
  expect gossip.first_unaware(funeral.news, next_lane) is not none
}

test "the mourners are just those who have heard, each in the place that they were given" {
  var funeral = Funeral()
  run_for(edit funeral, 40)
  expect funeral.mourners.map(mourner => mourner.person)
    == funeral.news.hearings.map(hearing => hearing.person)
  expect funeral.news.knots.size > 100
  for mourner in funeral.mourners {
    if mourner.stage is :in_net(place, _) { expect funeral.news.knots[place] == mourner.person }
  }
}

test "no vehicle clips a bystander as it turns into or out of an avenue" {
  set_time_limit(300s)
  var funeral = Funeral(), on_corners = List<crowd.Bystander>()
  for person in people.retinue_size..people.population {
    at = crowd.whereabouts(person, 0)
    if 70 < at.length() < 100 and streets.distance_to_avenue(at) < 22 {
      on_corners.push(crowd.bystander(person))
    }
  }

  for _ in 0..150 {
    for _ in 0..10 { funeral.step() }
    vehicles = funeral.traffic.vehicles
      .map(vehicle => vehicle.pose())
      .filter(pose => 72 < pose.at.length() < 105)
    for bystander in on_corners {
      at = bystander.pose(funeral.time()).at
      expect vehicles.all(vehicle => gap_to_vehicle(at, vehicle) > 0.4)
    }
  }
}

test "whoever is touched, and whenever, nobody comes to harm" (touches: [(u8, u16); 6]) {
  set_time_limit(300s)
  var funeral = Funeral()
  for (pause, person) in touches {
    funeral.send_word(Int(person) % people.population)
    for _ in 0..pause % 16 {
      run_for(edit funeral, 1)
      expect_no_harm(funeral)
    }
  }
}

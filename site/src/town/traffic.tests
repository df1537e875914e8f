import ./waits { Waits }

fn run_for(edit traffic: Traffic, seconds: Int) {
  for _ in 0..seconds * ticks_per_second { traffic.step() }
}

fn count_in_sector(traffic: Traffic, wanted: Int) -> Int {
  traffic.vehicles.count(v => v.cells.any(cell => cell is :ring(_, sector) and sector == wanted))
}

test "vehicles stop at a crossing for someone who asks, and drive on afterward" {
  var traffic = Traffic()
  run_for(edit traffic, 10)
  while not traffic.ask_to_cross(2, 5 * ticks_per_second) {
    traffic.step()
    expect traffic.road.now < 15 * ticks_per_second
  }

  for _ in 0..7 * ticks_per_second {
    traffic.step()
    expect count_in_sector(traffic, 24) == 0
  }

  expect traffic.vehicles.any(v => v.last_cell() is :ring(_, 23) and v.speed == 0)
  run_for(edit traffic, 2)
  expect count_in_sector(traffic, 24) > 0
}

test "the cells that vehicles drive through are just those that the road gave them" {
  var traffic = Traffic()
  for _ in 0..70 {
    run_for(edit traffic, 1)
    driven = traffic.vehicles.flat_map(vehicle => vehicle.cells.map(cell => cell.number()))
    given = List.filled_by(roundabout.cell_count, k => k).filter(k => traffic.road.has_vehicle[k])
    expect driven.sorted() == given
  }
}

test "four lanes are yielded within three minutes, and the other three keep moving" {
  set_time_limit(120s)
  var traffic = Traffic()
  run_for(edit traffic, 180)
  expect traffic.lanes_yielded == 4
  expect not traffic.vehicles.any(vehicle => vehicle.cells[0] is :ring(0..=3, _))
  expect traffic.vehicles.count(v => v.cells[0] is :ring(_, _) and v.speed > 0) > 30
}

test "in a quarter of an hour, no vehicle is kept waiting for long, on the ring or off it" {
  set_time_limit(300s)
  var traffic = Traffic(), since_procession = Waits.from(56), since_yielding = Waits.from(120)
  at_start = traffic.vehicles.size
  for _ in 0..900 {
    run_for(edit traffic, 1)
    since_procession.note(traffic)
    since_yielding.note(traffic)
  }

  // The avenues are held back while the ring empties four of its lanes, which is the longest wait.
  expect since_procession.longest_seconds <= 60
  expect 0 < since_yielding.longest_seconds <= 30

  // Nobody goes round for ever, and others keep coming.
  expect traffic.vehicles.all(vehicle => vehicle.id >= at_start) and traffic.vehicles.size > 300
}

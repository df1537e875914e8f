test "a vehicle waits until people's time on a cell is over" {
  var road = Road(3)
  expect road.hold([0, 1], 2)
  road.tick()
  expect not road.enter(1) and road.enter(2)
  road.tick()
  expect road.enter(1)
}

test "people get no part of a crossing while a vehicle is on it" {
  var road = Road(3)
  expect road.enter(1) and not road.enter(1)
  expect not road.hold([0, 1], 9) and road.is_free(0)
  road.leave(1)
  expect road.hold([0, 1], 9)
}

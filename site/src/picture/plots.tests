import ../rules/people
import ../town/crowd

test "the town is built up, and nobody's street runs through a house" {
  land = Land()
  expect land.houses.size > 1500 and land.trees.size > 500
  built = Set.of(land.houses.flat_map(house => house.points(1)).map(square_at))
  for person in people.retinue_size..people.population {
    expect not built.has(square_at(crowd.whereabouts(person, 0)))
  }
}

test "those of one year stay in the order that they were first opened" {
  var album = Album()
  for person in [24_000, 5, 0, 24_000, 480, 15, 5] { album.add(person) }
  expect album.by_year().map(entry => (entry.year, entry.person))
    == [(1963, 0), (1988, 24_000), (1988, 5), (1988, 480), (2026, 15)]
  expect album.saved_count() == 2
}

fn known_to_retinue() -> News {
  var news = News()
  for person in 1..people.retinue_size { expect news.tell(people.widow, person) }
  news
}

test "once all his friends have heard, the far street isn't the island" {
  var news = known_to_retinue()
  for person in 0..people.population {
    if people.role(person) == :friend { expect news.tell(people.widow, person) }
  }

  person = farthest_unaware(news) else panic("no stranger has heard")
  expect streets.all[streets.street_of(person)].kind != :island
}

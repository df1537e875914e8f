import ./crowd

fn known_to_retinue() -> News {
  var news = News()
  for person in 1..people.retinue_size { expect news.tell(people.widow, person) }
  news
}

test "once all his friends have heard, the far street isn't the island" {
  var news = known_to_retinue()
  for person in 0..people.population {
    if people.role(person) == :friend { expect news.tell(people.widow, person) }
  }

  person = farthest_unaware(news) else panic("no stranger has heard")
  expect streets.all[streets.street_of(person)].kind != :island
}

test "whoever has heard, a far street has someone who hasn't, well beyond the plaza" (
  seed: u32,
  time: u16,
) {
  var news = known_to_retinue()
  for k, street in streets.all {
    heard = (random(Int(seed) + k) * 150).to_int_clamped()
    end = min(street.first_person + heard, street.end_person)
    for person in street.first_person..end { expect news.tell(people.widow, person) }
  }

  person = farthest_unaware(news) else panic("a market has more people than were told")
  expect not news.has_reached(person)
  expect crowd.whereabouts(person, F32(time)).length() > streets.plaza_radius + 15
}

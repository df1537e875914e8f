fn everyone() -> List<Person> {
  var all = List<Person>()
  for person in 0..people.population { all.push(person) }
  all
}

test "the widow remembers their courtship, and is now 84" {
  expect of(people.widow) == Memory { deed: :courtship, year: 1963, age: 20 }
  expect of(people.widow).age_today() == 84
}

test "every deed is remembered by someone" {
  expect Set.of(everyone().map(person => of(person).deed)).size == Deed.all.size
}

test "five were rescued, and all are friends whom the news will reach" {
  saved = everyone().filter(person => of(person).deed == :rescue)
  expect saved.size == 5 and saved.all(person => people.role(person) == :friend)
}

test "no trader buys on credit in the hungry year" {
  traders = everyone().filter(person => of(person).deed == :first_basin)
  expect traders.size > 0 and traders.all(person => of(person).year > 1983)
}

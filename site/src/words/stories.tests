test "a story has a man's name or a woman's pronoun, and the canoe of its year" {
  expect tell(Memory { deed: :engine, year: 1988, age: 30 }, "Oko", false)
    .starts_with("He lent Oko the engine from Sea Never Dry")
  expect tell(Memory { deed: :engine, year: 1989, age: 30 }, "Esi", true)
    .starts_with("He lent her the engine from Still Grateful")
}

test "the family's names line up with their stories" {
  expect names.of(0) == "Naa Dedei" and date(0) == "1963, when she was 20"
  expect names.of(10) == "Dr Ayele" and of(10).contains("her graduation")
  expect names.relation(15) == "his great-grandson" and of(15).contains("one knot")
  expect names.relation(16) is none
}

test "everyone in town has a name and a story" {
  for person in 0..people.population {
    expect of(person).ends_with(".") and not names.of(person).is_blank()
  }
}

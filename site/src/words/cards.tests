test "a card names the teller, and counts the threads back to the widow" {
  var news = News()
  expect of_person(news, 4) is none

  // Her sister-in-law hears first, so that nobody's turn is their count.
  expect news.tell(0, 1) and news.tell(0, 4)
  for teller in 4..13 { expect news.tell(teller, teller + 1) }
  expect [0, 4, 5, 13].map(person => of_person(news, person)?.thread else "") == [
    "Every thread leads back to her.",
    "Told by Naa Dedei herself.",
    "Told by Nii Ayi, 2 threads from his widow.",
    "Told by Ayorkor, 10 threads from his widow.",
  ]
}

test "each relative's card has their name, their age today and how they're related" {
  var news = News(), headings = List<Text>()
  for person in 0..people.family_size {
    _ = news.tell(0, person)
    card = of_person(news, person) else panic("they were told")
    headings.push("{card.name}, {card.who}")
  }

  expect headings == [
    "Naa Dedei, 84, his widow",
    "Auntie Okaikor, 86, his sister",
    "Ataa Okai, 81, his brother",
    "Naa Okailey, 62, his eldest daughter",
    "Nii Ayi, 55, his son",
    "Naa Okaitso, 52, his second daughter",
    "Nii Armah, 49, his youngest son",
    "Kofi Essel, 64, his son-in-law",
    "Mawusi, 52, his daughter-in-law",
    "Tawiah, 54, his nephew",
    "Dr Ayele, 34, his granddaughter",
    "Ayitey, 32, his grandson",
    "Ayorkor, 26, his granddaughter",
    "Paa Kwesi, 22, his grandson",
    "Little Dedei, 8, his great-granddaughter",
    "Little Okaija, 7, his great-grandson",
  ]
}

fn card_of(person: Person, teller: Person = people.widow) -> Card {
  var news = News()
  _ = news.tell(people.widow, teller)
  _ = news.tell(teller, person)
  of_person(news, person) else panic("they were told")
}

test "two people who are both 46 and from the Circle aren't both Alhassan Iddrisu" {
  (one, other) = (card_of(3_037), card_of(3_064))
  expect one.who == other.who and one.story != other.story
  expect (one.name, other.name) == ("Alhassan Iddrisu", "Alhassan K. Iddrisu")
}

test "Kwabena Gyamfi doesn't seem to have told himself" {
  var namesake = people.retinue_size
  while names.of(namesake) != names.of(9_528) { namesake += 1 }
  expect card_of(9_528, teller: namesake).thread
    == "Told by another Kwabena Gyamfi, 2 threads from his widow."
}

test "no two cards in town have the same heading" {
  var seen = Map<(Text, Text), Person>()
  for person in 0..people.population {
    card = card_of(person)
    expect seen.get_or_insert((card.name, card.who), person) == person
  }
}

test "from each friend who shares an occasion, the companion's card leads back" {
  var sharing = 0
  for person in 0..people.population {
    card = card_of(person)
    for lead in card.companions {
      back = card_of(lead.person)
      expect lead.name == back.name and not lead.has_heard
      expect back.companions.any(other => other.person == person)
      expect back.date[..4] == card.date[..4]
    }

    if people.role(person) == :friend and not card.companions.is_empty() { sharing += 1 }
  }

  expect sharing == 845
}

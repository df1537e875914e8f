import codec
import sha256
import ../rules/deeds { Deed, Side }
import ../rules/people
import ../town/streets
import ./occasion { Place }
import ./street_names

const oko = Character { name: "Oko", is_female: false }
const esi = Character { name: "Esi", is_female: true }

test "a story has a man's name or a woman's pronoun, and the canoe of its year" {
  expect own_story(Memory { deed: :engine, year: 1988, age: 30 }, Voice(oko))
    .starts_with("He lent Oko the engine from Sea Never Dry")
  expect own_story(Memory { deed: :engine, year: 1989, age: 30 }, Voice(esi))
    .starts_with("He lent her the engine from Still Grateful")
}

test "the fisherman gets the credit for his deed, and not the companion who is named before him" {
  expect names.of(1_380) == "Hawa Adamu" and date(1_380) == "2021, aged 25"
  expect memories.of(1_380).age_today() == 31 and memories.companions(1_380) == [24_912]
  expect of(1_380).contains(
    "found Komla Fiadzo at the table, and would have left, but Nii Okaija was blocking the door."
  )
  expect of(576).contains("behind Issah Tanko. Nii Okaija had somehow blinked")
  expect of(14_604).contains("Nii Okaija asked to borrow the knife")

  expect names.of(6_396) == "Bright Aryee" and date(6_396) == "2002, aged 42"
  expect memories.of(6_396).age_today() == 67
  expect of(6_396).starts_with("When fire took Kwadwo Quansah's stall")
  expect of(6_396).contains("Nii Okaija asked Bright how much table one person needs.")
  expect of(22_692).contains("Nii Okaija asked")
}

test "a fish or a star's name is hers, or is Selorm's" {
  for person in [108, 3_096, 6_084] {
    expect of(person).ends_with("he said that it was one of hers.")
  }

  for person in [8_952, 18_648] { expect of(person).ends_with("so he gave it hers.") }
  expect of(24_096).ends_with("one of Selorm's.") and of(11_940).ends_with("so he gave it Edem's.")
}

test "the family's names line up with their stories" {
  expect names.of(0) == "Naa Dedei" and date(0) == "1963, aged 20"
  expect names.of(10) == "Dr Ayele" and of(10).contains("her graduation")
  expect names.relation(15) == "his great-grandson" and of(15).contains("one knot")
  expect names.relation(16) is none
}

// Links have been sent, so this digest mustn't change. It leaves out the wording, which may.
test "everyone keeps their number, name, date, deed and companions" {
  var register = ""
  for person in 0..people.population {
    companions = memories.companions(person).map(other => "{other}").join(",")
    register.add("{names.of(person)}|{date(person)}|{memories.of(person).deed.name}|{companions}\n")
  }

  expect codec.hex(sha256.sha256(register))
    == "0afb3d1b1a8aef2dd87733816be28dbc62ec9f8ba1e018a78e5a8977eb5ec46f"
}

// This catches a slip in a change that isn't meant to touch the words. A change that rewords a
// story on purpose puts the new digest here.
test "every story keeps its words" {
  var all = ""
  for person in 0..people.population { all.add("{of(person)}\n") }
  expect codec.hex(sha256.sha256(all))
    == "bb67759cc0bb155cb66f8605f52da9894fce98b90059a93fe5e2e96ab80239c8"
}

test "everyone in town has a name and a story" {
  for person in 0..people.population {
    expect of(person).ends_with(".") and not names.of(person).is_blank()
  }
}

// Someone's memory, as another person would tell it.
fn retold(person: Person, mourner: Character) -> Text {
  if lots.companion(person) is none { return own_story(memories.of(person), Voice(mourner)) }
  shared_story(memories.of(person), Voice(mourner), Character { name: "Ama", is_female: true })
}

fn clauses_ending_in(story: Str, word: Str) -> Int {
  [".", ",", ":"].sum(stop => story.split_text(" {word}{stop}").size - 1)
}

test "wherever a thing is simply a man's, it's hers in a woman's telling" {
  var found = 0
  for person in 0..people.population {
    (his, hers) = (retold(person, oko), retold(person, esi))

    // Any other "his" is the fisherman's, and is in both.
    owned = clauses_ending_in(his, "Oko's") + clauses_ending_in(his, "his")
    expect clauses_ending_in(hers, "hers") + clauses_ending_in(hers, "his") == owned
    found += clauses_ending_in(hers, "hers")
  }

  expect found > 0
}

// ## What the words say
// These read everyone's story as a viewer would, and don't look at which deed it came from.

data Reading { person: Person, story: Text, year: Int, age: Int }

fn read_everyone() -> List<Reading> {
  List.filled_by(people.population, person => {
    [year, age] = numbers_in(date(person)) else panic("a date has a year and an age")
    Reading { person, story: of(person), year, age }
  })
}

fn words_in(text: Str) -> List<Text> {
  text.lower_ascii().replace(",", "").replace(".", "").split(' ').list().map(word => Text(word))
}

fn numbers_in(text: Str) -> List<Int> { words_in(text).filter_map(word => word.to_int()) }

// Where the first of these phrases is in a story, as whole words.
fn first_of(story: Str, phrases: [Text]) -> Int? {
  spaced = " {words_in(story.replace("'s", "").replace(":", "")).join(" ")} "
  phrases.filter_map(phrase => spaced.find_bytes(" {words_in(phrase).join(" ")} ")).min()
}

// What the stories call other people who could be taken for a "he".
const other_men: List<Text> = [
  "father", "brother", "twin", "uncle", "son", "husband", "nephew", "boy", "men", "landlord",
  "thief", "bully", "caterer", "driver", "gendarme", "foreman", "doctor", "cook",
]

test "wherever another man is mentioned before the fisherman, the fisherman is named" {
  var unnamed = List<Person>(), named = 0
  for Reading { person, story, .. } in read_everyone() {
    men = (memories.companions(person) + [person]).filter(other => not names.is_female(other))
    other_man = first_of(story, men.map(names.familiar) + other_men) else continue
    fisherman =
      first_of(story, ["Nii Okaija", "he", "him", "his", "a stranger", "a man", "an old man"])
    if fisherman is not some(entrance) or entrance < other_man { continue }

    // If the memory is a man's, he may have been called "he" himself by then.
    is_own_pronoun = first_of(story, [names.familiar(person)]) is some(own) and own < entrance
    is_named =
      first_of(story, ["Nii Okaija"]) is some(name) and (name == entrance or is_own_pronoun)
    if is_named { named += 1 } else { unnamed.push(person) }
  }

  expect unnamed == [] and named > 52
}

// The test above passes over a story that has none of its words for the fisherman. This one
// doesn't.
test "a friend's story says who the fisherman is, if it starts with another man" {
  for reading in read_everyone() {
    if people.role(reading.person) == :stranger { continue }
    if reading.story.starts_with(names.familiar(reading.person)) {
      expect reading.story.contains("Nii Okaija")
    }
  }
}

// The years in which a story may use these words.
const dated_words: List<(Text, Int, Int)> = [
  ("from Abidjan every month", 1966, 1970),
  ("in Abidjan", 1966, 1970),
  ("came home from Abidjan", 1971, 1971),
  ("his wife", 1963, 2026),
  ("Sea Never Dry", 1971, 1988),
  ("Still Grateful", 1989, 2012),
  ("the new canoe", 1989, 1989),
  ("out to sea", 1971, 2012),
  ("engine", 1979, 2012),
  ("cup final", 1982, 1982),
  ("hungry year", 1983, 1983),
  ("storm", 1988, 1988),
  ("old man", 2003, 2026),
  ("voice note", 2013, 2026),
]

test "a story speaks only of what he had, and where he was, in its year" {
  readings = read_everyone()
  for (words, from, to) in dated_words {
    using = readings.filter(reading => reading.story.contains(words))
    expect not using.is_empty()
    expect using.first_where(reading => not (from <= reading.year <= to)) is none
  }
}

test "each number in a story is his age that year, or how many remember being saved" {
  readings = read_everyone()
  saved = readings.count(reading => reading.story.contains("from the sea"))
  for reading in readings {
    for number in numbers_in(reading.story) {
      is_count = reading.story.contains("one of {number}")
      expect number == if is_count { saved } else { reading.year - 1938 }
    }
  }

  expect of(13).contains("in goal at 76") and date(13) == "2014, aged 9"
}

test "a story suits its person's sex and age, and whether they knew him" {
  for reading in read_everyone() {
    (story, words) = (reading.story, words_in(reading.story))
    if names.is_female(reading.person) {
      expect not words.has("boy") and not words.has("son") and not story.contains("his intentions")
    } else {
      expect not words.has("she") and not words.has("her")
    }

    expect reading.age < 18 or not (words.has("boy") or words.has("school"))
    is_of_stranger = ["stranger", "never met", "never spoke", "met just once", "that was him"].any(
      phrase => story.contains(phrase)
    )
    expect is_of_stranger == (people.role(reading.person) == :stranger)
  }
}

test "his obituary tells of the same life as the memories do" {
  years = List.filled_by(life.died - life.born + 1, age => life.born + age)
  last_at_sea = years.last_where(year => life.canoe(year) is not none) else panic("he had a canoe")
  expect numbers_in(obituary()) == [1988, 5, last_at_sea - life.born]
  expect obituary().contains("five years from Abidjan")
  expect years.count(year => life.chapter(year) == :abroad) == 5
  expect life.canoe(1989) is some(next) and obituary().contains("the next one {next}")
}

// ## Shared occasions

fn places_in(story: Str) -> List<Place> { Place.all.filter(place => story.contains(place.words)) }

test "two companions name each other, and give the same year and place" {
  var sharing = 0, on_other_streets = 0
  for person in 0..people.population {
    other = lots.companion(person) else continue
    expect lots.companion(other) == person and of(person).contains(names.of(other))
    expect names.familiar(person) != names.familiar(other) and of(person) != of(other)
    expect numbers_in(date(person))[0] == numbers_in(date(other))[0]
    expect places_in(of(person)).size == 1 and places_in(of(person)) == places_in(of(other))
    sharing += 1
    street = street_names.of(streets.street_of(person))
    if street != street_names.of(streets.street_of(other)) { on_other_streets += 1 }
  }

  expect sharing >= 748 and on_other_streets * 10 > sharing * 9
}

// What's left of a story without its names, its pronouns and its figures. A place or a canoe counts
// as a name, and so does any other word that has a capital.
fn bare_words(story: Str) -> List<Text> {
  words = story.replace(",", "").replace(".", "").replace(":", "").split(' ').list()
  words
    .map(word => Text(word))
    .filter(
      word => word == word.lower_ascii()
        and word.to_int() is none
        and word is not ("he" | "him" | "his" | "she" | "her")
    )
}

test "each story of an occasion has more in common with its companion's than with any other's" {
  var by_side = Map<(Deed, Side), List<(Person, Set<Text>)>>()
  for person in 0..people.population {
    if lots.companion(person) is none { continue }
    memory = memories.of(person)
    words = Set.of(bare_words(of(person)))
    by_side.get_or_insert((memory.deed, memory.side), []).push((person, words))
  }

  expect by_side.size == 56
  for (deed, side), listed in by_side {
    others = by_side.get((deed, if side == :first { Side.second } else { :first })) else []
    for (person, words) in listed {
      likest =
        others.max_by(((_, theirs)) => theirs.count(word => words.has(word)) * 2 - theirs.size)
      expect likest?.0 == lots.companion(person)
    }
  }
}

test "the five he saved are who they were, and each tells of the lamp on the beach" {
  saved = read_everyone().filter(reading => reading.story.contains("from the sea"))
  introductions = saved.map(reading => {
    street = street_names.of(streets.street_of(reading.person))
    "{names.of(reading.person)}, {street}, {date(reading.person)}"
  })

  expect introductions == [
    "Prosper Kotei, Harbour Street, 1988, aged 29",
    "Lamptey Ablorh, Station Road, 1988, aged 40",
    "Godfred Aryee, Lighthouse Road, 1988, aged 26",
    "Odarkor Ashong, Liberty Avenue, 1988, aged 24",
    "Senyo Kpodo, Carpenters' Lane, 1988, aged 31",
  ]
  expect saved.all(reading => reading.story.contains("Naa Okaitso's lamp on the beach"))
  expect memories.companions(5) == saved.map(reading => reading.person)
  expect of(5).starts_with("She held a lamp on the beach") and date(5) == "1988, aged 13"
}

// ## Memories of their own

fn read_those_who_knew_him() -> List<Reading> {
  read_everyone().filter(reading => people.role(reading.person) != :stranger)
}

test "no two who knew him have the same story, whatever the names, and none is over 45 words" {
  var seen = Map<List<Text>, Person>()
  for reading in read_those_who_knew_him() {
    expect seen.get_or_insert(bare_words(reading.story), reading.person) == reading.person
    expect reading.story.split(' ').list().size <= 45
  }

  expect seen.size == 2_279
}

test "his friends tell of at least 90 deeds, and at most 30 tell of any one" {
  var counts = Map<Deed, Int>()
  for person in 0..people.population {
    if people.role(person) == :friend { counts.get_or_insert(memories.of(person).deed, 0) += 1 }
  }

  expect counts.size >= 90 and counts.all((_, count) => count <= 30)
}

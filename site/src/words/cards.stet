// What the page says about whoever was touched.
import ../rules/life
import ../rules/memories
import ../rules/news { News }
import ../rules/people { Person, Subject }
import ../town/streets
import ./names
import ./stories
import ./street_names

// Someone whom a card has a button for.
pub data Lead { key person: Person, name: Text, has_heard: Bool }

// A teller who was also at the occasion isn't repeated among the `companions`.
pub data Card {
  subject: Subject,
  name: Text,
  who: Text,
  story: Text,
  date: Text,
  thread: Text,
  teller: Lead? = none,
  companions: List<Lead> = [],
}

pub fn of_fisherman() -> Card {
  Card {
    subject: :fisherman,
    name: life.name,
    who: "fisherman, of Jamestown",
    story: stories.obituary(),
    date: "{life.born} to {life.died}",
    thread: "Yaa wɔ ojogbaŋŋ. Go and sleep well.",
  }
}

// Someone who hasn't heard the news has nothing to say yet.
pub fn of_person(news: News, person: Person) -> Card? {
  claim (result is not none) == news.has_reached(person)

  // The memory is the same whoever told them, and whatever has happened since.
  claim if result is some(card) {
    card.name == names.of(person)
      and card.story == stories.of(person)
      and card.date == stories.date(person)
  }

  // It leads to their teller, and to everyone else who was at their occasion.
  claim if result is some(card) {
    card.subject == :person(person)
      and card.teller?.person == news.teller_of(person)
      and card.companions.map(lead => lead.person)
        == memories.companions(person).filter(other => other != news.teller_of(person))
  }

  turn = try news.turns.get(person)
  teller = news.teller_of(person)
  companions = memories.companions(person).filter(other => other != teller)
  Card {
    subject: :person(person),
    name: names.of(person),
    who: "{memories.of(person).age_today()}, {introduction(person)}",
    story: stories.of(person),
    date: stories.date(person),
    thread: how_they_heard(news, turn),
    teller: teller.map(other => lead_to(news, other)),
    companions: companions.map(other => lead_to(news, other)),
  }
}

fn lead_to(news: News, person: Person) -> Lead {
  Lead { person, name: names.of(person), has_heard: news.has_reached(person) }
}

fn introduction(person: Person) -> Text {
  if people.role(person) == :band { return "of the Sea Breeze Brass Band" }
  names.relation(person) else "from {street_names.of(streets.street_of(person))}"
}

// Each person is one thread further from her than their teller is.
spec fn threads_from_widow(news: News, turn: Size) -> Int {
  decreases turn

  if turn == 0 or turn >= news.hearings.size { return 0 }
  1 + threads_from_widow(news, news.hearings[turn].teller_turn)
}

fn how_they_heard(news: News, turn: Size) -> Text {
  require turn < news.hearings.size
  spec threads = threads_from_widow(news, turn)
  spec told_by = names.of(news.hearings[news.hearings[turn].teller_turn].person)
  spec is_namesake = told_by == names.of(news.hearings[turn].person)
  claim if threads > 1 and not is_namesake {
    result == "Told by {told_by}, {threads} threads from his widow."
  }

  // Nobody seems to have told themselves.
  claim if threads > 1 and is_namesake {
    result == "Told by another {told_by}, {threads} threads from his widow."
  }

  proof lineage_has_a_turn_for_each_thread(news, news.lineage(turn))
  tellings = news.lineage(turn).size - 1
  teller = names.of(news.hearings[news.hearings[turn].teller_turn].person)
  match tellings {
    0 => "Every thread leads back to her."
    1 => "Told by {teller} herself."
    _ if teller == names.of(news.hearings[turn].person) =>
      "Told by another {teller}, {tellings} threads from his widow."
    else => "Told by {teller}, {tellings} threads from his widow."
  }
}

proof fn lineage_has_a_turn_for_each_thread(news: News, chain: [Size]) {
  require chain.size > 0 and chain[chain.size - 1] == 0
  require every k in 1..chain.size {
    0 < chain[k - 1] < news.hearings.size and chain[k] == news.hearings[chain[k - 1]].teller_turn
  }

  claim threads_from_widow(news, chain[0]) == chain.size - 1

  if chain.size > 1 { lineage_has_a_turn_for_each_thread(news, chain[1..]) }
}

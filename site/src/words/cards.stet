// What the page says about whoever was touched.
import ../rules/life
import ../rules/memories
import ../rules/news { News }
import ../rules/people { Person }
import ../town/streets
import ./names
import ./stories
import ./street_names

pub data Card { name: Text, who: Text, story: Text, date: Text, thread: Text }

pub fn of_fisherman() -> Card {
  Card {
    name: life.name,
    who: "fisherman, of Jamestown",
    story: stories.obituary(),
    date: "{life.born} to {life.died}",
    thread: "Yaa wɔ ojogbaŋŋ. Go and sleep well.",
  }
}

// Someone who hasn't heard the news has nothing to say yet.
pub fn of_person(news: News, person: Person) -> Card? {
  turn = try news.turns.get(person)
  Card {
    name: names.of(person),
    who: "{memories.of(person).age_today()}, {introduction(person)}",
    story: stories.of(person),
    date: stories.date(person),
    thread: how_they_heard(news, turn),
  }
}

fn introduction(person: Person) -> Text {
  if people.role(person) == :band { return "of the Sea Breeze Brass Band" }
  names.relation(person) else "from {street_names.of(streets.street_of(person))}"
}

fn how_they_heard(news: News, turn: Size) -> Text {
  tellings = news.lineage(turn).size - 1
  teller = names.of(news.hearings[news.hearings[turn].teller_turn].person)
  match tellings {
    0 => "Every thread leads back to her."
    1 => "Told by {teller} herself."
    else => "Told by {teller}, {tellings} threads from his widow."
  }
}

// Who has heard the news, who told them, and who has joined the net. Other modules can only change
// this record by `tell` and `join`, so its rules hold whatever they do.
import ./people { Person, population, widow }

// A *turn* is a position in the order of hearing, and a *place* is one in the order of joining.
pub data Hearing { person: Person, teller_turn: Size }

pub type News {
  pub readonly hearings: List<Hearing>,
  pub readonly turns: Map<Person, Size>,
  pub readonly knots: List<Person>,
  pub readonly places: Map<Person, Size>,
}
  // The news starts with the widow, and everyone else has it from someone who heard before them.
  claim @hearings.size > 0 and @hearings[0] == Hearing { person: widow, teller_turn: 0 }
  claim every turn in 1..@hearings.size { @hearings[turn].teller_turn < turn }
  // Each person hears once, so they have one teller.
  claim every turn in 0..@hearings.size { @turns.get(@hearings[turn].person) == turn }
  claim every person, turn in @turns { turn < @hearings.size and @hearings[turn].person == person }
  // Nobody joins before the news reaches them, and nobody is two knots.
  claim every place in 0..@knots.size { @turns.has(@knots[place]) }
  claim every place in 0..@knots.size { @places.get(@knots[place]) == place }
  claim every person, place in @places { place < @knots.size and @knots[place] == person }
  claim every method { only_adds(old self, self) }

// Whoever had heard keeps their teller, and whoever had joined keeps their place.
pub spec fn only_adds(before: News, after: News) -> Bool {
  before.hearings.is_prefix_of(after.hearings) and before.knots.is_prefix_of(after.knots)
}

pub fn News.new() -> News {
  claim result.hearings.size == 1 and result.knots.is_empty()

  var turns = Map<Person, Size>()
  turns[widow] = 0
  News { hearings: [Hearing { person: widow, teller_turn: 0 }], turns, knots: [], places: Map() }
}

pub fn News.has_reached(self, person: Person) -> Bool { @turns.has(person) }

// The widow has no teller, and nor does someone who hasn't heard.
pub fn News.teller_of(self, person: Person) -> Person? {
  claim (result is none) == (person == widow or not @has_reached(person))
  claim if result is some(teller) { @has_reached(teller) and teller != person }

  turn = try @turns.get(person)
  if turn == 0 { none } else { @hearings[@hearings[turn].teller_turn].person }
}

// Passes the news on, unless the teller hasn't heard it or the listener already has.
pub fn News.tell(edit self, teller: Person, listener: Person) -> Bool {
  claim result == old (@turns.has(teller) and not @turns.has(listener))
  claim if not result { identical(self, old self) }
  claim if result and old @turns.get(teller) is some(teller_turn) {
    @hearings == old @hearings + [Hearing { person: listener, teller_turn }]
  }

  claim @knots == old @knots

  teller_turn = @turns.get(teller) else return false
  if @turns.has(listener) { return false }
  @turns[listener] = @hearings.size
  @hearings.push(Hearing { person: listener, teller_turn })
  true
}

// Gives someone the next place in the net, if they've heard the news and have no place yet.
pub fn News.join(edit self, person: Person) -> Size? {
  claim (result is not none) == old (@turns.has(person) and not @places.has(person))
  claim if result is some(place) {
    place == old @knots.size and @knots == old @knots + [person]
  } else {
    identical(self, old self)
  }

  claim @hearings == old @hearings

  if not @turns.has(person) or @places.has(person) { return none }
  place = @knots.size
  @places[person] = place
  @knots.push(person)
  place
}

// The turns that the news went through to reach this one, from it back to the widow's.
pub fn News.lineage(self, turn: Size) -> List<Size> {
  require turn < @hearings.size
  claim result.size > 0 and result[0] == turn and result[result.size - 1] == 0
  claim every k in 1..result.size {
    0 < result[k - 1] < @hearings.size and result[k] == @hearings[result[k - 1]].teller_turn
  }

  var chain: List<Size> = [turn], latest = turn
  while latest > 0 {
    invariant chain.size > 0 and chain[0] == turn and chain[chain.size - 1] == latest

    // Each teller heard earlier, so the chain stays within the record.
    invariant latest < @hearings.size

    // So far, each link goes from someone to their teller.
    invariant every k in 1..chain.size {
      0 < chain[k - 1] < @hearings.size and chain[k] == @hearings[chain[k - 1]].teller_turn
    }

    latest = @hearings[latest].teller_turn
    chain.push(latest)
  }

  chain
}

// Each person's one memory of him. Nothing is stored: a memory follows from the person's number, so
// it can't change, whenever or however they hear.
import ./deeds { Deed, Side, Slot }
import ./life
import ./lots { rescued }
import ./people { Person, choose }

pub const oldest_mourner = 95

// His second daughter, who held the lamp in the storm.
pub const lamp_holder: Person = 5

// `age` is how old the person was at the time. Those who tell of the same deed each have a
// different `version` of it, with its own particulars.
pub data Memory { deed: Deed, version: Size = 0, side: Side = :first, year: Int, age: Int }

pub fn Memory.age_today(self) -> Int { @age + life.funeral_year - @year }

pub fn of(person: Person) -> Memory {
  // Every memory fits the one life, so no two disagree about where he was or what he owned.
  claim life.allows(result.deed.need, result.year)
  claim result.deed.ages(result.side).0 <= result.age <= result.deed.ages(result.side).1

  // Nobody remembers him from outside his lifetime or from their own cradle, or is impossibly old.
  claim life.born <= result.year <= life.died
  claim result.age >= 4 and result.age + life.funeral_year - result.year <= oldest_mourner

  // No more people remember being rescued than he rescued, and no fewer.
  claim (result.deed == :rescue) == rescued.has(person)
  claim belongs_to(person, result.deed, result.version, result.side)

  (deed, version, side) = part_of(person)
  (youngest, oldest) = deed.ages(side)

  // The first side settles the year for both.
  dater = if side == :second and lots.companion(person) is some(first) { first } else { person }
  Memory {
    deed,
    version,
    side,
    year: deed.from + choose(dater, :year, deed.to - deed.from + 1),
    age: youngest + choose(person, :age, oldest - youngest + 1),
  }
}

// He had one widow, one eldest son, and so on.
pub proof fn family_memories_are_their_own(relative: Person, other: Person) {
  claim if relative < people.family_size and other != relative {
    of(relative).deed != of(other).deed
  }
}

// Among those who knew him, each part is told once. A deed has at most 15 versions of two sides, or
// 25 of one, so no more than 30 tell of it.
pub proof fn each_has_a_part_of_their_own(one: Person, other: Person) {
  spec mine = of(one)
  spec theirs = of(other)
  claim if one != other and people.role(one) != :stranger {
    mine.deed != theirs.deed or mine.version != theirs.version or mine.side != theirs.side
  }

  claim mine.version < 25
  claim if mine.deed == theirs.deed and theirs.side == :second { mine.version < 15 }

  lots.no_lot_is_drawn_twice(one, other)
}

// Everyone else who was at a person's occasion.
pub fn companions(person: Person) -> List<Person> {
  if lots.companion(person) is some(other) { return [other] }
  if person != lamp_holder and not rescued.has(person) { return [] }
  ([lamp_holder] + rescued[..]).filter(other => other != person)
}

// How many deeds a friend has alone, and how many are shared. `belongs_to` has its own figures, and
// doesn't count the decks, so its proof fails if either gains or loses a deed.
const friend_deed_count = 64
const pair_deed_count = 28

// This works back from a part to whoever has it, which shows that nobody else does.
pub spec fn belongs_to(person: Person, deed: Deed, version: Int, side: Side) -> Bool {
  match deed.slot {
    :relative(number) => person == number < people.family_size and version == 0 and side == :first
    :band => person == people.family_size + version < 32 and side == :first
    :saved => rescued.get(version) == person and side == :first
    :stranger(_) => people.role(person) == :stranger and version == 0 and side == :first
    :friend(number) =>
      lots.of(person) == lots.paired + version * friend_deed_count + number and side == :first
    :pair(number) => {
      pair = version * pair_deed_count + number
      version < 15 and lots.of(person) == if side == :first { pair } else { lots.paired - 1 - pair }
    }
  }
}

const relatives_deck = deck_of(number => :relative(number))
const friends_deck = deck_of(number => :friend(number))
const pairs_deck = deck_of(number => :pair(number))
const strangers_deck = deck_of(number => :stranger(number))

// The deeds that have one kind of slot, in the order of their numbers.
fn deck_of(slot: fn(Int) -> Slot) -> List<Deed> {
  var deck = List<Deed>()
  while Deed.all.first_where(deed => deed.slot == slot(deck.size)) is some(next) { deck.push(next) }
  deck
}

fn part_of(person: Person) -> (Deed, Size, Side) {
  claim belongs_to(person, result.0, result.1, result.2)

  match lots.of(person) {
    some(lot) if lot >= lots.paired => deal(friends_deck, lot - lots.paired, :first)
    some(lot) if lot < lots.paired / 2 => deal(pairs_deck, lot, :first)
    some(lot) => deal(pairs_deck, lots.paired - 1 - lot, :second)
    none => match people.role(person) {
      :family => (relatives_deck[person], 0, :first)
      :band => (:paid_in_fish, person - people.family_size, :first)
      :friend => (:rescue, rescued.count(saved => saved < person), :first)
      :stranger => (strangers_deck[choose(person, :deed, strangers_deck.size)], 0, :first)
    }
  }
}

// Goes round and round a deck, with a new version of each deed on each round.
fn deal(deck: [Deed], number: Size, side: Side) -> (Deed, Size, Side) {
  (deck[number % deck.size], number / deck.size, side)
}

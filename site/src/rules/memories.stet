// Each person's one memory of him. Nothing is stored: a memory follows from the person's number, so
// it can't change, whenever or however they hear.
import ./deeds { Deed }
import ./life
import ./lots { rescued }
import ./people { Person, choose }

pub const oldest_mourner = 95

// `age` is how old the person was at the time. Those who tell of the same deed each have a
// different `version` of it, with its own particulars.
pub data Memory { deed: Deed, version: Size = 0, year: Int, age: Int }

pub fn Memory.age_today(self) -> Int { @age + life.funeral_year - @year }

pub fn of(person: Person) -> Memory {
  // Every memory fits the one life, so no two disagree about where he was or what he owned.
  claim life.allows(result.deed.need, result.year)
  claim result.deed.youngest <= result.age <= result.deed.oldest

  // Nobody remembers him from outside his lifetime or from their own cradle, or is impossibly old.
  claim life.born <= result.year <= life.died
  claim result.age >= 4 and result.age + life.funeral_year - result.year <= oldest_mourner

  // No more people remember being rescued than he rescued, and no fewer.
  claim (result.deed == :rescue) == rescued.has(person)

  (deed, version) = deed_of(person)
  Memory {
    deed,
    version,
    year: deed.from + choose(person, :year, deed.to - deed.from + 1),
    age: deed.youngest + choose(person, :age, deed.oldest - deed.youngest + 1),
  }
}

// He had one widow, one eldest son, and so on.
pub proof fn family_memories_are_their_own(relative: Person, other: Person) {
  claim if relative < people.family_size and other != relative {
    of(relative).deed != of(other).deed
  }
}

fn deed_of(person: Person) -> (Deed, Size) {
  if lots.of(person) is some(lot) { return deal(lot, :crabs, :portrait) }
  match people.role(person) {
    :family => (Deed.all[person], 0)
    :band => (:paid_in_fish, 0)
    :friend => (:rescue, 0)
    :stranger => (choose_between(person, :wave, :best_fish), 0)
  }
}

// Deals out a run of deeds as cards are dealt, with a new version on each round.
fn deal(number: Size, first: Deed, last: Deed) -> (Deed, Size) {
  count = Int(last) - Int(first) + 1
  (Deed.all[Int(first) + number % count], number / count)
}

fn choose_between(person: Person, first: Deed, last: Deed) -> Deed {
  Deed.all[Int(first) + choose(person, :deed, Int(last) - Int(first) + 1)]
}

// The memories agree with his life and with each other. These claims are written from what the
// stories say, in plain years. They read neither a deed's row nor `life.allows`, so that a slip
// there can't make them true.
import ./deeds { Deed, Side }
import ./lots
import ./memories { Memory }
import ./people { Person }

spec fn year_suits_story(deed: Deed, year: Int) -> Bool {
  is_abroad = 1966 <= year <= 1970
  is_grown_at_home = 1956 <= year <= 2026 and not is_abroad
  has_canoe = 1971 <= year <= 2012
  is_old = 2013 <= year <= 2026
  match deed {
    :stolen_paddle | :crabs | :bully => 1944 <= year <= 1955
    :dancing | :first_wages | :cinema | :suit => 1956 <= year <= 1965
    :letters | :homesick | :interpreter | :fare_home | :lodging => is_abroad
    :homecoming => year == 1971
    :radio => year == 1982
    :hungry_year => year == 1983
    :rescue | :lamp_on_beach => year == 1988
    :painted_name => year == 1989
    :engine | :tow => has_canoe and year >= 1979
    :seasick_son | :suitor | :handed_canoe | :paid_in_fish | :stars | :wedding_fish => has_canoe
    :first_basin | :hauling_song | :turtle | :wave | :best_fish => has_canoe
    :first_trip | :kept_share | :dolphins | :small_fry | :signboard | :tuesdays => has_canoe
    :smoke_oven | :outdooring | :steering | :pushed_taxi | :crossing | :tangle => has_canoe
    :graduation | :voice_notes | :goalkeeper | :shell | :last_knot | :football => is_old
    :net_mending | :draughts | :toy_canoe | :whale | :rain | :reading | :kite | :phone => is_old
    :lantern | :seedling | :minding | :walks | :tooth | :lullaby | :advice | :portrait => is_old
    :bench | :recipe | :serenade => is_old
    // Every other story is of a grown man, somewhere in Accra.
    else => is_grown_at_home
  }
}

spec fn age_suits_story(deed: Deed, age: Int) -> Bool {
  match deed {
    // He carried them.
    :homecoming | :lost_child | :clinic | :tooth => age <= 10
    :swimming | :dolphins | :small_fry | :crabs | :bully | :first_wages | :cinema => age <= 16
    :coconut | :bicycle | :water | :whale | :reading | :kite => age <= 16
    :seasick_son | :taken_in | :school_fees | :toy_canoe | :lantern => age < 18
    // They had a trade, or a household.
    :portrait | :first_basin | :shirt | :fare | :pepper => age >= 15
    :first_trip | :signboard | :steering | :dancing | :homesick | :interpreter | :fare_home =>
      age >= 15
    :courtship | :suitor | :first_soup | :wedding_fish | :engine | :roof | :pushed_taxi => age >= 18
    :boxing | :haircut | :results | :choir => age >= 15
    :flood | :rent | :homowo | :visits | :greeting | :sitting_up => age >= 18
    :minding | :walks | :lullaby | :advice | :draughts => age >= 18
    :tow | :kept_share | :tuesdays | :smoke_oven | :outdooring => age >= 18
    else => true
  }
}

// Where two share an occasion, one may be called a child, or old.
spec fn age_suits_side(deed: Deed, side: Side, age: Int) -> Bool {
  match (deed, side) {
    (:oranges | :ice | :spectacles | :cloth | :tutor | :crossing, :second) => age <= 14
    (:window | :purse | :ladder, :first) | (:race, _) => age <= 14
    (:serenade, :first) | (:drummer, :second) => 9 <= age <= 20
    (:letter, :first) => 9 <= age <= 15
    (:bench | :serenade, :second) | (:recipe, :first) => age >= 55
    (:puppy | :letter, :second) => age >= 25
    (:puppy, :first) | (:bread | :apprentice, :second) => age >= 14
    (:oranges | :bread | :ice | :spectacles | :cloth | :bench | :tutor | :apprentice, _) =>
      age >= 17
    (:recipe | :suit | :lodging | :crossing, _) => age >= 17
    (:quarrel | :window | :goat | :purse | :debt | :breakdown | :fire | :ladder, _) => age >= 17
    (:tangle | :drummer | :parcel | :shelter, _) => age >= 17
    else => true
  }
}

pub proof fn each_memory_could_have_happened(person: Person) {
  spec memory = memories.of(person)
  claim year_suits_story(memory.deed, memory.year)
  claim age_suits_story(memory.deed, memory.age)
  claim age_suits_side(memory.deed, memory.side, memory.age)
}

// Nobody who knew him says that they never met, and no stranger remembers him as a friend.
pub proof fn only_strangers_never_knew_him(person: Person) {
  claim (people.role(person) == :stranger)
    == (memories.of(person).deed is :wave | :directions | :seat | :umbrella | :tomatoes | :laugh
      | :football | :best_fish)
}

pub proof fn he_sold_nothing_in_the_hungry_year(fed: Person, buyer: Person) {
  spec gift = memories.of(fed)
  spec sale = memories.of(buyer)
  claim if gift.deed == :hungry_year and sale.deed is :first_basin | :paid_in_fish | :best_fish {
    sale.year != gift.year
  }
}

// Whoever is put at an occasion remembers it too, in the same year.
pub proof fn companions_remember_one_occasion(one: Person, other: Person) {
  spec mine = memories.of(one)
  spec theirs = memories.of(other)
  spec were_together = memories.companions(one).has(other)
  claim if were_together { other != one and memories.companions(other).has(one) }
  claim if were_together { mine.year == theirs.year }

  // A deed and its version settle the place and what happened.
  claim if were_together and not is_storm(mine.deed) {
    mine.deed == theirs.deed and mine.version == theirs.version and mine.side != theirs.side
  }

  claim if is_storm(mine.deed) { were_together == (is_storm(theirs.deed) and other != one) }

  if lots.companion(other) is some(back) { lots.no_lot_is_drawn_twice(one, back) }
}

spec fn is_storm(deed: Deed) -> Bool { deed is :rescue | :lamp_on_beach }

// A companion's companions were all at the same occasion.
pub proof fn nobody_has_two_occasions(one: Person, other: Person, third: Person) {
  claim if memories.companions(one).has(other) and memories.companions(other).has(third) {
    third == one or memories.companions(one).has(third)
  }

  lots.no_lot_is_drawn_twice(one, third)
}

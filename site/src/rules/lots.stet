// Each of his friends draws a different lot, and the lots share out the memories. Neighbors' lots
// are far apart.
import ./life
import ./people { Person, friend_spacing }

// The crew whom he saved in the storm draw none. They now live far apart.
pub const rescued: [Person; life.rescued_count] = [480, 3_600, 9_000, 15_600, 24_000]

pub const count = 2_242
pub type Lot = Int where 0 <= it < count

const first_friend = 36
const stride = 1_339
const inverse_stride = 1_157

// This many lots, from 0, go in pairs: the first with the last, and so on inward.
pub const paired = 840

pub fn of(person: Person) -> Lot? {
  claim (result is not none) == (people.role(person) == :friend and not rescued.has(person))

  if people.role(person) != :friend or rescued.has(person) { return none }
  rank(person) * stride % count
}

// How many friends draw before this one.
fn rank(friend: Person) -> Int {
  (friend - first_friend) / friend_spacing - rescued.count(saved => saved < friend)
}

fn holder(lot: Lot) -> Person {
  claim of(result) == lot

  wanted = lot * inverse_stride % count
  person = first_friend + (wanted + rescued.count(saved => rank(saved) <= wanted)) * friend_spacing
  prove rank(person) == wanted and wanted * stride % count == lot
  person
}

pub proof fn no_lot_is_drawn_twice(one: Person, other: Person) {
  claim if of(one) is not none and of(one) == of(other) { one == other }

  if of(one) is some(lot) and of(other) == lot {
    prove rank(one) == lot * inverse_stride % count
    prove rank(other) == lot * inverse_stride % count
  }
}

// The friend who holds the other lot of a pair.
pub fn companion(person: Person) -> Person? {
  claim (result is not none) == (of(person) is some(lot) and lot < paired)
  claim if result is some(other) and of(person) is some(lot) { of(other) == paired - 1 - lot }

  lot = try of(person)
  if lot < paired { holder(paired - 1 - lot) } else { none }
}

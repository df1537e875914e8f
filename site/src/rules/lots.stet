// Each of his friends draws a different lot, and the lots share out the memories. Neighbors' lots
// are far apart.
import ./life
import ./people { Person, friend_spacing }

// The crew whom he saved in the storm draw none. They now live far apart.
pub const rescued: [Person; life.rescued_count] = [480, 3_600, 9_000, 15_600, 24_000]

pub const count = 2_242
pub type Lot = Int where 0 <= it < count

const first_friend = 36
const stride = 1_339
const inverse_stride = 1_157

// This many lots, from 0, go in pairs: the first with the last, and so on inward.
pub const paired = 840

pub fn of(person: Person) -> Lot? {
  claim (result is not none) == (people.role(person) == :friend and not rescued.has(person))

  if people.role(person) != :friend or rescued.has(person) { return none }
  var rank = (person - first_friend) / friend_spacing
  for saved in rescued {
    if saved < person { rank -= 1 }
  }

  rank * stride % count
}

fn holder(lot: Lot) -> Person {
  claim of(result) == lot

  var person = first_friend + lot * inverse_stride % count * friend_spacing
  for saved in rescued {
    if saved <= person { person += friend_spacing }
  }

  person
}

// The friend who holds the other lot of a pair.
pub fn companion(person: Person) -> Person? {
  lot = try of(person)
  if lot < paired { holder(paired - 1 - lot) } else { none }
}

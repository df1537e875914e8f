// Each of his friends draws a different lot, and the lots share out the memories. Neighbors' lots
// are far apart.
import ./life
import ./people { Person, friend_spacing }

// The crew whom he saved in the storm draw none. They now live far apart.
pub const rescued: [Person; life.rescued_count] = [480, 3_600, 9_000, 15_600, 24_000]

// His friends are every 12th person from this one, who is the first after the family and the band.
const first_friend = 36

// That makes 2,247 friends, and there's a lot for each but the five.
pub const count = 2_242
pub type Lot = Int where 0 <= it < count

// Each friend's lot is this many after their neighbor's, counting round. It's about three fifths of
// `count`, which spreads a street's memories, and has no factor in common with it, so that every
// lot is drawn. Links that have been sent rely on this very number.
const stride = 1_339

// Multiplying by this undoes multiplying by `stride`, so it leads from a lot back to its holder.
const inverse_stride = 1_157

// This many lots, from 0, go in pairs: the first with the last, and so on inward. That's two sides
// of 15 versions of the 28 shared deeds.
pub const paired = 840

expect count == (people.population - first_friend).ceil_div(friend_spacing) - life.rescued_count
expect stride * inverse_stride % count == 1

pub fn of(person: Person) -> Lot? {
  claim (result is not none) == (people.role(person) == :friend and not rescued.has(person))

  if people.role(person) != :friend or rescued.has(person) { return none }
  rank(person) * stride % count
}

// How many friends draw before this one.
fn rank(friend: Person) -> Int {
  (friend - first_friend) / friend_spacing - rescued.count(saved => saved < friend)
}

fn holder(lot: Lot) -> Person {
  claim of(result) == lot

  wanted = lot * inverse_stride % count
  person = first_friend + (wanted + rescued.count(saved => rank(saved) <= wanted)) * friend_spacing
  prove rank(person) == wanted and wanted * stride % count == lot
  person
}

pub proof fn no_lot_is_drawn_twice(one: Person, other: Person) {
  claim if of(one) is not none and of(one) == of(other) { one == other }

  if of(one) is some(lot) and of(other) == lot {
    prove rank(one) == lot * inverse_stride % count
    prove rank(other) == lot * inverse_stride % count
  }
}

// The friend who holds the other lot of a pair.
pub fn companion(person: Person) -> Person? {
  claim (result is not none) == (of(person) is some(lot) and lot < paired)
  claim if result is some(other) and of(person) is some(lot) { of(other) == paired - 1 - lot }

  lot = try of(person)
  if lot < paired { holder(paired - 1 - lot) } else { none }
}

// Who is in town this afternoon. A person is just a number, and all else about them follows from
// it.

pub const population = 27_000
pub const family_size = 16
pub const band_size = 16

// The family and the band come first, and arrive with the coffin.
pub const retinue_size = family_size + band_size

// One in this many of the others knew him.
pub const friend_spacing = 12

pub type Person = Int where 0 <= it < population
pub type Role = family | band | friend | stranger

// Whoever a card, a link or a touch is about.
pub type Subject = fisherman | person(Person)

pub const widow: Person = 0

pub fn role(person: Person) -> Role {
  if person < family_size { return :family }
  if person < retinue_size { return :band }
  if person % friend_spacing == 0 { :friend } else { :stranger }
}

// The things about a person that are left to chance.
pub type Trait = sex | deed | year | age | language | given_name | surname

// One of `count` choices. It looks random, but is always the same for the same person and trait.
pub fn choose(person: Person, about: Trait, count: Int) -> Int {
  require count > 0
  claim 0 <= result < count

  var bits = u32(person) *% 0x9e3779b1 +% u32(Int(about)) *% 0x632be5ab
  bits = (bits ^ (bits >> 16)) *% 0x7feb352d
  bits = (bits ^ (bits >> 15)) *% 0x846ca68b
  Int(bits ^ (bits >> 16)) % count
}

expect [0, 15, 16, 31, 32, 36].map(person => role(person))
  == [:family, :family, :band, :band, :stranger, :friend]

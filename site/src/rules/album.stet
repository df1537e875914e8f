// The memories that the viewer has read, and which to offer next.
import ./lots
import ./memories
import ./people { Person }

// `opened` is in the order that their cards were first opened.
pub type Album { pub readonly opened: List<Person> = [] }
  // Nobody is listed twice, and nobody is ever dropped.
  claim every later in 0..@opened.size {
    every earlier in 0..later { @opened[earlier] != @opened[later] }
  }
  claim every method { (old @opened).is_prefix_of(@opened) }

pub fn Album.new() -> Album {
  claim result.opened.is_empty()

  Album {}
}

pub fn Album.add(edit self, person: Person) {
  claim if old @opened.has(person) {
    @opened == old @opened
  } else {
    @opened == old @opened + [person]
  }

  if not @opened.has(person) { @opened.push(person) }
}

pub fn Album.saved_count(self) -> Int {
  claim result == @opened.count(person => memories.of(person).deed == :rescue)

  @opened.count(person => lots.rescued.has(person))
}

// `turn` is the entry's position in the order of opening.
pub data Entry { key person: Person, year: Int, turn: Size }

pub fn Album.by_year(self) -> List<Entry> {
  claim is_permutation(result, @entries())
  claim every k in 1..result.size {
    (result[k - 1].year, result[k - 1].turn) <= (result[k].year, result[k].turn)
  }

  @entries().sorted_by(entry => (entry.year, entry.turn))
}

fn Album.entries(self) -> List<Entry> {
  claim result.size == @opened.size
  claim every turn in 0..result.size {
    result[turn] == Entry { person: @opened[turn], year: memories.of(@opened[turn]).year, turn }
  }

  List.filled_by(@opened.size, turn => {
    Entry { person: @opened[turn], year: memories.of(@opened[turn]).year, turn }
  })
}

// The knots that "A memory" chooses among.
pub fn Album.worth_reading(self, knots: [Person]) -> List<Person> {
  claim result.is_empty() == knots.is_empty()
  claim every person in result { knots.has(person) }
  claim if any knot in knots { not @opened.has(knot) } {
    every person in result { not @opened.has(person) }
  } else {
    result == knots
  }

  claim if any knot in knots { @has_new_deed(knot) } {
    every person in result { @has_new_deed(person) }
  }

  (seen, deeds) = (Set.of(@opened), Set.of(@opened.map(person => memories.of(person).deed)))
  unread = knots.filter(knot => not seen.has(knot))
  new_deeds = unread.filter(knot => not deeds.has(memories.of(knot).deed))
  prove every knot in knots { @has_new_deed(knot) == not deeds.has(memories.of(knot).deed) }
  prove every knot in knots {
    if @has_new_deed(knot) { unread.has(knot) and new_deeds.has(knot) }
  }

  if not new_deeds.is_empty() { new_deeds } else if not unread.is_empty() { unread } else { knots }
}

spec fn Album.has_new_deed(self, knot: Person) -> Bool {
  every person in @opened { memories.of(person).deed != memories.of(knot).deed }
}

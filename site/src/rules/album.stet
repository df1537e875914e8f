// The memories that the viewer has read.
import ./lots
import ./memories
import ./people { Person }

// `opened` is in the order that their cards were first opened.
pub type Album { pub readonly opened: List<Person> = [] }
  // Nobody is listed twice, and nobody is ever dropped.
  claim every later in 0..@opened.size {
    every earlier in 0..later { @opened[earlier] != @opened[later] }
  }
  claim every method { (old @opened).is_prefix_of(@opened) }

pub fn Album.new() -> Album {
  claim result.opened.is_empty()

  Album {}
}

pub fn Album.add(edit self, person: Person) {
  claim if old @opened.has(person) {
    @opened == old @opened
  } else {
    @opened == old @opened + [person]
  }

  if not @opened.has(person) { @opened.push(person) }
}

pub fn Album.saved_count(self) -> Int {
  claim result == @opened.count(person => memories.of(person).deed == :rescue)

  @opened.count(person => lots.rescued.has(person))
}

// `turn` is the entry's position in the order of opening.
pub data Entry { key person: Person, year: Int, turn: Size }

pub fn Album.by_year(self) -> List<Entry> {
  claim is_permutation(result, @entries())
  claim every k in 1..result.size {
    (result[k - 1].year, result[k - 1].turn) <= (result[k].year, result[k].turn)
  }

  @entries().sorted_by(entry => (entry.year, entry.turn))
}

fn Album.entries(self) -> List<Entry> {
  claim result.size == @opened.size
  claim every turn in 0..result.size {
    result[turn] == Entry { person: @opened[turn], year: memories.of(@opened[turn]).year, turn }
  }

  List.filled_by(@opened.size, turn => {
    Entry { person: @opened[turn], year: memories.of(@opened[turn]).year, turn }
  })
}

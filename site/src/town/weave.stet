// How the threads become a net. Once a mourner and their teller are both in place, the thread
// between them is drawn along the diagonals, from knot to knot. The net has no other strands.
import shading { random }
import ./procession { Mesh, column_count }

// How long a thread takes to be drawn from one knot to the next.
pub const strand_seconds: F32 = 0.07

pub data Strand { front: Mesh, back: Mesh, woven_at: F32 }

pub type Weave { pub readonly strands: List<Strand> = [], spanned: Set<(Mesh, Mesh)> = Set() }
  claim every ends in @spanned { has_strand(@strands, ends) }

spec fn has_strand(strands: [Strand], ends: (Mesh, Mesh)) -> Bool {
  any strand in strands { (strand.front, strand.back) == ends }
}

spec fn are_neighbors(a: Mesh, b: Mesh) -> Bool {
  (a.row - b.row).abs() == 1 and (a.column - b.column).abs() == 1
}

// The path goes from one knot to the other, by one diagonal step at a time.
spec fn leads(path: [Mesh], from: Mesh, to: Mesh) -> Bool {
  path.size > 0
    and path[0] == from
    and path[path.size - 1] == to
    and every k in 1..path.size { are_neighbors(path[k - 1], path[k]) }
}

spec fn is_strung(strands: [Strand], path: [Mesh]) -> Bool {
  every k in 1..path.size {
    has_strand(strands, (path[k - 1], path[k])) or has_strand(strands, (path[k], path[k - 1]))
  }
}

// An unbroken run of strands joins these two knots.
pub spec fn Weave.ties(self, from: Mesh, to: Mesh) -> Bool {
  any path: List<Mesh> { leads(path, from, to) and is_strung(@strands, path) }
}

pub fn Weave.new() -> Weave { Weave {} }

pub fn Weave.add_thread(edit self, from: Mesh, to: Mesh, time: F32) {
  claim @ties(from, to)
  claim every a: Mesh {
    every b: Mesh {
      if (old self).ties(a, b) { @ties(a, b) }
    }
  }

  path = @path(from, to)
  for k in 1..path.size {
    (front, back) = front_first(path[k - 1], path[k])
    if @spanned.has((front, back)) { continue }
    @spanned.add((front, back))
    @strands.push(Strand { front, back, woven_at: time + F32(k) * strand_seconds })
  }
}

fn front_first(a: Mesh, b: Mesh) -> (Mesh, Mesh) {
  if a.row < b.row { (a, b) } else { (b, a) }
}

fn steps_between(a: Mesh, b: Mesh) -> Int {
  max((a.row - b.row).abs(), (a.column - b.column).abs())
}

// A shortest way between two knots, which mends holes in the net where it has the choice.
fn Weave.path(self, from: Mesh, to: Mesh) -> List<Mesh> {
  claim leads(result, from, to)

  last_row = max(max(from.row, to.row), 1)
  var path: List<Mesh> = [from], here = from
  while here != to {
    invariant leads(path, from, here)

    nearer = neighbors(here)
      .filter(next => next.row <= last_row and steps_between(next, to) < steps_between(here, to))
    here = nearer.max_by(next => @appeal(here, next)) else panic("some neighbor is always nearer")
    path.push(here)
  }

  path
}

fn Weave.appeal(self, here: Mesh, next: Mesh) -> F32 {
  holes_beyond = neighbors(next).count(beyond => not @spanned.has(front_first(next, beyond)))
  hole_here = if @spanned.has(front_first(here, next)) { 0 } else { 5 }
  F32(hole_here + holes_beyond) + random(@strands.size + next.row * column_count + next.column)
}

fn neighbors(mesh: Mesh) -> List<Mesh> {
  claim every next in result { are_neighbors(mesh, next) }

  [(-1, -1), (-1, 1), (1, -1), (1, 1)]
    .map(((down, across)) => Mesh { row: mesh.row + down, column: mesh.column + across })
    .filter(next => next.row >= 0 and 0 <= next.column < column_count)
}

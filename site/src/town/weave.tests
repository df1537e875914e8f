import ./procession { mesh_of }

test "a thread runs unbroken along the diagonals, from a knot to its teller's" (
  ties: List<(u8, u8)>,
) {
  var weave = Weave()
  for (place, teller_place) in ties {
    (from, to) = (mesh_of(place), mesh_of(teller_place))
    path = weave.path(from, to)
    weave.add_thread(from, to, 0)
    expect path.first() == from and path.last() == to
    for k in 1..path.size {
      (front, back) = front_first(path[k - 1], path[k])
      expect back.row - front.row == 1 and (back.column - front.column).abs() == 1
      expect weave.strands.count(strand => (strand.front, strand.back) == (front, back)) == 1
    }
  }
}

test "a new thread runs from whoever told someone to the one who heard" {
  var funeral = Funeral()
  expect loose_threads(funeral, funeral.knots()).is_empty()
  funeral.send_word(9_001)

  // While that thread flies, the word reaches one person in Harbour Street by itself.
  for _ in 0..45 { funeral.step() }
  funeral.send_word(9_002)
  knots = funeral.knots()
  threads = loose_threads(funeral, knots)
  expect threads.size == 3 and (threads[2].from, threads[2].to) == (knots[32], knots[34])
}

test "each strand is drawn between the knots of the two people whom it joins" {
  funeral = Funeral()
  knots = funeral.knots()
  drawn = strands(funeral, lattice_points(funeral, knots))
  expect drawn.size == funeral.weave.strands.size and drawn.size >= 31

  // Only the retinue is there, and each of them has the place of their turn.
  meshes = List.filled_by(knots.size, place => mesh_of(place))
  for k, strand in funeral.weave.strands {
    expect meshes.find(strand.back) is some(back) and drawn[k].from == knots[back]
    expect meshes.find(strand.front) is some(front) and drawn[k].to == knots[front]
    expect drawn[k].paid_out == 1
  }
}

test "an empty place's knot is just where its person's will rest" {
  funeral = Funeral()
  for place, knot in funeral.knots() {
    expect (funeral.procession.resting_knot(mesh_of(place)) - knot).length() < 0.001
  }
}

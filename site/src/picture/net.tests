test "a new thread runs from whoever told someone to the one who heard" {
  var funeral = Funeral()
  expect loose_threads(funeral, funeral.knots()).is_empty()
  funeral.send_word(9_001)
  funeral.send_word(9_002)
  knots = funeral.knots()
  threads = loose_threads(funeral, knots)
  expect threads.size == 2 and (threads[1].from, threads[1].to) == (knots[32], knots[33])
}

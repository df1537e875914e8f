test "a person can join only after hearing, and only once" {
  var news = News()
  expect news.join(40) is none
  expect news.tell(widow, 40)
  expect news.join(40) == 0
  expect news.join(40) is none
  expect news.knots == [40]
}

test "only someone who has heard can tell, and the first teller is the one who counts" {
  var news = News()
  expect not news.tell(7, 8)
  expect not news.tell(7, 7)
  expect news.tell(widow, 7) and news.tell(widow, 9) and news.tell(7, 8)
  expect not news.tell(9, 8)
  expect news.lineage(3).map(turn => news.hearings[turn].person) == [8, 7, widow]
}

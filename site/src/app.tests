// A touch on the picture, and the afternoon as the page tells of it.
import test_tabs { css, wait }
import ./helpers/browsing { next_frame, open_page }
import ./helpers/landmarks { chest_of, fish_side, island }
import ./helpers/looking { open }
import ./picture/thread { Thread }
import ./town/streets
import ./words/names
import ./words/stories

with test_tabs

test "touching the widow's knot, and then the fish, tells their stories" {
  var visit = open(960, 720)
  expect visit.tab.texts(css(".tally")) == ["32 in the net, 0 on their way"]
  visit.touch(visit.twin.funeral.knots()[0])
  visit.next_frame()
  expect visit.tab.texts(css("article h2, article p")) == [
    "Naa Dedei",
    "84, his widow",
    "He left a red snapper at her mother's door every morning, until she came out to complain. That is why the coffin is a snapper.",
    "1963, aged 20",
    "Every thread leads back to her.",
  ]

  visit.touch(fish_side(visit.twin))
  visit.next_frame()
  expect visit.tab.texts(css("h2, .date")) == ["Ataa Nii Okaija", "1938 to 2026"]
  visit.click("Close")
  visit.next_frame()
  expect visit.tab.count(css("article")) == 0 and visit.tab.count(css(".hint")) == 1
}

test "touching a bystander flies a thread to them, and marks them with a light" {
  set_time_limit(10m)
  var visit = open(960, 720)
  person = island.first_person + 3
  visit.touch(chest_of(visit.twin, person))
  visit.watch(1500ms)
  expect visit.tab.texts(css("h2, .story")) == [names.of(person), stories.of(person)]
  expect visit.tab.has_text(css(".who"), "from the island")

  funeral = visit.twin.funeral
  (knots, teller_turn) = (funeral.knots(), funeral.news.hearings[32].teller_turn)
  expect visit.tab.has_text(
    css(".thread"),
    "Told by {names.of(funeral.mourners[teller_turn].person)}",
  )
  expect visit.color_at(knots[32]).g > 200
  flown = Thread { from: knots[teller_turn], to: knots[32], weight: 1, slack: 1 }
  expect visit.hue_at(flown.point(0.8, funeral.time())) == :white
}

test "once every street has been told and has come, the page says so" {
  set_time_limit(10m)
  tab = open_page(390, 800)
  for _ in streets.all { tab.click("Tell a far street") }

  // By now they're all across the ring, but many are waiting for their places to come round.
  wait(140s)
  expect tab.count(css("header .thread")) == 0
  wait(134s)
  expect tab.texts(css("header .thread")) == ["All who knew him are here. It’s his finest catch."]
  expect not tab.overflows_horizontally(css("nav"))
}

test "the afternoon waits while the tab is hidden" {
  set_time_limit(3m)
  tab = open_page()
  wait(10s)
  expect tab.texts(css(".tally")) == ["40 in the net, 56 on their way"]
  tab.hide()
  wait(1m)
  tab.show()
  next_frame()
  expect tab.texts(css(".tally b"))[0].to_int() is some(knots) and 40 <= knots <= 42
}

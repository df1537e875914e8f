import shading { vec2 }
import test_tabs { css, wait }
import ./helpers/browsing { next_frame, open_page }
import ./helpers/looking { open }
import ./picture/throng
import ./town/streets

with test_tabs

test "the buttons give a memory, tell a far street and follow the fish" {
  tab = open_page()
  tab.click("Tell a far street")
  next_frame()
  expect tab.texts(css(".tally")) == ["32 in the net, 1 on their way"]
  expect tab.has_text(css(".who"), "Lane")
  tab.click("A memory")
  tab.click("Fish")
  next_frame()
  expect tab.has_text(css(".who"), ", his ") or tab.has_text(css(".who"), "Brass Band")
  expect tab.attribute("Fish", "aria-pressed") == "true"
}

test "on a phone, whoever is told in a far street is seen, with the street waving round them" {
  set_time_limit(10m)
  var visit = open(390, 664, has_touch_screen: true)
  for _ in 0..5 {
    visit.tap("Tell a far street")
    visit.pass(2500ms)
  }

  visit.watch(500ms)
  expect visit.tab.texts(css("h2, .who")) == ["Bright Ocansey", "46, from Sea Breeze Lane"]
  some(:person(told)) = visit.twin.subject else panic("his card is open")
  expect visit.is_in_view(told) and visit.marks(told)

  funeral = visit.twin.funeral
  street = streets.all[streets.street_of(told)]
  waving = List
    .filled_by(street.end_person - street.first_person, k => street.first_person + k)
    .map(person => throng.figure_of(funeral, person, visit.twin.view()))
    .filter(figure => figure.wave == 1 and (figure.at - funeral.spot_of(told)).length() < 12)
  handkerchiefs = waving.map(figure => figure.hand() - vec2(0, 0.26))
  expect handkerchiefs.size > 20 and visit.is_clear(handkerchiefs)
  expect handkerchiefs.count(place => visit.shows(:white, place, 0.25)) * 2 > handkerchiefs.size
}

test "the band is silent until it's asked, and then plays without an error" {
  tab = open_page()
  expect tab.attribute("Band", "aria-pressed") == "false"
  tab.click("Band")
  wait(5s)
  expect tab.attribute("Band", "aria-pressed") == "true"
  expect tab.browser_messages() == []
}

test "a zoom button is disabled just when the picture can go no further that way" {
  set_time_limit(3m)
  tab = open_page(960, 600)
  tab.click("Show all")
  wait(5s)
  expect tab.is_disabled("Zoom out") and tab.is_disabled("Show all") and tab.is_enabled("Zoom in")
  expect tab.attribute("Roundabout", "aria-pressed") == "false"

  for _ in 0..20 { tab.scroll_by(css("canvas"), 0.0, -500.0) }
  next_frame()
  expect tab.is_disabled("Zoom in") and tab.is_enabled("Zoom out")

  tab.press_in(css("canvas"), "0")
  wait(5s)
  expect tab.is_disabled("Zoom out") and tab.is_enabled("Zoom in")
}

import shading { vec2 }
import test_tabs { css, wait }
import ./captions
import ./looking { open }

with test_tabs

test "his life lists the memories that were opened, by year, until the page is reloaded" {
  set_time_limit(1200s)
  var visit = open(960, 600)
  captions.tell_senyo(edit visit)
  senyos_card = visit.tab.texts(css("article h2, article p, .leads button"))
  for (name, person) in [("Naa Okaitso", 5), ("Naa Dedei", 0)] {
    visit.press(name, :follow(person))
    visit.pass(250ms)
  }

  visit.tab.click("His life")
  listed: List<Text> = [
    "3 memories, and 1 of the 5 he saved",
    "In his uncle's crew",
    "Naa Dedei (1963)",
    "Sea Never Dry",
    "Naa Okaitso (1988)",
    "Senyo Kpodo (1988)",
  ]
  expect visit.tab.texts(css(".count, .begin, .life h3, .life b")) == listed
  expect visit.tab.texts(css(".life li span"))[2] == senyos_card[2]

  // The afternoon goes on, and the fish has no memory to add.
  tally = visit.tab.texts(css(".tally"))
  visit.pass(2s)
  visit.touch(visit.world.funeral.procession.coffin().at - vec2(7, 11))
  visit.pass(250ms)
  expect visit.tab.texts(css("article h2")) == ["Ataa Nii Okaija"]
  expect visit.tab.texts(css(".count, .begin, .life h3, .life b")) == listed
  expect visit.tab.texts(css(".tally")) != tally

  visit.tab.click(css("li b", text: "Senyo Kpodo (1988)"))
  visit.world.handle(:follow(24_000))
  visit.pass(2s)
  expect visit.tab.texts(css("article h2, article p, .leads button")) == senyos_card
  for _ in 0..3 {
    visit.pass(4s)
    expect visit.is_in_view(24_000)
  }

  visit.watch(1s)
  expect visit.marks(24_000)

  visit.tab.reload()
  wait(500ms)
  visit.tab.click("His life")
  expect visit.tab.texts(css(".count, .begin, .life h3, .life b")) == [
    "0 memories, and 0 of the 5 he saved",
    "To begin, touch a golden knot or press “A memory”. Each one that you read is kept here.",
  ]
}

test "his life takes the keyboard when it opens, and gives it back on Escape" {
  set_time_limit(1200s)
  var visit = open()
  visit.tab.press_in("His life", "enter")
  expect visit.tab.is_focused(css(".life"))
    and visit.tab.attribute("His life", "aria-expanded") == "true"
  visit.tab.press("escape")
  expect visit.tab.count(css(".life")) == 0 and visit.tab.is_focused("His life")
}

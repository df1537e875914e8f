import shading { vec2 }
import test_tabs { css, wait }
import ./helpers/landmarks { fish_side }
import ./helpers/looking { open }
import ./helpers/senyo { tell_senyo }
import ./rules/lots
import ./words/names

with test_tabs

test "his life lists the memories that were opened, by year, until the page is reloaded" {
  set_time_limit(1200s)
  var visit = open(960, 600)
  tell_senyo(edit visit)
  senyos_card = visit.tab.texts(css("article h2, article p, .leads button"))
  for (name, person) in [("Naa Okaitso", 5), ("Naa Dedei", 0)] {
    visit.press(name, :follow(person))
    visit.pass(250ms)
  }

  visit.tab.click("His life")
  listed: List<Text> = [
    "3 memories, and 1 of the 5 he saved",
    "In his uncle's crew",
    "Naa Dedei (1963)",
    "Sea Never Dry",
    "Naa Okaitso (1988)",
    "Senyo Kpodo (1988)",
  ]
  expect visit.tab.texts(css(".count, .begin, .life h3, .life b")) == listed
  expect visit.tab.texts(css(".life li span"))[2] == senyos_card[2]

  // The afternoon goes on, and the fish has no memory to add.
  tally = visit.tab.texts(css(".tally"))
  visit.pass(2s)
  visit.touch(fish_side(visit.world) - vec2(7, 1))
  visit.pass(250ms)
  expect visit.tab.texts(css("article h2")) == ["Ataa Nii Okaija"]
  expect visit.tab.texts(css(".count, .begin, .life h3, .life b")) == listed
  expect visit.tab.texts(css(".tally")) != tally

  visit.tab.click(css("li b", text: "Senyo Kpodo (1988)"))
  visit.world.handle(:follow(24_000))
  visit.pass(2s)
  expect visit.tab.texts(css("article h2, article p, .leads button")) == senyos_card
  for _ in 0..3 {
    visit.pass(4s)
    expect visit.is_in_view(24_000)
  }

  visit.watch(1s)
  expect visit.marks(24_000)

  // A card that was left open would be opened again.
  visit.tab.click("Close")
  visit.pass(250ms)
  visit.tab.reload()
  wait(500ms)
  visit.tab.click("His life")
  expect visit.tab.texts(css(".count, .begin, .life h3, .life b")) == [
    "0 memories, and 0 of the 5 he saved",
    "To begin, touch a golden knot or press “A memory”. Each one that you read is kept here.",
  ]
}

test "his life takes the keyboard when it opens, and gives it back on Escape" {
  set_time_limit(1200s)
  var visit = open()
  visit.tab.press_in("His life", "enter")
  expect visit.tab.is_focused(css(".life"))
    and visit.tab.attribute("His life", "aria-expanded") == "true"
  visit.tab.press("escape")
  expect visit.tab.count(css(".life")) == 0 and visit.tab.is_focused("His life")
}

test "on a phone, a finger and the keyboard reach a card's buttons and 90 entries" {
  set_time_limit(1200s)
  var visit = open(960, 600, has_touch_screen: true)
  visit.touch(visit.world.funeral.knots()[5])
  visit.pass(30s)
  for _ in 1..90 { visit.tab.click("A memory") }
  visit.pass(250ms)
  (width, height) = each((390, 800), (800, 390))
  visit.resize(width, height)
  visit.tab.tap("His life")
  visit.tab.tap(css("li b", text: "Naa Okaitso (1988)"))
  visit.world.handle(:follow(5))
  visit.pass(2s)
  expect visit.is_in_view(5) and visit.tab.has_text(css(".count"), "90 memories")

  // Tab goes through the list, the card, the row of buttons and the zoom.
  visit.tab.focus("Close his life")
  buttons = visit.tab.texts(css("button"))
  expect buttons.size == 1 + 90 + 8 + 6 + 3
  for label in buttons[1..] {
    visit.tab.press("tab")
    expect visit.tab.texts(css(":focus")) == [label] and visit.is_focus_showing()
  }

  // A tap fails if anything covers its target, and is taken for a double tap if it comes too soon.
  entries = visit.tab.texts(css(".life li span"))
  expect entries.size == 90
  for story in entries {
    visit.tab.tap(css("li span", text: story))
    visit.pass(750ms)
    expect visit.tab.texts(css(".story")) == [story]
  }

  for saved in lots.rescued {
    visit.tab.tap(css("li b", text: "Naa Okaitso (1988)"))
    visit.world.handle(:follow(5))
    visit.pass(750ms)
    visit.tab.tap(css(".leads button", showing: names.of(saved)))
    visit.world.handle(:tell(5, saved))
    visit.pass(2s)
    expect visit.tab.texts(css("article h2")) == [names.of(saved)] and visit.is_in_view(saved)
  }
}

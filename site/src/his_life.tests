import shading { vec2 }
import test_tabs { css, wait }
import ./helpers/browsing { next_frame, open_page }
import ./helpers/landmarks { fish_side }
import ./helpers/looking { entry, open }
import ./helpers/senyo { tell_senyo }
import ./rules/lots
import ./words/names

with test_tabs

test "his life lists the memories that were opened, by year, until the page is reloaded" {
  set_time_limit(10m)
  var visit = open(960, 600)
  tell_senyo(edit visit)
  senyos_card = visit.tab.texts(css("article h2, article p, .leads button"))
  for name in ["Naa Okaitso", "Naa Dedei"] {
    visit.click(name)
    visit.next_frame()
  }

  visit.click("His life")
  listed: List<Text> = [
    "3 memories, and 1 of the 5 he saved",
    "In his uncle's crew",
    "Naa Dedei (1963)",
    "Sea Never Dry",
    "Naa Okaitso (1988)",
    "Senyo Kpodo (1988)",
  ]
  expect visit.tab.texts(css(".count, .begin, .life h3, .life b")) == listed
  expect visit.tab.texts(css(".life li span"))[2] == senyos_card[2]

  // The afternoon goes on, and the fish has no memory to add.
  tally = visit.tab.texts(css(".tally"))
  visit.pass(2s)
  visit.touch(fish_side(visit.twin) - vec2(7, 1))
  visit.next_frame()
  expect visit.tab.texts(css("article h2")) == ["Ataa Nii Okaija"]
  expect visit.tab.texts(css(".count, .begin, .life h3, .life b")) == listed
  expect visit.tab.texts(css(".tally")) != tally

  visit.click(entry("Senyo Kpodo (1988)"))
  visit.pass(2s)
  expect visit.tab.texts(css("article h2, article p, .leads button")) == senyos_card
  for _ in 0..3 {
    visit.pass(4s)
    expect visit.is_in_view(24_000)
  }

  visit.watch(1s)
  expect visit.marks(24_000)

  // A card that was left open would be opened again.
  visit.click("Close")
  visit.next_frame()
  visit.reload()
  visit.pass(500ms)
  visit.click("His life")
  expect visit.tab.texts(css(".count, .begin, .life h3, .life b")) == [
    "0 memories, and 0 of the 5 he saved",
    "To begin, touch a golden knot or press “A memory”. Each one that you read is kept here.",
  ]
}

test "a stranger's memory is listed too, and seven links fill all six chapters" {
  set_time_limit(3m)
  tab = open_page(960, 600, address: "/#person=44")
  next_frame()
  expect tab.texts(css("article h2, .who, .story, .date")) == [
    "Issah Seidu",
    "34, from Harbour Street",
    "They never spoke, but Issah could hear Nii Okaija's laugh from two lanes away, and used to listen for it.",
    "2014, aged 21",
  ]
  tab.click("His life")
  expect tab.texts(css(".count")) == ["1 memory, and 0 of the 5 he saved"]

  for person in [13, 16, 5, 2, 0, 1] {
    tab.visit("/#person={person}")
    next_frame()
    if person != 16 { continue }
    expect tab.texts(css("article h2, .who"))
      == ["Prosper Osei", "40, of the Sea Breeze Brass Band"]
  }

  expect tab.texts(css(".count, .life h3, .life b")) == [
    "7 memories, and 0 of the 5 he saved",
    "A Jamestown boyhood",
    "Auntie Okaikor (1950)",
    "In his uncle's crew",
    "Naa Dedei (1963)",
    "Five years in Abidjan",
    "Ataa Okai (1968)",
    "Sea Never Dry",
    "Naa Okaitso (1988)",
    "Still Grateful",
    "Prosper Osei (2009)",
    "Ashore, mending nets",
    "Issah Seidu (2014)",
    "Paa Kwesi (2014)",
  ]

  // Just the open card's entry is marked, and his obituary has none.
  expect tab.texts(css(".life [aria-current=true] b")) == ["Auntie Okaikor (1950)"]
  tab.visit("/#fisherman")
  next_frame()
  expect tab.texts(css(".life [aria-current=true] b")) == []
}

test "his life takes the keyboard when it opens, and gives it back on Escape" {
  tab = open_page()
  tab.press_in("His life", "enter")
  expect tab.is_focused(css(".life")) and tab.attribute("His life", "aria-expanded") == "true"
  tab.press("escape")
  expect tab.count(css(".life")) == 0 and tab.is_focused("His life")
}

test "on a phone, a finger and the keyboard reach a card's buttons and 90 entries" {
  // Its hundreds of taps and keys make this the slowest test.
  set_time_limit(20m)
  var visit = open(960, 600, has_touch_screen: true)
  visit.touch(visit.twin.funeral.knots()[5])
  visit.pass(30s)
  for _ in 1..90 { visit.click("A memory") }
  visit.next_frame()
  (width, height) = each((390, 800), (800, 390))
  visit.resize(width, height)
  visit.tap("His life")
  visit.tap(entry("Naa Okaitso (1988)"))
  visit.pass(2s)
  expect visit.is_in_view(5) and visit.tab.has_text(css(".count"), "90 memories")

  // Tab goes through the list, the card, the row of buttons and the zoom.
  visit.focus("Close his life")
  buttons = visit.tab.texts(css("button"))
  expect buttons.size == 1 + 90 + 8 + 6 + 3
  for label in buttons[1..] {
    visit.press("tab")
    expect visit.tab.texts(css(":focus")) == [label] and visit.is_focus_showing()
  }

  entries = visit.tab.texts(css(".life li span"))
  expect entries.size == 90
  for story in entries {
    visit.tap(entry(story))
    visit.pass(750ms)
    expect visit.tab.texts(css(".story")) == [story]
  }

  for saved in lots.rescued {
    visit.tap(entry("Naa Okaitso (1988)"))
    visit.pass(750ms)
    visit.tap(css(".leads button", showing: names.of(saved)))
    visit.pass(2s)
    expect visit.tab.texts(css("article h2")) == [names.of(saved)] and visit.is_in_view(saved)
  }
}

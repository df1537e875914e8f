import test_tabs { BrowserTab, css }
import ./helpers/browsing { next_frame, open_page }
import ./helpers/landmarks { a_pair, chest_of }
import ./helpers/looking { Visit, open }
import ./helpers/senyo { tell_senyo }
import ./words/names

with test_tabs

fn leads(visit: Visit) -> List<Text> { visit.tab.texts(css(".leads button")) }

test "Naa Okaitso tells Senyo, and his tellers lead back to the widow" {
  set_time_limit(10m)
  var visit = open(960, 600)
  tell_senyo(edit visit)
  expect visit.tab.texts(css("article h2, article p")) == [
    "Senyo Kpodo",
    "70, from Carpenters' Lane",
    "He pulled Senyo from the sea last of all. The storm broke Sea Never Dry in the surf, just short of Naa Okaitso's lamp on the beach. He said that it was only wood, and counted them all again.",
    "1988, aged 31",
    "Told by Naa Okaitso, 2 threads from his widow.",
  ]
  expect leads(visit) == [
    "Naa Okaitso",
    "Tell Prosper Kotei",
    "Tell Lamptey Ablorh",
    "Tell Godfred Aryee",
    "Tell Odarkor Ashong",
  ]
  visit.watch(3s)
  expect visit.is_in_view(24_000) and visit.marks(24_000)

  visit.click("Naa Okaitso")
  visit.next_frame()
  expect leads(visit).last() == "Senyo Kpodo"
  visit.click("Senyo Kpodo")
  visit.next_frame()
  expect visit.tab.texts(css(".thread")) == ["Told by Naa Okaitso, 2 threads from his widow."]
  visit.click("Naa Okaitso")
  visit.next_frame()
  expect visit.tab.texts(css(".thread")) == ["Told by Naa Dedei herself."]
  visit.click("Naa Dedei")
  visit.next_frame()
  expect visit.tab.texts(css("article h2")) == ["Naa Dedei"] and leads(visit).is_empty()
}

test "pressed twice while a friend's thread is flying, Tell waits for it to land" {
  set_time_limit(3m)
  var visit = open(960, 720)
  (friend, companion) = a_pair()
  visit.touch(chest_of(visit.twin, friend))
  visit.next_frame()
  for _ in 0..2 { visit.click("Tell {names.of(companion)}") }

  visit.next_frame()
  expect visit.tab.texts(css("article h2")) == [names.of(friend)]
  expect not visit.twin.funeral.news.has_reached(companion)
  visit.click("His life")
  expect visit.tab.count(css(".life li")) == 1

  visit.next_frame()
  expect visit.tab.texts(css("article h2")) == [names.of(companion)]
  expect visit.tab.has_text(css(".thread"), "Told by {names.of(friend)},")
  expect leads(visit) == [names.of(friend)] and visit.tab.count(css(".life li")) == 2

  // The third is in Harbour Street, where the word has gone by itself.
  expect visit.tab.texts(css(".tally")) == ["32 in the net, 3 on their way"]
}

test "the keyboard goes on from one card into the next" {
  set_time_limit(3m)
  var visit = open()
  tell_senyo(edit visit)
  for teller in ["Naa Okaitso", "Naa Dedei"] {
    visit.press("tab")
    expect visit.tab.is_focused("Close")
    visit.press("tab")
    expect visit.tab.is_focused("Copy link")
    visit.press("tab")
    visit.press("enter")
    visit.next_frame()
    expect visit.tab.texts(css("article h2")) == [teller]
  }
}

// ## Copy link

fn notice(tab: BrowserTab) -> Text { tab.texts(css("article [role=status]")).join("") }

test "Copy link copies the whole address, and only that card says so" {
  set_time_limit(3m)
  var visit = open(960, 720, address: "/?from=home")
  visit.touch(visit.twin.funeral.knots()[5])
  visit.next_frame()
  expect notice(visit.tab) == "" and visit.tab.copied() is none
  visit.click("Copy link")
  expect visit.tab.copied() == "https://page.test/?from=home#person=5"
  expect notice(visit.tab) == "Link copied"

  visit.click("Naa Dedei")
  visit.next_frame()
  expect visit.tab.texts(css("article h2")) == ["Naa Dedei"] and notice(visit.tab) == ""
  visit.click("Copy link")
  expect visit.tab.copied() == "https://page.test/?from=home#person=0"

  visit.paste("/?from=home#fisherman")
  visit.next_frame()
  expect notice(visit.tab) == ""
  visit.focus("Copy link")
  visit.press("space")
  expect visit.tab.copied() == "https://page.test/?from=home#fisherman"
  expect notice(visit.tab) == "Link copied"
}

type RefusingCopier {}

RefusingCopier is Copier {
  fn write(self, _text: Str) -> Copier.write { :refused }
}

test "if the browser won't copy, the card says to use the address bar"
    with Copier = RefusingCopier {} {
  tab = open_page(address: "/#person=5")
  next_frame()
  tab.click("Copy link")
  expect notice(tab) == "Copy the address bar instead." and tab.copied() is none
  expect tab.address() == "/#person=5"
}

test "on a phone, a link's card hides nobody, and a finger and the keyboard reach its buttons" {
  set_time_limit(3m)
  (width, height) = each((390, 800), (800, 390))
  var visit = open(width, height, has_touch_screen: true, address: "/#person=5")
  visit.pass(3s)
  expect visit.is_in_view(5)

  // The button shows without scrolling.
  (card, button) = (visit.tab.bounding_box(css("article")), visit.tab.bounding_box("Copy link"))
  expect button.y + button.height < card.y + card.height and button.height >= 32.0
  visit.tap("Copy link")
  visit.pass(750ms)
  expect visit.tab.copied() == "https://page.test/#person=5" and notice(visit.tab) == "Link copied"
  expect visit.is_in_view(5) and not visit.tab.overflows_horizontally(css("article"))

  visit.tab.set_clipboard("")
  visit.focus(css("canvas"))
  others = leads(visit)
  expect others.size == 6
  for label in ["Close", "Copy link"].map(label => "{label}") + others {
    visit.press("tab")
    expect visit.tab.is_focused(label) and visit.is_focus_showing()
    if label == "Copy link" { visit.press("enter") }
  }

  expect visit.tab.copied() == "https://page.test/#person=5"

  for label in others {
    visit.tap(label)
    visit.pass(750ms)
    expect visit.tab.texts(css("article h2")) == [label.replace("Tell ", "")]
    visit.paste("/#person=5")
    visit.next_frame()
  }

  visit.tap("Close")
  visit.next_frame()
  expect visit.tab.count(css("article")) == 0
}

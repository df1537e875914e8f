import shading { vec2 }
import test_tabs { BrowserTab, css, open_tab, wait }
import ./links
import ./helpers/browsing { next_frame, open_page }
import ./helpers/landmarks { fish_places, fish_side }
import ./helpers/looking { Visit, open }
import ./helpers/senyo { tell_senyo }

with test_tabs

fn card(tab: BrowserTab) -> List<Text> { tab.texts(css("article h2, .who, .date")) }

fn entries(edit visit: Visit) -> List<Text> {
  visit.click("His life")
  listed = visit.tab.texts(css(".life b"))
  visit.click("Close his life")
  listed
}

fn people_told(tab: BrowserTab) -> Int {
  tab.texts(css(".tally b")).sum(figure => figure.replace(",", "").to_int() else panic("{figure}"))
}

test "the address follows the card, and adds no step for Back" {
  set_time_limit(3m)
  var visit = open(960, 720, address: "/?before")
  visit.load("/?from=a%20friend")
  visit.touch(visit.twin.funeral.knots()[5])
  visit.next_frame()
  expect visit.tab.address() == "/?from=a%20friend#person=5"
  visit.click("Naa Dedei")
  visit.next_frame()
  expect visit.tab.address() == "/?from=a%20friend#person=0"
  visit.click("Close")
  visit.next_frame()
  expect visit.tab.address() == "/?from=a%20friend"
  visit.tab.back()
  expect visit.tab.address() == "/?before"
}

test "a link opens Naa Okaitso's card and follows her, and a reload keeps only the open card" {
  set_time_limit(10m)
  var visit = open(960, 600, address: "/#person=5")
  visit.watch(3s)
  expect visit.tab.texts(css("article h2, .story, .date, article .thread")) == [
    "Naa Okaitso",
    "She held a lamp on the beach all through the storm. He always said that he had steered by it.",
    "1988, aged 13",
    "Told by Naa Dedei herself.",
  ]
  expect visit.marks(5)
  for _ in 0..5 {
    expect visit.is_in_view(5)
    visit.pass(2s)
  }

  expect entries(edit visit) == ["Naa Okaitso (1988)"] and visit.tab.address() == "/#person=5"

  while card(visit.tab)[0] != "Paa Kwesi" {
    visit.click("A memory")
    visit.next_frame()
  }

  expect people_told(visit.tab) > 50
  visit.reload()
  visit.next_frame()
  expect visit.tab.texts(css("article h2, .date")) == ["Paa Kwesi", "2014, aged 9"]
  expect entries(edit visit) == ["Paa Kwesi (2014)"] and people_told(visit.tab) < 35
}

test "a link to the fisherman opens his obituary, and follows the fish" {
  set_time_limit(10m)
  var visit = open(960, 600, address: "/#fisherman")
  visit.watch(3s)
  expect card(visit.tab) == ["Ataa Nii Okaija", "fisherman, of Jamestown", "1938 to 2026"]
  expect visit.tab.attribute("Fish", "aria-pressed") == "true"
  expect visit.shows(:red, fish_side(visit.twin) - vec2(2, 0), 1)
  expect entries(edit visit) == [] and visit.tab.address() == "/#fisherman"
}

test "on a phone, no panel hides the fish or its bearers for a lap, or for another with his life" {
  set_time_limit(10m)
  (width, height) = each((800, 390), (667, 320), (390, 664))
  var visit = open(width, height, has_touch_screen: true, address: "/#fisherman")
  visit.pass(3s)
  for has_list in [false, true] {
    if has_list {
      visit.tap("His life")
      visit.pass(1s)
    }

    var ways = Set<Bool>()
    for _ in 0..22 {
      expect visit.is_clear(fish_places(visit.twin))
      ways.add(visit.twin.funeral.procession.coffin().heading.x > 0)
      visit.pass(5s)
    }

    expect ways.size == 2
  }

  visit.watch(500ms)
  expect visit.shows(:red, fish_side(visit.twin) - vec2(0, 6), 0.5)
}

test "a link to someone far away who hasn't heard tells them, and marks them" {
  set_time_limit(10m)
  var visit = open(960, 600, address: "/#person=24000")
  visit.watch(3s)
  expect card(visit.tab) == ["Senyo Kpodo", "70, from Carpenters' Lane", "1988, aged 31"]
  expect visit.marks(24_000) and visit.is_in_view(24_000)
}

test "a pasted link keeps the afternoon, the teller and his life" {
  set_time_limit(3m)
  var visit = open(960, 600)
  tell_senyo(edit visit)
  expect visit.tab.address() == "/#person=24000"
  visit.click("Close")
  visit.pass(30s)
  told = people_told(visit.tab)
  visit.paste("/#person=24000")
  visit.pass(3s)
  expect people_told(visit.tab) > told > 100
  expect visit.tab.texts(css(".thread")) == ["Told by Naa Okaitso, 2 threads from his widow."]
  expect entries(edit visit) == ["Naa Okaitso (1988)", "Senyo Kpodo (1988)"]
  expect visit.is_in_view(24_000)
}

test "once everyone has come, links tell two namesakes apart, and add nobody" {
  set_time_limit(10m)
  tab = open_page()
  wait(640s)
  expect tab.texts(css(".tally")) == ["2,279 in the net, 0 on their way"]
  tab.visit("/#person=1440")
  next_frame()
  expect card(tab) == ["Senyo Kpodo", "70, from Smokehouse Lane", "1986, aged 29"]
  tab.visit("/#person=24000")
  next_frame()
  expect card(tab) == ["Senyo Kpodo", "70, from Carpenters' Lane", "1988, aged 31"]
  expect tab.texts(css(".tally")) == ["2,279 in the net, 0 on their way"]
}

test "on the smallest phone, once everyone has come, the title doesn't hide a link's person" {
  set_time_limit(10m)
  var visit = open(320, 454, has_touch_screen: true)
  visit.pass(640s)
  expect visit.tab.has_text(css("header"), "All who knew him are here")
  visit.paste("/#person=24000")
  visit.watch(3s)
  expect card(visit.tab)[0] == "Senyo Kpodo" and visit.marks(24_000) and visit.is_in_view(24_000)
}

test "pasting the link of the open card goes back to following them" {
  tab = open_page(address: "/#fisherman")
  next_frame()
  tab.click("Roundabout")
  next_frame()
  expect tab.attribute("Fish", "aria-pressed") == "false"
  tab.visit("/#fisherman")
  next_frame()
  expect tab.attribute("Fish", "aria-pressed") == "true"
}

test "Back and Forward go between a person's card and his obituary" {
  tab = open_page(address: "/#person=5")
  next_frame()
  tab.visit("/#fisherman")
  next_frame()

  tab.back()
  next_frame()
  expect card(tab)[0] == "Naa Okaitso" and tab.address() == "/#person=5"
  expect tab.attribute("Fish", "aria-pressed") == "false"

  tab.forward()
  next_frame()
  expect card(tab)[0] == "Ataa Nii Okaija" and tab.address() == "/#fisherman"
  expect tab.attribute("Fish", "aria-pressed") == "true"
}

test "a new page ignores any other ending" {
  set_time_limit(3m)
  for ending in links.bad_endings {
    var visit = open(address: "/{ending}")
    visit.pass(1s)
    expect card(visit.tab) == [] and visit.tab.address() == "/"
    expect people_told(visit.tab) == visit.twin.funeral.mourners.size > 32
    expect visit.tab.attribute("Roundabout", "aria-pressed") == "true"
    expect visit.tab.browser_messages() == []
    visit.tab.close()
  }
}

test "a running page ignores any other ending, and its address goes back to match" {
  tab = open_page(address: "/#person=5")
  next_frame()
  tab.click("Roundabout")
  for ending in links.bad_endings {
    tab.visit("/{ending}")
    next_frame()
    expect card(tab)[0] == "Naa Okaitso" and tab.address() == "/#person=5"
    expect tab.attribute("Roundabout", "aria-pressed") == "true"
  }

  expect tab.browser_messages() == []
}

test "a link waits in the address while the GPU is away" {
  tab = open_page(address: "/#person=5")
  next_frame()
  tab.lose_gpu(3s)
  wait(500ms)
  tab.visit("/#person=0")
  wait(2s)
  expect card(tab)[0] == "Naa Okaitso" and tab.address() == "/#person=0"
  wait(3s)
  expect card(tab)[0] == "Naa Dedei" and tab.address() == "/#person=0"
}

test "a browser without WebGPU keeps the link, to be taken to another" {
  tab = open_tab("/#person=5")
  wait(5s)
  expect tab.is_visible("This page needs a browser with WebGPU.") and tab.address() == "/#person=5"
}

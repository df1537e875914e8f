// A beginning that several tests share. Senyo Kpodo, person 24000, is one of the five he saved.
import test_tabs { css }
import ./looking { Visit }

// Opens Naa Okaitso's card, and has her tell Senyo Kpodo.
pub fn tell_senyo(edit visit: Visit) {
  visit.touch(visit.twin.funeral.knots()[5])
  visit.next_frame()
  expect visit.tab.texts(css("article h2, .story, .date")) == [
    "Naa Okaitso",
    "She held a lamp on the beach all through the storm. He always said that he had steered by it.",
    "1988, aged 13",
  ]
  expect visit.tab.texts(css(".leads button")) == [
    "Naa Dedei", "Tell Prosper Kotei", "Tell Lamptey Ablorh", "Tell Godfred Aryee",
    "Tell Odarkor Ashong", "Tell Senyo Kpodo",
  ]

  visit.click("Tell Senyo Kpodo")
  visit.next_frame()
}

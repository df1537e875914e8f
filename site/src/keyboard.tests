// Aiming at the picture and touching it with the keyboard.
import test_tabs { css, wait }
import ./helpers/browsing { next_frame, open_page }
import ./helpers/looking { open }

with test_tabs

test "his obituary can be opened with the keyboard alone" {
  set_time_limit(3m)
  tab = open_page()
  tab.press_in("Fish", "enter")
  wait(3s)
  expect not tab.is_visible(css(".sight"))
  tab.press("shift+tab")
  expect tab.is_focused(css("canvas")) and tab.is_visible(css(".sight"))
  tab.press("enter")
  next_frame()
  expect tab.texts(css("h2")) == ["Ataa Nii Okaija"]
}

test "wherever the arrows lead, Enter or Space does what a touch in the middle would" {
  set_time_limit(3m)
  var visit = open(), found = Set<Text>()
  visit.focus(css("canvas"))

  // The way leads over the road, the bearers and the band's knots, and into the crowd.
  for k, arrow in ["left", "left", "left", "left", "up", "up", "up", "up"] {
    visit.press(arrow)
    visit.press(if k % 2 == 0 { "enter" } else { "space" })
    visit.next_frame()
    name = visit.twin.status().card?.name else ""
    expect visit.tab.texts(css("h2")).join("") == name
    found.add(match visit.twin.subject {
      none => "nothing"
      some(:fisherman) => "the fish"
      some(:person(person)) => if visit.twin.funeral.is_in_net(person) {
        "a knot"
      } else {
        "a bystander"
      }
    })
  }

  expect found.size == 4
}

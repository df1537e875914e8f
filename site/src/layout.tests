// Where site/style.css puts the panels. test/layout.py tries other font sizes too.
import test_tabs { BoundingBox, css }
import ./helpers/browsing { next_frame, open_page }
import ./helpers/landmarks { fish_side }
import ./helpers/looking { entry, open }

with test_tabs

test "on a phone that's held sideways, a card leaves the middle of the picture in view" {
  tab = open_page(667, 320)
  tab.click("A memory")
  next_frame()
  middle = BoundingBox { x: 313.0, y: 140.0, width: 40.0, height: 40.0 }
  expect not tab.bounding_box(css("article")).overlaps(middle)
}

test "in windows of every shape, the panels fit, and cover neither each other nor the middle" {
  set_time_limit(3m)
  var visit = open()

  // His own card has the most words, and Naa Okaitso's the most buttons.
  has_list = each(false, true)
  if has_list {
    visit.click("His life")
    for _ in 0..32 { visit.click("A memory") }
    visit.next_frame()
    visit.click(entry("Naa Okaitso (1988)"))
  } else {
    visit.touch(fish_side(visit.twin))
  }

  visit.next_frame()
  windows = [
    (360, 640), (390, 800), (768, 1024), (568, 300), (667, 320), (844, 340), (700, 520), (800, 600),
    (1280, 720),
  ]
  for (width, height) in windows {
    visit.resize(width, height)
    panels = visit.tab.bounding_boxes(css("header, .life, article, nav, .zoom button"))
    clear = visit.tab.bounding_box(css(".clearing"))
    expect clear.width >= 100.0 and clear.height >= 100.0

    // In a small window, the list takes the title's place.
    has_both = has_list and width > 760 and height > 500
    expect panels.size == (if has_both { 7 } else { 6 })
      and not visit.tab.overflows_horizontally(css("nav"))
    (right, bottom) = (F64(width), F64(height))
    middle = BoundingBox { x: right / 2.0 - 8.0, y: bottom / 2.0 - 8.0, width: 16.0, height: 16.0 }
    for k, panel in panels {
      expect 0.0 <= panel.x <= right - panel.width and 0.0 <= panel.y <= bottom - panel.height
      expect not panel.overlaps(middle) and not panel.overlaps(clear)
      expect panels[..k].first_where(other => other.overlaps(panel)) is none
    }
  }
}

// The page with no GPU, or with one that the browser takes away.
import shading { vec2 }
import test_tabs { css, open_tab, wait }
import ./helpers/browsing { next_frame, open_page }
import ./helpers/looking { open }

with test_tabs

test "a browser without WebGPU is told so" {
  tab = open_tab("/")
  wait(100ms)
  expect tab.is_visible("This page needs a browser with WebGPU.")
}

test "the afternoon goes on from where it was when a lost GPU comes back" {
  set_time_limit(10m)
  var visit = open()
  visit.pass(10s)
  (tally, knots_before) = (visit.tab.texts(css(".tally")), visit.twin.status().knots)

  // The page looks for a GPU again after 2 seconds, and the twin sits those out too.
  visit.tab.lose_gpu(1s)
  wait(1500ms)
  expect visit.tab.texts(css(".tally")) == tally
  wait(500ms)
  visit.watch(1s)
  expect visit.tab.texts(css(".tally b"))[0].to_int() is some(knots) and knots > knots_before > 32
  expect visit.shows(:green, vec2(-36, -12), 1)
}

test "the band can be stopped while the GPU is away" {
  tab = open_page()
  tab.click("Band")
  tab.lose_gpu(20s)
  wait(5s)
  tab.click("Band")
  expect tab.attribute("Band", "aria-pressed") == "false"
}

test "however long the GPU is away, the page keeps all its words and buttons" {
  set_time_limit(3m)
  tab = open_page()
  tab.click("A memory")
  next_frame()
  before = tab.texts(css("header, article, button"))
  seconds = each(1, 3, 30)
  tab.lose_gpu(1s * seconds)
  for _ in 0..seconds {
    wait(1s)
    expect tab.texts(css("header, article, button")) == before
    expect not tab.is_visible("This page needs a browser with WebGPU.")
  }
}

test "the page says that it's waiting for the picture, until that comes back" {
  set_time_limit(3m)
  tab = open_page()
  wait(1s)
  tally = tab.texts(css(".tally"))
  tab.lose_gpu(3s)
  wait(1s)
  expect tab.is_visible("Waiting for the picture to come back.")
  wait(6s)
  expect not tab.is_visible("Waiting for the picture to come back.")
  expect tab.texts(css(".tally")) != tally
}

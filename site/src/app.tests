import shading { vec2 }
import test_tabs { css, open_tab, wait }
import ./looking { open }

with test_tabs

test "a browser without WebGPU is told so" {
  tab = open_tab("/")
  wait(100ms)
  expect tab.is_visible("This page needs a browser with WebGPU.")
}

test "the first screen has the island, the ring road, an avenue and the plaza" {
  set_time_limit(300s)
  var visit = open()
  visit.watch(500ms)
  expect visit.hue_at(vec2(0, 0)) == :dark and visit.hue_at(vec2(0, 4.5)) == :gold
  expect visit.hue_at(vec2(0, -44)) == :blue
  expect visit.hue_at(vec2(-62, 8)) == :dark
  expect visit.hue_at(vec2(120, 0)) == :green
  expect visit.hue_at(vec2(-79, 6)) == :sandy
  expect visit.tab.browser_messages() == []
}

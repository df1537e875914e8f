fn landscape() -> Camera {
  var camera = Camera()
  camera.resize(vec2(800, 500))
  camera
}

test "the place under a gesture stays under it" {
  var camera = landscape()
  before = camera.place_under(vec2(600, 100))
  camera.drag(vec2(600, 100), vec2(570, 140), 3)
  expect (camera.place_under(vec2(570, 140)) - before).length() < 0.01
  expect camera.span.is_near(235.0 / 3.0, 0.01) and camera.shot == :free
}

test "no gesture shows what's beyond the town" (
  width: u16,
  height: u16,
  moves: List<(i16, i16, u8)>,
) {
  var camera = Camera()
  camera.resize(vec2(F32(width), F32(height)))
  for (x, y, scale) in moves {
    camera.drag(vec2(0, 0), vec2(F32(x), F32(y)), F32(scale) / 16)
    Camera2d { top_left, size } = camera.rectangle()
    margins = (top_left - town_top_left).min(town_bottom_right - top_left - size)
    expect margins.x > -0.01 and margins.y > -0.01
  }
}

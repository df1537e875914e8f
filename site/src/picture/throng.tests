import ../camera { Camera }
import ./net

fn view_of(funeral: Funeral) -> View {
  View { camera: Camera().rectangle(), pixel: 0.03, time: funeral.time() }
}

test "a bystander isn't in mourning while the thread is still flying to them" {
  var funeral = Funeral(), throng = Throng()
  funeral.send_word(9_001)
  for _ in 0..15 { funeral.step() }
  throng.follow(funeral, view_of(funeral))
  expect net.loose_threads(funeral, funeral.knots())[0].paid_out < 0.5
  expect throng.mourners.size == retinue_size and throng.has_heard[9_001] == 0
}

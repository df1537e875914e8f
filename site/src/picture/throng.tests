import ../camera { Camera }
import ./net

fn view_of(funeral: Funeral) -> View {
  View { camera: Camera().rectangle(), pixel: 0.03, time: funeral.time() }
}

// Everyone who is drawn, as the shaders are given them.
pub fn everyone_drawn(funeral: Funeral, view: View) -> List<(Person, Figure)> {
  var throng = Throng(), drawn = List<(Person, Figure)>()
  throng.update(funeral, view)
  for person, figure in throng.figures.items() {
    if figure.look.size > 0 { drawn.push((person, figure)) }
  }

  for turn, figure in throng.mourners { drawn.push((funeral.mourners[turn].person, figure)) }
  drawn
}

test "a bystander isn't in mourning while the thread is still flying to them" {
  var funeral = Funeral(), throng = Throng()
  funeral.send_word(9_001)
  for _ in 0..15 { funeral.step() }
  throng.update(funeral, view_of(funeral))
  expect net.loose_threads(funeral, funeral.knots())[0].paid_out < 0.5
  expect throng.mourners.size == retinue_size and throng.has_thread[9_001] == 0
}

test "nobody mourns, has a knot, sets out or tells another until their thread has landed" (
  first: u16,
  touches: [(u8, u8); 4],
) {
  set_time_limit(120s)
  var funeral = Funeral(), throng = Throng()
  for (nearby, ticks) in touches {
    funeral.send_word((Int(first) + nearby) % population)
    for _ in 0..ticks % 64 { funeral.step() }
    (knots, view) = (funeral.knots(), view_of(funeral))
    throng.update(funeral, view)
    glints = net.glints(funeral, knots, view)

    // It's too early for any thread but the retinue's to have been drawn into the weave.
    has_landed = List.filled(retinue_size, true)
      + net.loose_threads(funeral, knots).map(thread => thread.paid_out == 1)
    for turn, hearing in funeral.news.hearings {
      expect has_landed[hearing.teller_turn]
      expect has_landed[turn] or funeral.mourners[turn].stage is :taking_it_in
      expect has_landed[turn] == (turn < throng.mourners.size)
      expect has_landed[turn] == (throng.has_thread[hearing.person] == 1)
      expect has_landed[turn] == glints.any(glint => glint.at == knots[turn])
    }
  }
}

test "whoever stays on one spot is drawn standing, and whoever hurries is drawn running" {
  set_time_limit(120s)
  var funeral = Funeral(), waiting = 0, running = 0
  for _ in 0..60 {
    for _ in 0..58 { funeral.step() }
    before = funeral.mourners.map(mourner => mourner.pose(funeral.procession).at)
    funeral.step()
    figures = funeral.mourners.map(mourner => figure_of(funeral, mourner.person, view_of(funeral)))
    stages = funeral.mourners.map(mourner => mourner.stage)
    funeral.step()
    for turn, at in before {
      if stages[turn] is not :falling_in(_) { continue }
      (figure, after) = (figures[turn], funeral.mourners[turn].pose(funeral.procession).at)
      if at == figure.at and figure.at == after {
        expect figure.stride == 0
        waiting += 1
      } else if figure.stride != 0 {
        running += 1
      }
    }
  }

  expect waiting > 500 and running > 500
}

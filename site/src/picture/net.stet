// Draws the net, and the loose threads that are on their way to it.
import graphics { RenderPass }
import shading { Vec2, saturate, smoothstep }
import ../town/funeral { Funeral }
import ../town/gossip { flight_seconds }
import ../town/procession { mesh_of, place_of, row_size }
import ../town/weave { strand_seconds }
import ./coffin
import ./light { View }
import ./thread { Glint, Thread }

pub fn draw(edit pass: RenderPass, funeral: Funeral, hands: [Vec2], view: View) {
  knots = funeral.knots()
  lattice = lattice_points(funeral, knots)
  loose = loose_threads(funeral, knots)
  thread.draw(edit pass, hand_lines(hands, knots), 1, view)
  thread.draw(edit pass, strands(funeral, lattice), 1, view)
  thread.draw(edit pass, bridle(funeral, lattice) + loose, 20, view)
  thread.draw_glints(edit pass, glints(funeral, knots, view), view)
}

// Where each place's knot is. Threads may already pass through a place whose person hasn't come.
fn lattice_points(funeral: Funeral, knots: [Vec2]) -> List<Vec2> {
  var taken: List<Vec2?> = List.filled(funeral.news.knots.size + row_size, none)
  for turn, mourner in funeral.mourners {
    if mourner.stage is :in_net(place, _) { taken[place] = knots[turn] }
  }

  List.filled_by(taken.size, place => {
    taken[place] else funeral.procession.resting_knot(mesh_of(place))
  })
}

// Each mourner flies their knot from one hand, like a kite.
fn hand_lines(hands: [Vec2], knots: [Vec2]) -> List<Thread> {
  List.filled_by(hands.size, turn => Thread { from: hands[turn], to: knots[turn], weight: 0.14 })
}

// The net is finer over the family and the band, so that they can be seen through it.
fn strands(funeral: Funeral, lattice: [Vec2]) -> List<Thread> {
  funeral.weave.strands.map(strand => Thread {
    from: lattice[place_of(strand.back)],
    to: lattice[place_of(strand.front)],
    weight: if strand.front.row < 4 { 0.55 } else { 1 },
    paid_out: saturate((funeral.time() - strand.woven_at) / strand_seconds),
  })
}

// The first row is tied to the fish's tail.
fn bridle(funeral: Funeral, lattice: [Vec2]) -> List<Thread> {
  bier = coffin.pose(funeral.procession)
  tail = coffin.tail(bier)
  lattice[..row_size].map(knot => Thread { from: tail, to: knot, weight: 1, slack: -0.6 })
}

// A thread is brightest when it's new, and its loose arch fades as it's drawn into the weave.
pub fn loose_threads(funeral: Funeral, knots: [Vec2]) -> List<Thread> {
  var threads = List<Thread>()
  for turn, hearing in funeral.news.hearings {
    looseness = smoothstep(2.5, 0, funeral.time() - (funeral.woven_at[turn] else funeral.time()))
    if looseness == 0 { continue }
    age = funeral.time() - funeral.mourners[turn].told_at
    threads.push(Thread {
      from: knots[hearing.teller_turn],
      to: knots[turn],
      weight: (1.2 + smoothstep(5, 0, age) * 2.6) * looseness,
      slack: looseness,
      paid_out: funeral.mourners[turn].thread_flown(funeral.time()),
    })
  }

  threads
}

// Every knot glints, and a ring of light spreads from each person as they hear.
pub fn glints(funeral: Funeral, knots: [Vec2], view: View) -> List<Glint> {
  radius = 0.11 + view.pixel * 0.4
  var all = List<Glint>()
  for turn, mourner in funeral.mourners {
    if not mourner.has_thread(funeral.time()) { continue }
    all.push(Glint { at: knots[turn], radius })
    spread = (funeral.time() - mourner.told_at - flight_seconds) / 1.2
    if 0 < spread < 1 {
      all.push(Glint { at: knots[turn], radius, strength: 1 - spread, ring: spread * 2.6 })
    }
  }

  all
}

// Lifts one person's thread out of the net, with their teller's and so on back to the widow.
pub fn draw_lineage(edit pass: RenderPass, funeral: Funeral, lineage: [Size], view: View) {
  knots = lineage.map(turn => funeral.mourners[turn].knot(funeral.procession))
  chosen = knots.first() else return
  threads = List.filled_by(knots.size - 1, k => Thread {
    from: knots[k + 1],
    to: knots[k],
    weight: if k == 0 { 6.5 } else { 3.8 },
    whiteness: 0.75,
    slack: 1,
    paid_out: funeral.mourners[lineage[k]].thread_flown(funeral.time()),
  })

  thread.draw(edit pass, threads, 20, view)

  radius = 0.16 + view.pixel * 1.6
  ring = Glint {
    at: chosen,
    radius: radius * 0.55,
    strength: 2.5,
    ring: radius * (6.5 + (view.time * 3).sin() * 0.6),
  }

  thread.draw_glints(edit pass, knots.map(at => Glint { at, radius }) + [ring], view)
}

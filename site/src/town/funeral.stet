// The whole afternoon: the news, the mourners, the procession and the traffic. Nothing here draws.
import shading { Vec2 }
import ../rules/news { News, only_adds }
import ../rules/people { Person }
import ../rules/road { keeps_holds }
import ./clock { tick_seconds }
import ./crowd { Stir }
import ./gossip
import ./mourner { Mourner }
import ./procession { Procession }
import ./streets
import ./traffic { Traffic }
import ./weave { Weave }

// How fast the procession spreads into a lane that has been yielded, in meters a second.
const spreading_speed: F32 = 0.3

// `mourners` and `woven_at` have an item for each of the news's hearings, in the same order. A
// thread has no `woven_at` while it's still loose. `waiting_calls` has each teller and listener
// that `send_word_from` has put off.
pub type Funeral {
  pub readonly news: News,
  pub readonly mourners: List<Mourner>,
  pub readonly procession: Procession = Procession {},
  pub readonly traffic: Traffic = Traffic(),
  pub readonly weave: Weave = Weave(),
  pub readonly woven_at: List<F32?>,
  pub readonly stirs: List<Stir> = List.filled(streets.all.size, Stir {}),
  leaps_made: Size = 0,
  waiting_calls: List<(Person, Person)> = [],
}
  // Those who have stepped out are just those who have heard, each in the place that they were
  // given.
  claim @mourners.size == @news.hearings.size and @woven_at.size == @mourners.size
  claim every turn in 0..@mourners.size { @mourners[turn].person == @news.hearings[turn].person }
  claim every mourner in @mourners { mourner.place() == @news.places.get(mourner.person) }
  claim every method { only_adds(old @news, @news) }
  // A thread that's no longer loose runs through the net, from a mourner's knot to their teller's.
  claim every turn in 0..@woven_at.size {
    @woven_at[turn] is none or is_tied_to_teller(@news, @weave, turn)
  }
  // The procession only spreads into lanes that have been yielded.
  claim @procession.radius <= procession.radius_with(@traffic.lanes_yielded)
  claim every method { keeps_holds(old @traffic.road, @traffic.road) }

spec fn is_tied_to_teller(news: News, weave: Weave, turn: Int) -> Bool {
  hearing = news.hearings[turn]
  news.hearings.get(hearing.teller_turn) is some(teller)
    and news.places.get(hearing.person) is some(place)
    and news.places.get(teller.person) is some(teller_place)
    and weave.ties(procession.mesh_of(place), procession.mesh_of(teller_place))
}

pub proof fn nobody_steps_out_before_hearing(funeral: Funeral) {
  claim every mourner in funeral.mourners { funeral.news.has_reached(mourner.person) }
}

pub fn Funeral.new() -> Funeral {
  var news = News(), mourners = List<Mourner>()
  for person in 0..people.retinue_size {
    invariant mourners.size == person and news.hearings.size == max(person, 1)
    invariant every turn in 0..news.hearings.size { news.hearings[turn].person == turn }
    invariant every turn in 0..person { mourners[turn].person == turn }
    invariant every mourner in mourners { mourner.place() == news.places.get(mourner.person) }

    // The widow told those who walk beside her, and each of the rest heard from the one in front.
    _ = news.tell(max(person - procession.row_size, people.widow), person)
    place = news.join(person) else panic("the retinue has heard")
    mourners.push(Mourner.of_retinue(person, place))
  }

  var funeral = Funeral { news, mourners, woven_at: List.filled(people.retinue_size, none) }
  funeral.weave_threads()
  funeral
}

pub fn Funeral.time(self) -> F32 { @procession.time }

// Where each mourner's knot is in the picture.
pub fn Funeral.knots(self) -> List<Vec2> { @mourners.map(mourner => mourner.knot(@procession)) }

// This is none for a bystander, and for someone whose thread is still flying to them.
pub fn Funeral.mourner_with_thread(self, person: Person) -> read Mourner? {
  turn = try @news.turns.get(person)
  if @mourners[turn].has_thread(@time()) { @mourners[turn] } else { none }
}

// Where to look for someone: midway between their feet and their knot, if they have one.
pub fn Funeral.spot_of(self, person: Person) -> Vec2 {
  turn = @news.turns.get(person) else return crowd.whereabouts(person, @time())
  (@mourners[turn].pose(@procession).at + @mourners[turn].knot(@procession)) / 2
}

pub fn Funeral.is_in_net(self, person: Person) -> Bool {
  claim result
    == (any mourner in @mourners { mourner.person == person and mourner.stage is :in_net(_, _) })

  @news.turns.get(person) is some(turn) and @mourners[turn].stage is :in_net(_, _)
}

pub fn Funeral.has_everyone_come(self) -> Bool {
  for person in 0..people.population {
    if people.role(person) != :stranger and not @is_in_net(person) { return false }
  }

  true
}

pub fn Funeral.step(edit self) {
  // Whatever the people and the traffic do, the procession's clock goes on by one tick.
  claim @traffic.road.now == old @traffic.road.now + 1
  claim identical(@procession.time, clock.seconds(@traffic.road.now))

  @traffic.step()
  yielded_radius = procession.radius_with(@traffic.lanes_yielded)
  before = @time()
  @procession = Procession {
    time: clock.seconds(@traffic.road.now),
    radius: min(@procession.radius + spreading_speed * tick_seconds, yielded_radius),
  }

  for edit mourner in @mourners { mourner.step(@procession, edit @traffic, edit @news) }
  for (teller, listener) in replace(edit @waiting_calls, []) { @send_word_from(teller, listener) }
  @spread_along_streets(before)
  @leap_between_streets()
  @weave_threads()
}

fn Funeral.tell(edit self, teller: Person, listener: Person) {
  claim if old @news.has_reached(teller) { @news.has_reached(listener) }

  if not @news.tell(teller, listener) { return }
  @mourners.push(Mourner(listener, @procession.time))
  @woven_at.push(none)
}

// Has the nearest person who knows call the news across to someone, however far away they are.
pub fn Funeral.send_word(edit self, listener: Person) {
  claim @news.has_reached(listener)

  if @news.has_reached(listener) { return }
  @call_across(@nearest_mourner(crowd.whereabouts(listener, @time())), listener)
}

// Has one person call the news across to another, as soon as their own thread has landed.
pub fn Funeral.send_word_from(edit self, teller: Person, listener: Person) {
  spec is_told = old (@mourner_with_thread(teller) is not none and not @news.has_reached(listener))
  claim if is_told { @news.teller_of(listener) == teller } else { @news == old @news }

  if @news.has_reached(listener) { return }
  if @mourner_with_thread(teller) is none {
    @waiting_calls.push((teller, listener))
  } else {
    @call_across(teller, listener)
  }
}

// The listener's whole street stirs.
fn Funeral.call_across(edit self, teller: Person, listener: Person) {
  @tell(teller, listener)
  from = crowd.whereabouts(listener, @time())
  @stirs[streets.street_of(listener)] = Stir { from, time: @time() }
}

fn Funeral.nearest_mourner(self, at: Vec2) -> Person {
  claim @news.has_reached(result)

  var nearest: Person = people.widow, least = F32.max_value()
  for mourner in @mourners {
    if not mourner.has_thread(@time()) { continue }
    distance = (mourner.pose(@procession).at - at).length()
    if distance < least { (nearest, least) = (mourner.person, distance) }
  }

  nearest
}

fn Funeral.spread_along_streets(edit self, before: F32) {
  for turn in reverse 0..@mourners.size {
    (teller, told_at) = (@mourners[turn].person, @mourners[turn].told_at)
    if told_at + gossip.longest_delay < before { break }
    for direction in [1, -1] {
      if not (before < told_at + gossip.delay(teller, direction) <= @time()) { continue }
      if gossip.listener(@news, teller, direction) is some(listener) { @tell(teller, listener) }
    }
  }
}

fn Funeral.leap_between_streets(edit self) {
  leap = gossip.leaps.get(@leaps_made) else return
  if @time() < leap.time { return }
  @leaps_made += 1
  if gossip.first_unaware(@news, leap.street) is some(friend) { @send_word(friend) }
}

fn Funeral.weave_threads(edit self) {
  for turn, hearing in @news.hearings {
    if @woven_at[turn] is not none { continue }
    :in_net(place, since) = @mourners[turn].stage else continue
    :in_net(teller_place, teller_since) = @mourners[hearing.teller_turn].stage else continue
    time = max(since, teller_since)
    @weave.add_thread(procession.mesh_of(place), procession.mesh_of(teller_place), time)
    @woven_at[turn] = time
  }
}

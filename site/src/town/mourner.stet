// Someone who has heard the news, and their walk from where they heard it to their place in the
// net.
import shading { Vec2, random, saturate, smoothstep, vec2 }
import ../rules/news { News, only_adds }
import ../rules/people { Person }
import ../rules/road { keeps_holds }
import ./clock { tick_seconds }
import ./crowd
import ./gossip { flight_seconds }
import ./procession { Procession, coffin_clearance, mesh_of }
import ./roundabout { Pose, kerb_radius, onward, outward }
import ./streets
import ./traffic { Traffic, has_crossing }

// Nobody crosses the ring until the coffin has.
const coffin_across_time: F32 = 21

pub type Stage =
  | taking_it_in
  // The next waypoint is the last in the list.
  | walking(waypoints: List<Vec2>)
  | at_kerb
  | crossing(to: Vec2)
  | falling_in(place: Size)
  | in_net(place: Size, since: F32)

// `told_at` is when the thread left their teller.
pub type Mourner {
  pub readonly person: Person,
  pub readonly told_at: F32,
  pub readonly stage: Stage,
  own_pose: Pose,
}

// They stroll on until the thread lands, so it flies to where they'll be by then.
pub fn Mourner.new(person: Person, time: F32) -> Mourner {
  Mourner {
    person,
    told_at: time,
    stage: :taking_it_in,
    own_pose: crowd.bystander(person).pose(time + flight_seconds),
  }
}

// One of those who have followed the coffin from the start.
pub fn Mourner.of_retinue(person: Person, place: Size) -> Mourner {
  own_pose = Procession {}.place(mesh_of(place))
  Mourner { person, told_at: -60, stage: :in_net(place, -60), own_pose }
}

// The place in the net that they're in, or are stepping into.
pub spec fn Mourner.place(self) -> Size? {
  match @stage {
    :falling_in(place) | :in_net(place, _) => place
    else => none
  }
}

// How much of the way their thread has flown from their teller, from 0 to 1.
pub fn Mourner.thread_flown(self, time: F32) -> F32 { saturate((time - @told_at) / flight_seconds) }

// Until they have it, they still look like a bystander, and can't tell anyone.
pub fn Mourner.has_thread(self, time: F32) -> Bool { @thread_flown(time) == 1 }

pub fn Mourner.pose(self, procession: Procession) -> Pose {
  if @stage is :in_net(place, _) { procession.place(mesh_of(place)) } else { @own_pose }
}

// Where their end of the thread is in the picture. It rises from their hand once they're in place.
pub fn Mourner.knot(self, procession: Procession) -> Vec2 {
  in_hand = vec2(0, -2.6)
  :in_net(place, since) = @stage else return @own_pose.at + in_hand
  risen = smoothstep(0, 2, procession.time - since)
  @pose(procession).at + in_hand.mix(procession.billow(mesh_of(place)), risen)
}

pub fn Mourner.step(edit self, procession: Procession, edit traffic: Traffic, edit news: News) {
  claim @person == old @person

  // A mourner only takes the place that the news gives them, and leaves everyone else's alone.
  claim if old (@place() == news.places.get(@person)) { @place() == news.places.get(@person) }
  claim every other: Person {
    other == @person or news.places.get(other) == (old news).places.get(other)
  }

  claim news.hearings == old news.hearings and only_adds(old news, news)

  // Nobody steps onto a crossing until the traffic has stopped for them.
  claim if @stage is :crossing(_) and old @stage is not :crossing(_) {
    has_crossing(traffic, @district(), 1)
  }

  claim keeps_holds(old traffic.road, traffic.road)
    and traffic.lanes_yielded >= old traffic.lanes_yielded
  claim traffic.road.now == old traffic.road.now

  match @stage {
    :taking_it_in => if procession.time > @told_at + 2 { @stage = :walking(@way_to_kerb()) }
    :walking(_) | :at_kerb if @is_beside_tail(procession, news) => @fall_in(edit news)
    :at_kerb | :crossing(_) if @own_pose.at.length() < procession.radius - 1 => @fall_in(edit news)
    :walking(_) => @walk(procession)
    :at_kerb => @wait_to_cross(procession, edit traffic)
    :crossing(to) => _ = @move_toward(to, @speed())
    :falling_in(place) => @catch_up(procession, place)
    :in_net(_, _) => {}
  }
}

// This is in meters a second. Everyone hurries, since the town is large and the afternoon short.
fn Mourner.speed(self) -> F32 { 5 + random(@person + 2) * 1.8 }

// Returns whether the mourner has arrived.
fn Mourner.move_toward(edit self, goal: Vec2, speed: F32) -> Bool {
  gap = goal - @own_pose.at
  (distance, stride) = (gap.length(), speed * tick_seconds)
  if distance <= stride {
    @own_pose.at = goal
    return true
  }

  heading = gap / distance
  @own_pose = Pose { at: @own_pose.at + heading * stride, heading }
  false
}

// ## From the street to the kerb

fn Mourner.district(self) -> Int { streets.all[streets.street_of(@person)].district }

// A point on this mourner's own line across their district's zebra crossing.
fn Mourner.on_crossing(self, radius: F32) -> Vec2 {
  bearing = roundabout.crossing_bearing(@district())
  outward(bearing) * radius + onward(bearing) * ((random(@person) - 0.5) * radius * 0.07)
}

// The way leads back along each street to its start, keeping to the same side.
fn Mourner.way_to_kerb(self) -> List<Vec2> {
  var street = streets.all[streets.street_of(@person)]
  if street.kind == :island { return [] }
  bystander = crowd.bystander(@person)
  side = bystander.aside / street.half_width * 0.8
  var along = bystander.along - bystander.range, way = List<Vec2>()
  loop {
    way.push(street.arc.point(max(along, 0), side * street.half_width))
    if along > 0 {
      along -= 12
      continue
    }

    junction = street.junction else break
    (street, along) = (streets.all[junction.street], junction.along)
  }

  way.push(@on_crossing(kerb_radius + 1 + random(@person + 1) * 6))
  way.reversed()
}

fn Mourner.walk(edit self, procession: Procession) {
  :walking(waypoints) = @stage else return
  goal = waypoints.last() else {
    @stage = :at_kerb
    return
  }

  has_arrived = @move_toward(goal, @speed())
  if has_arrived and edit @stage is :walking(remaining) { _ = remaining.pop() }
  @make_way(procession)
}

fn Mourner.wait_to_cross(edit self, procession: Procession, edit traffic: Traffic) {
  @make_way(procession)
  if procession.time < coffin_across_time { return }
  far_side = @on_crossing(procession.radius - 1.5)
  ticks = clock.ticks((far_side - @own_pose.at).length() / @speed()) + 5
  if traffic.ask_to_cross(@district(), ticks) { @stage = :crossing(far_side) }
}

// ## Into the net

// While the net is still coming up Harbour Street, people can step straight in behind it, as long
// as their place will be across the ring before the traffic has it back.
fn Mourner.is_beside_tail(self, now: Procession, news: News) -> Bool {
  last_moment = Procession { time: clock.seconds(traffic.gate_closes) - 1 }
  if now.time > last_moment.time { return false }
  mesh = mesh_of(news.knots.size)
  tail = now.place(mesh).at
  tail.length() > kerb_radius + 16
    and (tail - @own_pose.at).length() < 24
    and last_moment.place(mesh).at.length() < last_moment.radius
}

fn Mourner.fall_in(edit self, edit news: News) {
  @stage = :falling_in(news.join(@person) else panic("a mourner has heard, and joins only once"))
}

// Someone who is already across waits for their place to be paid out, on their side of the road.
pub fn Mourner.is_waiting_for_place(self, procession: Procession) -> Bool {
  @stage is :falling_in(place)
    and @own_pose.at.length() < procession.radius
    and not procession.is_paid_out(mesh_of(place))
}

fn Mourner.catch_up(edit self, procession: Procession, place: Size) {
  goal = procession.place(mesh_of(place)).at
  if not @is_waiting_for_place(procession) and @move_toward(goal, @speed() * 1.4) {
    @stage = :in_net(place, procession.time)
  } else {
    @make_way(procession)
  }
}

fn Mourner.make_way(edit self, procession: Procession) {
  coffin = procession.coffin().at
  away = @own_pose.at - coffin
  if away.length() < coffin_clearance {
    @own_pose.at = coffin + away.normalize_or_zero() * coffin_clearance
  }
}

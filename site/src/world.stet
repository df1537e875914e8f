// The funeral as one viewer sees it.
import shading { Vec2, random }
import ./camera { Camera, Clearing, Shot }
import ./picture/light { View }
import ./rules/album { Album }
import ./rules/news { only_adds }
import ./rules/people { Person, Subject }
import ./touch
import ./town/clock { tick_seconds }
import ./town/funeral { Funeral }
import ./town/gossip
import ./words/cards { Card }

// A hidden tab gets no frames, and the afternoon waits for it.
const longest_frame: F32 = 0.26

// Points are in the window's pixels.
pub type Request =
  | drag(from: Vec2, to: Vec2, scale: F32)
  | zoom(scale: F32)
  | frame(Shot)
  | touch(Vec2)
  | follow(Person)
  | open_link(Subject)
  | tell(teller: Person, listener: Person)
  | look_away
  | hear_memory
  | tell_far_street

// What the page shows around the picture.
pub data Status {
  shot: Shot = :tour,
  can_zoom_in: Bool = true,
  can_zoom_out: Bool = true,
  knots: Int = people.retinue_size,
  on_their_way: Int = 0,
  has_everyone_come: Bool = false,
  card: Card? = none,
  album: Album = Album(),
}

// `awaited` is someone whose card will open as soon as they have heard.
pub type World {
  pub readonly funeral: Funeral = Funeral(),
  pub readonly camera: Camera = Camera(),
  pub readonly subject: Subject? = none,
  pub readonly album: Album = Album(),
  awaited: Person? = none,
  unspent_seconds: F32 = tick_seconds / 2,
}
  // No memory is listed before the news has reached its person, and every card's memory is listed.
  claim every person in @album.opened { @funeral.news.has_reached(person) }
  claim if @subject is some(:person(person)) { @album.opened.has(person) }

pub fn World.new() -> World { World {} }

pub fn World.resize(edit self, window: Vec2) { @camera.resize(window) }

pub fn World.set_clearing(edit self, clearing: Clearing) { @camera.clearing = clearing }

pub fn World.advance(edit self, seconds: F32) {
  @unspent_seconds += min(seconds, longest_frame)
  while @unspent_seconds >= tick_seconds {
    @unspent_seconds -= tick_seconds
    @step()
  }
}

fn World.step(edit self) {
  before = @camera.aim(@funeral)
  @funeral.step()
  @camera.move(before, @camera.aim(@funeral), tick_seconds)
  @show_awaited()
}

pub fn World.handle(edit self, request: Request) {
  match request {
    :drag(from, to, scale) => @camera.drag(from, to, scale)
    :zoom(scale) => @camera.zoom(scale)
    :frame(shot) => @camera.shot = shot
    :touch(pixel) => @touch(pixel)
    :follow(person) => @follow(person)
    :open_link(subject) => @open_link(subject)
    :tell(teller, listener) => {
      @funeral.send_word_from(teller, listener)
      @follow(listener)
    }
    :look_away => @show(none)
    :hear_memory => @hear_memory()
    :tell_far_street => @tell_far_street()
  }
}

pub fn World.view(self) -> View {
  View { camera: @camera.rectangle(), pixel: @camera.meters_per_pixel(), time: @funeral.time() }
}

// Opens a card, or closes it. The picture stops following anyone else.
fn World.show(edit self, subject: Subject?) {
  proved require if subject is some(:person(person)) { @funeral.news.has_reached(person) }

  (@subject, @awaited) = (subject, none)
  if subject is some(:person(person)) { @album.add(person) }
  if @camera.shot is :follow(person) and subject != :person(person) { @camera.shot = :free }
}

fn World.follow(edit self, person: Person) {
  (@awaited, @camera.shot) = (person, :follow(person))
  @show_awaited()
}

fn World.show_awaited(edit self) {
  if @awaited is some(person) and @funeral.news.has_reached(person) { @show(:person(person)) }
}

// Nobody has a card before they've heard, so a link tells them, as a touch would.
fn World.open_link(edit self, subject: Subject) {
  claim @subject == subject and @awaited is none
  claim match subject {
    :fisherman => @camera.shot == :fish and @album == old @album
    :person(person) => @camera.shot == :follow(person) and @album.opened.has(person)
  }

  // The afternoon carries on, and a link to someone who has heard changes nothing in the town.
  claim @funeral.traffic.road.now == old @funeral.traffic.road.now
  claim only_adds(old @funeral.news, @funeral.news)
  claim (old @album.opened).is_prefix_of(@album.opened)
  spec is_news = subject is :person(person) and not old @funeral.news.has_reached(person)
  claim is_news or identical(@funeral, old @funeral)

  match subject {
    :fisherman => {
      @show(subject)
      @camera.shot = :fish
    }
    :person(person) => {
      @funeral.send_word(person)
      @follow(person)
    }
  }
}

fn World.touch(edit self, pixel: Vec2) {
  subject = touch.subject_at(@funeral, @camera.place_under(pixel), @view())
  if subject is some(:person(person)) { @funeral.send_word(person) }
  @show(subject)
}

fn World.hear_memory(edit self) {
  knots = @album.worth_reading(@funeral.news.knots)
  place = (random(@funeral.traffic.road.now) * F32(knots.size)).to_int_clamped(0, knots.size - 1)
  @show(:person(knots[place]))
  @camera.shot = :tour
}

fn World.tell_far_street(edit self) {
  person = gossip.farthest_unaware(@funeral.news) else return
  @funeral.send_word(person)
  @show(:person(person))
  @camera.shot = :street(@funeral.spot_of(person))
}

pub fn World.status(self) -> Status {
  // The tally counts those who are walking in the net, and everyone else who has heard.
  claim result.knots == @funeral.mourners.count(mourner => mourner.stage is :in_net(_, _))
  claim result.knots + result.on_their_way == @funeral.news.hearings.size
  claim result.has_everyone_come == (every person: Person {
    people.role(person) == :stranger or @funeral.is_in_net(person)
  })

  knots = @funeral.mourners.count(mourner => mourner.stage is :in_net(_, _))
  Status {
    shot: @camera.shot,
    can_zoom_in: @camera.span > camera.closest_span + 1,
    can_zoom_out: @camera.span < @camera.widest_span() - 1,
    knots,
    on_their_way: @funeral.mourners.size - knots,
    has_everyone_come: @funeral.has_everyone_come(),
    card: @card(),
    album: @album,
  }
}

fn World.card(self) -> Card? {
  match try @subject {
    :fisherman => cards.of_fisherman()
    :person(person) => cards.of_person(@funeral.news, person)
  }
}

// The turns through which the news came to whoever was touched, starting with their own.
pub fn World.lineage(self) -> List<Size> {
  some(:person(person)) = @subject else return []
  @funeral.news.lineage(@funeral.news.turns.get(person) else return [])
}

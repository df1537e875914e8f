// How the word travels by itself: from friend to friend along a street, and now and then from one
// street to another. This only proposes who tells whom, and the News decides.
import shading { random }
import ../rules/news { News }
import ../rules/people { Person, friend_spacing }
import ./streets

// A person can call to anyone within this many meters along their street.
const earshot: F32 = 24

// How long a thread takes to fly from a teller to a listener.
pub const flight_seconds: F32 = 0.7

pub const longest_delay: F32 = 2.6

// How many seconds after being told someone passes it on, up the street (1) or down it (-1).
pub fn delay(person: Person, direction: Int) -> F32 {
  shading.mix(flight_seconds, longest_delay, random(person * 2 + direction))
}

// A friend of his who hasn't heard, in one direction along the teller's street. The word usually
// skips the nearest, so that it spreads as a tree and not as a single chain.
pub fn listener(news: News, teller: Person, direction: Int) -> Person? {
  street = streets.all[streets.street_of(teller)]
  people_per_meter = F32(street.end_person - street.first_person) / street.arc.length
  var unaware = List<Person>()
  for distance in 1..=(earshot * people_per_meter).to_int_clamped() {
    neighbor = teller + distance * direction
    if street.first_person <= neighbor < street.end_person and is_unaware_friend(news, neighbor) {
      unaware.push(neighbor)
    }
  }

  unaware.get(unaware.size / 2)
}

fn is_unaware_friend(news: News, person: Person) -> Bool {
  people.role(person) == :friend and not news.has_reached(person)
}

// The friend who is nearest to the start of a street, of those who haven't heard.
pub fn first_unaware(news: News, street: Size) -> Person? {
  for person in streets.all[street].first_person..streets.all[street].end_person {
    if is_unaware_friend(news, person) { return person }
  }

  none
}

pub data Leap { street: Size, time: F32 }

// When the word reaches each street, if nobody has carried it there. It comes quickly to the near
// ones, and so slowly to the far ones that they're left for the viewer to tell.
pub const leaps: List<Leap> = schedule()

fn schedule() -> List<Leap> {
  order = List.filled_by(streets.all.size, k => k).sorted_by(street => remoteness(street))
  List.filled_by(order.size, k => {
    Leap { street: order[k], time: 0.3 + F32(k) * 2.4 + F32(k).powi(4) * 0.00002 }
  })
}

fn remoteness(number: Size) -> Int {
  if number == streets.harbour_street { return 0 }
  arc = streets.all[number].arc
  at = arc.point(arc.length / 3, 0)
  (at.length() + (at - shading.vec2(-100, 0)).length()).to_int_clamped()
}

// Someone in the middle of a street beyond the plaza. It's the farthest of those where fewest have
// heard.
pub fn farthest_unaware(news: News) -> Person? {
  var heard = List.filled(streets.all.size, 0)
  for hearing in news.hearings[people.retinue_size..] {
    heard[streets.street_of(hearing.person)] += 1
  }

  for leap in leaps.reversed().sorted_by(leap => heard[leap.street]) {
    street = streets.all[leap.street]
    if street.kind is :island | :plaza { continue }
    for person in (street.first_person + street.end_person) / 2..street.end_person {
      if not news.has_reached(person) { return person }
    }
  }

  none
}

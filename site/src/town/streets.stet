// The streets where people walk. There's a district between each two avenues. Its market runs out
// from a zebra crossing, with lanes to each side, and its plaza lies along the ring.
import math { pi, tau }
import shading { Vec2, direction, random, vec2 }
import ../rules/people
import ./roundabout { avenue_count, outward }

pub const plaza_radius: F32 = 102
pub const lanes_per_market = 8
pub const streets_per_district = 5 + lanes_per_market

// The procession comes up this one, and its people leave the middle of it clear.
pub const harbour_street = 0
pub const clear_half_width: F32 = 10.5

// `crowding` is in proportion to the people on each square meter.
pub table Kind | crowding: F32 {
  market       | 0.5
  plaza        | 0.52
  pavement     | 0.42
  lane         | 0.33
  island       | 0.06
}

// An arc of a circle, which turns by `curve` radians in each meter.
pub data Arc { start: Vec2, angle: F32, curve: F32 = 0, length: F32 }

pub fn Arc.heading(self, along: F32) -> Vec2 { direction(@angle + @curve * along) }

pub fn Arc.point(self, along: F32, aside: F32) -> Vec2 {
  chord = if @curve == 0 { along } else { 2 * (@curve * along / 2).sin() / @curve }
  @start + @heading(along / 2) * chord + @heading(along).perpendicular() * aside
}

// Where a street starts from another, which is one step nearer to the crossing.
pub data Junction { street: Size, along: F32 }

// The people in a street have the numbers from `first_person` up to `end_person`, in order along
// it.
pub data Street {
  kind: Kind,
  district: Int,
  arc: Arc,
  half_width: F32,
  junction: Junction? = none,
  first_person: Int = 0,
  end_person: Int = 0,
}

pub const all: List<Street> = with_people(lay_out())

fn lay_out() -> List<Street> {
  var streets = List<Street>()
  for district in 0..avenue_count {
    market_number = streets.size
    streets.push(market(district))
    for k in 0..lanes_per_market { streets.push(lane(market(district), market_number, k)) }
    for side in [F32(-1), 1] {
      streets.push(plaza(district, side))
      junction = Junction { street: streets.size - 1, along: plaza(district, side).arc.length }
      streets.push(pavement(district, side, junction))
    }
  }

  walk = Arc { start: vec2(-19, 0), angle: pi / 2, curve: -1.0 / 19.0, length: tau * 19 }
  streets.push(Street { kind: :island, district: 0, arc: walk, half_width: 7 })
  streets
}

fn market(district: Int) -> Street {
  bearing = roundabout.crossing_bearing(district)
  curve = if district == 0 { 0 } else { (random(district + 3) - 0.5) * 0.003 }
  arc = Arc { start: outward(bearing) * plaza_radius, angle: pi - bearing, curve, length: 225 }
  Street { kind: :market, district, arc, half_width: if district == 0 { 17 } else { 8 } }
}

fn lane(market: Street, market_number: Size, k: Int) -> Street {
  side = F32(k % 2 * 2 - 1)
  along = 32 + F32(k / 2) * 45 + random(market_number + k) * 14
  start = market.arc.point(along, side * market.half_width)
  var arc = Arc {
    start,
    angle: market.arc.angle + market.arc.curve * along + side * pi / 2,
    curve: side * (0.75 + random(market_number + k + 100) * 0.4) / start.length(),
    length: 0,
  }

  while distance_to_avenue(arc.point(arc.length, 0)) > 15 { arc.length += 1 }
  junction = Junction { street: market_number, along }
  Street { kind: :lane, district: market.district, arc, half_width: 3.2, junction }
}

fn plaza(district: Int, side: F32) -> Street {
  radius: F32 = 90
  gap = if district == 0 { clear_half_width + 2 } else { 0 }
  bearing = roundabout.crossing_bearing(district) + side * gap / radius
  arc = Arc {
    start: outward(bearing) * radius,
    angle: pi - bearing - side * pi / 2,
    curve: -side / radius,
    length: 40 - gap,
  }

  Street { kind: :plaza, district, arc, half_width: plaza_radius - radius }
}

fn pavement(district: Int, side: F32, junction: Junction) -> Street {
  bearing = roundabout.crossing_bearing(district) + side * pi / F32(avenue_count)
  start = outward(bearing) * 88 - roundabout.onward(bearing) * (side * 13)
  arc = Arc { start, angle: pi - bearing, length: 240 }
  Street { kind: :pavement, district, arc, half_width: 3.2, junction }
}

// How far a place is from the middle of the nearest avenue.
pub fn distance_to_avenue(at: Vec2) -> F32 {
  between = tau / F32(avenue_count)
  (shading.modulo(roundabout.bearing_of(at), between) - between / 2).sin().abs() * at.length()
}

fn Street.room(self) -> F64 {
  walkable = if @half_width > 15 { @half_width - clear_half_width } else { @half_width }
  F64(@arc.length * walkable * @kind.crowding)
}

fn with_people(take streets: List<Street>) -> List<Street> {
  per_room = F64(people.population - people.retinue_size) / streets.sum(street => street.room())
  var room = 0.0, next = people.retinue_size
  for edit street in streets {
    room += street.room()
    street.first_person = next
    next = people.retinue_size + (room * per_room).round().to_int_clamped()
    street.end_person = next
  }

  streets
}

// The family and the band count as being from Harbour Street.
pub fn street_of(person: people.Person) -> Size {
  all.partition_point(street => street.end_person <= person)
}

// People going about their afternoon. The time alone says where each one is, so the GPU can move
// them all, while the CPU can still ask about any one.
import shading { Vec2, clamp, random, sign, smoothstep }
import ../rules/people { Person }
import ./roundabout { Pose }
import ./streets { Arc }

// A bystander strolls up to `range` meters each way from their spot in the street. A trader has no
// range, and stays put.
pub data Bystander { street: u32, arc: Arc, along: F32, aside: F32, range: F32, phase: F32 }

pub fn bystander(person: Person) -> Bystander {
  number = streets.street_of(person)
  street = streets.all[number]
  rank = F32(person - street.first_person) / F32(street.end_person - street.first_person)
  clear = if number == streets.harbour_street { streets.clear_half_width } else { 0 }
  across = random(person * 4) * 2 - 1
  range = if random(person * 4 + 1) < 0.22 { 0 } else { 5 + random(person * 4 + 2) * 12 }
  along = rank * street.arc.length
  Bystander {
    street: u32(number),
    arc: street.arc,
    along,
    aside: sign(across) * clear + across * (street.half_width - clear),
    range: min(range, min(along, street.arc.length - along)),
    phase: random(person * 4 + 3) * 100,
  }
}

pub fn Bystander.is_walking(self) -> Bool { @range > 1 }

pub fn Bystander.pose(self, time: F32) -> Pose {
  swing = @phase + time * (1 + @phase * 0.006) / max(@range, 4) * 1.3

  // The arcsine flattens a swing into a steady walk, with a short slowing at each turn.
  stroll = if @is_walking() { (swing.sin() * 0.97).asin() / 1.33 } else { 0 }
  along = @along + @range * stroll
  Pose { at: @arc.point(along, @aside), heading: @arc.heading(along) * sign(swing.cos()) }
}

pub fn whereabouts(person: Person, time: F32) -> Vec2 { bystander(person).pose(time).at }

// When word lands in a street, a wave of white handkerchiefs runs along it.
pub data Stir { from: Vec2 = Vec2.zero(), time: F32 = -1000 }

// How strongly someone in the street is waving, from 0 to 1.
pub fn Stir.strength(self, at: Vec2, now: F32) -> F32 {
  since_wave = now - @time - 0.5 - (at - @from).length() / 16
  smoothstep(0, 0.5, since_wave) * smoothstep(5, 3.5, since_wave)
}

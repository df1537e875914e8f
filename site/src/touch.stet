// What the viewer means by touching a point of the picture.
import shading { Vec2, vec2 }
import ./picture/coffin
import ./rules/people { Person }
import ./town/crowd
import ./town/funeral { Funeral }

pub type Subject = fisherman | person(Person)

const chest = vec2(F32(0), -1.2)

// A touch finds whoever is nearest, if they're within `reach` meters.
pub fn subject_at(funeral: Funeral, at: Vec2, reach: F32) -> Subject? {
  if coffin.covers(coffin.pose(funeral.procession), at) { return :fisherman }

  var nearest: Subject? = none, least = reach
  for person in 0..people.population {
    distance = distance_to(funeral, person, at)
    if distance < least { (nearest, least) = (Subject.person(person), distance) }
  }

  nearest
}

// A knot is small and is likelier to be meant, so it counts as nearer than it is.
fn distance_to(funeral: Funeral, person: Person, at: Vec2) -> F32 {
  turn = funeral.news.turns.get(person)
    else return (crowd.whereabouts(person, funeral.time()) + chest - at).length()
  mourner = funeral.mourners[turn]
  to_knot = (mourner.knot(funeral.procession) - at).length()
  min(to_knot / 2, (mourner.pose(funeral.procession).at + chest - at).length())
}

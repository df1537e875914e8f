// What the viewer means by touching a point of the picture.
import shading { Vec2, vec2 }
import ./picture/coffin
import ./picture/light { View }
import ./picture/throng
import ./rules/people { Person, Subject }
import ./town/crowd
import ./town/funeral { Funeral }

const fingertip_pixels: F32 = 14
const chest = vec2(F32(0), -1.2)

// No part of anyone is painted this many meters from their feet.
const figure_reach: F32 = 5

// A touch finds what's painted under it, and if that's only the ground, what's nearest.
pub fn subject_at(funeral: Funeral, at: Vec2, view: View) -> Subject? {
  bier = coffin.pose(funeral.procession)
  if coffin.is_painted_at(bier, at, funeral.traffic.road.now, view) { return :fisherman }
  if knot_at(funeral, at, view) is some(person) { return :person(person) }
  if figure_at(funeral, at, view) is some(person) { return :person(person) }
  if coffin.is_near(bier, at) { return :fisherman }
  :person(try nearest_person(funeral, at, max(fingertip_pixels * view.pixel, 1.4)))
}

// A knot includes its halo, and a few pixels more.
fn knot_at(funeral: Funeral, at: Vec2, view: View) -> Person? {
  var nearest: Person? = none, least = 0.3 + 5 * view.pixel
  for mourner in funeral.mourners {
    if not mourner.has_thread(view.time) { continue }
    distance = (mourner.knot(funeral.procession) - at).length()
    if distance < least { (nearest, least) = (mourner.person, distance) }
  }

  nearest
}

// Whoever is farthest south is in front.
fn figure_at(funeral: Funeral, at: Vec2, view: View) -> Person? {
  var in_front: Person? = none, farthest_south = -F32.max_value()
  for person in 0..people.population {
    feet = feet_of(funeral, person)
    if feet.y < farthest_south or (at - feet).length() > figure_reach { continue }
    if throng.figure_of(funeral, person, view).picture(at - feet, view).is_solid() {
      (in_front, farthest_south) = (person, feet.y)
    }
  }

  in_front
}

fn feet_of(funeral: Funeral, person: Person) -> Vec2 {
  mourner =
    funeral.mourner_with_thread(person) else return crowd.whereabouts(person, funeral.time())
  mourner.pose(funeral.procession).at
}

fn nearest_person(funeral: Funeral, at: Vec2, reach: F32) -> Person? {
  var nearest: Person? = none, least = reach
  for person in 0..people.population {
    distance = distance_to(funeral, person, at)
    if distance < least { (nearest, least) = (person, distance) }
  }

  nearest
}

// A knot is small and is likelier to be meant, so it counts as nearer than it is.
fn distance_to(funeral: Funeral, person: Person, at: Vec2) -> F32 {
  to_chest = (feet_of(funeral, person) + chest - at).length()
  mourner = funeral.mourner_with_thread(person) else return to_chest
  min(to_chest, (mourner.knot(funeral.procession) - at).length() / 2)
}

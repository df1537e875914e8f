// The people and places that tests aim at.
import shading { Vec2, vec2 }
import ../picture/coffin
import ../rules/lots
import ../rules/people { Person }
import ../town/crowd
import ../town/streets { Street }
import ../world { World }

// Its people stand well apart, in the middle of the first screen.
pub const island: Street =
  streets.all.first_where(street => street.kind == :island) else panic("there's an island")

// A friend on the island, and their companion.
pub fn a_pair() -> (Person, Person) {
  var friend = island.first_person
  while lots.companion(friend) is none { friend += 1 }
  (friend, lots.companion(friend) else panic("they have one"))
}

// This is from the feet of someone of the usual size.
pub const up_to_chest = vec2(F32(0), -1.2)

pub fn chest_of(world: World, bystander: Person) -> Vec2 {
  crowd.whereabouts(bystander, world.funeral.time()) + up_to_chest
}

// A place on the fish's red side.
pub fn fish_side(world: World) -> Vec2 { world.funeral.procession.coffin().at - vec2(0, 10) }

// Places all over the fish, its bier and its bearers.
pub fn fish_places(world: World) -> List<Vec2> {
  bier = coffin.pose(world.funeral.procession)
  coffin.painted_points(bier, world.funeral.traffic.road.now, world.view())
}

// Someone's feet, their knot, and the four sides of the ring round it when that's widest.
pub fn marked_places(world: World, person: Person) -> List<Vec2>? {
  mourner = try world.funeral.mourner_with_thread(person)
  knot = mourner.knot(world.funeral.procession)
  radius = (0.16 + world.camera.meters_per_pixel() * 1.6) * 7.1
  ring = [vec2(radius, 0), vec2(-radius, 0), vec2(0, radius), vec2(0, -radius)].map(at => knot + at)
  ring + [knot, mourner.pose(world.funeral.procession).at]
}

// Where the coffin is, and where each place in the net is. The coffin comes up Harbour Street,
// crosses the ring and circles the island. The net trails behind it, and coils inward once it's a
// lap long.
import shading { Vec2, clamp, mix, smoothstep, vec2 }
import ./roundabout { Pose, onward, outward }
import ./traffic

// The figure is laid out at the size that it has once the traffic has yielded all it will.
pub const full_radius: F32 = radius_with(traffic.lanes_for_net)
const coffin_radius: F32 = 50.5
const pace: F32 = 3.6
const turn_half_length: F32 = 14

// The coffin starts this many meters before its turn round the island.
const distance_to_turn: F32 = 72

// Between these distances behind the coffin, the net slants in from its outer coil to its inner
// one, so that it doesn't catch up with its own head.
const outer_coil_end: F32 = 235
const inner_coil_start: F32 = 288

// Partway along that slant, the rows begin to be spread round more of the circle.
const tightening: F32 = 268

// Everyone who knew him fits in two coils, which end this far behind the coffin and leave the black
// star clear. Any strangers make the net longer, and it then winds into the middle.
const last_friend: F32 = 460

// Nobody comes nearer than this to the middle of the coffin.
pub const coffin_clearance: F32 = 9

// The places in a row are in every other column, and each row is offset from the last, as the knots
// of a net are.
pub const row_size = 8
pub const column_count = 2 * row_size

pub data Mesh { row: Int, column: Int }

pub fn mesh_of(place: Int) -> Mesh {
  row = place / row_size
  Mesh { row, column: place % row_size * 2 + row % 2 }
}

pub fn place_of(mesh: Mesh) -> Int { mesh.row * row_size + mesh.column / 2 }

pub proof fn each_place_has_its_own_mesh(place: Size) {
  claim place_of(mesh_of(place)) == place and 0 <= mesh_of(place).column < column_count
}

// How far out the people's ground goes, when it includes this many lanes.
pub fn radius_with(lanes: Int) -> F32 {
  roundabout.island_radius + roundabout.lane_width * F32(lanes)
}

// The procession at one moment. Once it's across the ring, all of it is within `radius`.
pub data Procession { time: F32 = 0, radius: F32 = roundabout.island_radius }

// The coffin's place depends on nothing that could hold it up.
pub fn Procession.coffin(self) -> Pose { @pose(0, 0) }

// Where the person who has this part of the net walks.
pub fn Procession.place(self, mesh: Mesh) -> Pose {
  (behind, across) = (distance_behind(mesh), share_across(mesh))
  looseness = smoothstep(25, 65, behind)
  half_width = mix(
    8.5,
    10.6 + (behind * 0.11 - @time * 0.5).sin() * 0.9 * breeze(behind),
    looseness,
  ) * mix(1, 0.5, smoothstep(last_friend, last_friend + 55, behind))
  sway = (behind * 0.07 - @time * 0.7).sin() * 1.2 * looseness * breeze(behind)
  bow = (1 - across * across) * (1.2 + (behind * 0.09 - @time * 0.6).sin()) * looseness

  // The family and the band walk in chevrons, so that one doesn't hide the next.
  chevron = (across.abs() - 1) * 6 * (1 - looseness)
  @pose(behind + bow + chevron, across * half_width + sway)
}

// Where that person's knot is in the picture, measured from their feet. The net flies over their
// heads, and the sea breeze sends swells along it.
pub fn Procession.billow(self, mesh: Mesh) -> Vec2 {
  (behind, across) = (distance_behind(mesh), share_across(mesh))
  swell = (behind * 0.13 - @time * 1.1 + across * 1.3).sin()
  gust = (behind * 0.043 + @time * 0.37).sin() * 0.5 + 0.5
  belly = smoothstep(20, 55, behind) * (1 - across * across * 0.65) * (0.8 + gust) * breeze(behind)
  lift = 3.9 + (1.1 + swell) * belly * 1.5

  // Its outer edge fans out over the traffic.
  fan = (across + 0.6) * smoothstep(35, 75, behind) * smoothstep(295, 230, behind)
    * (2.6 + gust * 2.4)
  sideways = @pose(behind, 0).heading.perpendicular()
  sideways * fan + vec2((behind * 0.1 - @time * 0.9).cos() * belly * 1.2, -lift)
}

// Where a place's knot is in the picture, once it has risen from its person's hand.
pub fn Procession.resting_knot(self, mesh: Mesh) -> Vec2 { @place(mesh).at + @billow(mesh) }

// The inner coil is sheltered, or its closer rows would fold over each other.
fn breeze(behind: F32) -> F32 { mix(1, 0.35, smoothstep(outer_coil_end, 300, behind)) }

// The family and the band have the first four rows, and more room.
fn distance_behind(mesh: Mesh) -> F32 { 24 + F32(mesh.row) * 1.5 + F32(min(mesh.row, 4)) * 2.2 }

// This goes from -1 at one edge of the net to 1 at the other.
fn share_across(mesh: Mesh) -> F32 { F32(mesh.column) * 2 / F32(column_count - 1) - 1 }

fn Procession.coffin_past_turn(self) -> F32 { @time * pace - distance_to_turn }

// How far a part of the procession has gone since it turned to circle the island.
fn Procession.past_turn(self, behind: F32) -> F32 {
  // A tighter coil has to sweep through more of the circle to be as long.
  swept = behind + ramp(behind - tightening, 30) * 0.5 + ramp(behind - last_friend - 33, 25) * 3.5
  @coffin_past_turn() - swept
}

// Whether a place is ready for its person.
pub fn Procession.is_paid_out(self, mesh: Mesh) -> Bool {
  @coffin_past_turn() - distance_to_pay_out(distance_behind(mesh)) >= turn_half_length
}

// How far the coffin has to go to pay out this much of the net. This sets when people join, and its
// figures aren't meant to match `past_turn`'s: they're those of an earlier shape of the net, kept
// so that the afternoon has the same course. All that the shape needs is that a place has come
// round the turn by the time it's paid out, which a test checks.
fn distance_to_pay_out(length: F32) -> F32 {
  // The net comes out at the coffin's pace, then at half of that, and then at a fifth.
  (half_pace_from, fifth_pace_from) = (F32(268), F32(428))
  length + ramp(length - half_pace_from, 30) + ramp(length - fifth_pace_from, 25) * 3
}

fn Procession.pose(self, behind: F32, aside: F32) -> Pose {
  coil = coffin_radius
    - smoothstep(outer_coil_end, inner_coil_start, behind) * 24
    - smoothstep(last_friend, last_friend + 50, behind) * 18.5

  // Before the turn, a step goes toward the island. After it, a step goes round.
  past_turn = @past_turn(behind)
  turned = clamp(past_turn / turn_half_length * 0.5 + 0.5, 0, 1)
  bearing = ramp(past_turn, turn_half_length) / coffin_radius
  (out, on) = (outward(bearing), onward(bearing))
  heading = (on * turned - out * (1 - turned)).normalize_or_zero()
  squeeze = mix(0.72, 1, smoothstep(0, 35, past_turn.abs()))
  at = out * (coil + ramp(-past_turn, turn_half_length))
    + heading.perpendicular() * (aside * squeeze)
  Pose { at: at * (@radius / full_radius), heading }
}

// This is max(x, 0), with its corner rounded off from -ease to ease.
fn ramp(x: F32, ease: F32) -> F32 {
  if x.abs() >= ease { max(x, 0) } else { (x + ease) * (x + ease) / (4 * ease) }
}

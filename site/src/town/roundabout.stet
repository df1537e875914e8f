// The plan of the roundabout and its avenues. Places are in meters from the middle of the island,
// with y running south. A *bearing* is an angle from due west, in the direction that traffic
// circles.
import math { tau }
import shading { Vec2, exp, vec2 }

pub const lane_count = 7
pub const sector_count = 60
pub const avenue_count = 5
pub const sectors_per_avenue = sector_count / avenue_count

// Each avenue has two lanes each way, of this many cells.
pub const avenue_length = 68

pub const lane_width: F32 = 3.6
pub const island_radius: F32 = 50
pub const kerb_radius: F32 = island_radius + lane_width * F32(lane_count)
pub const avenue_half_width: F32 = 8.4
pub const sector_angle: F32 = tau / F32(sector_count)

pub fn outward(bearing: F32) -> Vec2 { vec2(-bearing.cos(), bearing.sin()) }
pub fn onward(bearing: F32) -> Vec2 { vec2(bearing.sin(), bearing.cos()) }
pub fn bearing_of(at: Vec2) -> F32 { at.y.atan2(-at.x) }

// Zebra crossings and avenues take turns round the ring, starting with a crossing in the west.
pub fn crossing_bearing(crossing: Int) -> F32 { F32(crossing) * tau / F32(avenue_count) }
pub fn avenue_bearing(avenue: Int) -> F32 { (F32(avenue) + 0.5) * tau / F32(avenue_count) }

// The ring's lanes count from the island. An avenue's count from its middle, and its steps from the
// ring.
pub type Lane = Int where 0 <= it < lane_count
pub type Sector = Int where 0 <= it < sector_count
pub type Avenue = Int where 0 <= it < avenue_count
pub type AvenueLane = Int where 0 <= it < 2
pub type Step = Int where 0 <= it < avenue_length

pub type Cell =
  | ring(lane: Lane, sector: Sector)
  | inbound(avenue: Avenue, lane: AvenueLane, step: Step)
  | outbound(avenue: Avenue, lane: AvenueLane, step: Step)

const ring_cells = lane_count * sector_count
pub const cell_count = ring_cells + avenue_count * 4 * avenue_length

// The number by which a Road knows this cell.
pub fn Cell.number(self) -> Size {
  match self {
    :ring(lane, sector) => lane * sector_count + sector
    :inbound(avenue, lane, step) => ring_cells + (avenue * 4 + lane) * avenue_length + step
    :outbound(avenue, lane, step) => ring_cells + (avenue * 4 + 2 + lane) * avenue_length + step
  }
}

pub proof fn each_cell_has_its_own_number(a: Cell, b: Cell) {
  claim a.number() < cell_count
  claim if a != b { a.number() != b.number() }
}

pub fn all_cells() -> List<Cell> {
  var cells = List.filled_by(ring_cells, k => Cell.ring(k / sector_count, k % sector_count))
  for avenue in 0..avenue_count {
    for lane in 0..2 {
      for step in 0..avenue_length {
        cells.push(:inbound(avenue, lane, step))
        cells.push(:outbound(avenue, lane, step))
      }
    }
  }

  cells
}

pub fn numbers_across(sector: Int) -> List<Size> {
  List.filled_by(lane_count, lane => Cell.ring(lane, sector.floor_mod(sector_count)).number())
}

pub fn numbers_along(lane: Int) -> List<Size> {
  List.filled_by(sector_count, sector => Cell.ring(lane, sector).number())
}

// Where something is, and the direction that it faces.
pub data Pose { at: Vec2, heading: Vec2 }

pub fn Cell.pose(self) -> Pose {
  match self {
    :ring(lane, sector) => {
      bearing = F32(sector) * sector_angle
      radius = island_radius + (F32(lane) + 0.5) * lane_width
      Pose { at: outward(bearing) * radius, heading: onward(bearing) }
    }
    :inbound(avenue, lane, step) => avenue_pose(avenue, lane, step, 1)
    :outbound(avenue, lane, step) => avenue_pose(avenue, lane, step, -1)
  }
}

// Ghana drives on the right. The lanes splay as they near the ring, so that they meet it at a
// slant.
fn avenue_pose(avenue: Int, lane: Int, step: Int, side: F32) -> Pose {
  (along, across) = (outward(avenue_bearing(avenue)), onward(avenue_bearing(avenue)))
  splay = (1.4 + F32(lane) * 2.2) * exp(F32(step) * -1.1)
  offset = 2.8 + F32(lane) * lane_width + splay
  Pose {
    at: along * (kerb_radius + 4.5 + F32(step) * 6.4) + across * (offset * side),
    heading: (across * (splay * 0.16) - along * side).normalize_or_zero(),
  }
}

expect all_cells().map(cell => cell.number()).sorted() == List.filled_by(cell_count, k => k)

// One vehicle. It drives only through cells that it has taken, and brakes to stop in the last one.
import shading { mix, random }
import ./roundabout { Cell, Pose, avenue_length, lane_count, sector_count, sectors_per_avenue }

// Speeds are in cells a second.
const acceleration: F32 = 1.5
const braking: F32 = 2.4
const outer_lane = lane_count - 1

// `cells` starts with the one that it's in or is leaving, and `progress` is how far it has gone
// toward the next. `sectors_left` counts down to when it would like to leave the ring.
pub data Vehicle {
  id: Int,
  cells: List<Cell>,
  sectors_left: Int,
  progress: F32 = 0,
  speed: F32 = 0,
  given_room_at: Size = 0,
}

pub fn Vehicle.new(id: Int, cell: Cell) -> Vehicle {
  Vehicle { id, cells: [cell], sectors_left: (5 + random(id) * 50).to_int_clamped() }
}

pub fn Vehicle.last_cell(self) -> Cell { @cells[@cells.size - 1] }

fn Vehicle.room(self) -> F32 { max(F32(@cells.size - 1) - @progress, 0) }

pub fn Vehicle.needs_room(self) -> Bool { @room() < @speed * @speed / (2 * braking) + 0.05 }

// Moves on, and returns the cell that it has now left behind, if any.
pub fn Vehicle.drive(edit self, seconds: F32) -> Cell? {
  claim if result is some(left) {
    left == (old @cells)[0] and @cells == (old @cells)[1..]
  } else {
    @cells == old @cells
  }

  top_speed = 1.15 + F32(@id % 5) * 0.05
  @speed = min(min(@speed + acceleration * seconds, top_speed), (2 * braking * @room()).sqrt())
  @progress += @speed * seconds
  if @progress < 1 { return none }
  @progress = if @cells.size > 2 { @progress - 1 } else { 0 }
  if @cells[0] is :ring(_, _) { @sectors_left -= 1 }
  @cells.remove(0)
}

// The cells that it would drive into next, best first. It keeps to `inner_lane` and those outside
// it.
pub fn Vehicle.choices(self, inner_lane: Int) -> List<Cell> {
  match @last_cell() {
    :inbound(avenue, lane, 0) => [:ring(outer_lane, avenue * sectors_per_avenue + 7 + lane)]
    :inbound(avenue, lane, step) => [:inbound(avenue, lane, step - 1)]
    :outbound(avenue, lane, step) if step + 1 < avenue_length => [:outbound(avenue, lane, step + 1)]
    :outbound(_, _, _) => []
    :ring(lane, sector) => @choices_in_ring(lane, sector, inner_lane)
  }
}

// A vehicle that's stuck will always move outward or leave, so the ring can't lock solid. Vehicles
// move inward at every third sector and outward at the others, so two never swap across each other.
fn Vehicle.choices_in_ring(self, lane: Int, sector: Int, inner_lane: Int) -> List<Cell> {
  next = (sector + 1) % sector_count
  straight = Cell.ring(lane, next)
  wanted_lane = max(outer_lane - @sectors_left / 4, inner_lane)
  if sector % 3 == 0 {
    return if lane > wanted_lane { [:ring(lane - 1, next), straight] } else { [straight] }
  }

  way_out = if lane < outer_lane {
    Cell.ring(lane + 1, next)
  } else {
    exit_at(sector) else straight
  }

  if lane < inner_lane { return [way_out] }
  if lane < wanted_lane or @sectors_left <= 0 { return [way_out, straight] }
  if @speed == 0 { [straight, way_out] } else { [straight] }
}

// An avenue meets the ring six sectors after a crossing. Its exits are the two sectors before that.
fn exit_at(sector: Int) -> Cell? {
  lane = 5 - sector % sectors_per_avenue
  if lane is 0..=1 { Cell.outbound(sector / sectors_per_avenue, lane, 0) } else { none }
}

pub fn Vehicle.has_left_town(self) -> Bool {
  @cells[0] is :outbound(_, _, step) and step == avenue_length - 1
}

// It follows a curve that leaves each cell, and meets the next, along that cell's heading. It
// steers sharply enough to keep its nose and tail clear of the cells that it passes between.
pub fn Vehicle.pose(self) -> Pose {
  from = @cells[0].pose()
  to = @cells.get(1)?.pose() else return from
  (t, chord) = (@progress, to.at - from.at)
  bulge = (from.heading - to.heading) * (chord.length() * t * (1 - t) * 0.5)
  steering = from.heading.mix(to.heading, t).mix(chord.normalize_or_zero(), 5 * t * (1 - t))
  Pose { at: from.at + chord * t + bulge, heading: steering.normalize_or_zero() }
}

// All the vehicles, and the ways in which they give the road up to people.
import shading { random }
import ../rules/road { Road, keeps_holds }
import ./clock { ticks_per_second }
import ./roundabout {
  Cell, Lane, Sector, avenue_count, lane_count, sector_count, sectors_per_avenue,
}
import ./vehicle { Vehicle }

// The procession has its own way across the ring, five sectors wide, from the start until this
// tick.
pub const gate_closes = 56 * ticks_per_second

const gate_cells: List<Size> =
  [-2, -1, 0, 1, 2].flat_map(sector => roundabout.numbers_across(sector))

// After that, the traffic gives up this many of its inner lanes to the net, one at a time.
pub const lanes_for_net = 4

const forever: Size = 1 << 50

// A crossing lets people on for a little while, and then the traffic has a turn.
const boarding_ticks = 3 * ticks_per_second
const traffic_turn_ticks = 9 * ticks_per_second

pub type Traffic {
  pub readonly road: Road,
  pub readonly vehicles: List<Vehicle> = [],
  pub readonly lanes_yielded: Int = 0,
  // For each crossing, whether people are waiting for the vehicles on it to leave.
  is_wanted: List<Bool> = List.filled(avenue_count, false),
  next_id: Int = 0,
}
  claim @road.has_vehicle.size == roundabout.cell_count
  claim every cell in gate_cells { @road.held_until[cell] >= gate_closes }
  // A lane that has been yielded is the people's, all the way round and for good.
  claim 0 <= @lanes_yielded <= lanes_for_net
  claim every lane: Lane {
    every sector: Sector {
      if lane < @lanes_yielded {
        @road.held_until[Cell.ring(lane, sector).number()] >= forever
      }
    }
  }
  claim every method {
    @lanes_yielded >= old @lanes_yielded and keeps_holds(old @road, @road)
  }
  // A vehicle has only cells that the road gave it. It shares none, so it can't give back
  // another's.
  claim every vehicle in @vehicles {
    every cell in vehicle.cells { @road.has_vehicle[cell.number()] }
  }
  claim share_no_cell(@vehicles)

spec fn share_no_cell(vehicles: [Vehicle]) -> Bool {
  every a in 0..vehicles.size {
    every b in 0..vehicles.size {
      every i in 0..vehicles[a].cells.size {
        every j in 0..vehicles[b].cells.size {
          (a == b and i == j) or vehicles[a].cells[i].number() != vehicles[b].cells[j].number()
        }
      }
    }
  }
}

// No vehicle is in this cell, or on its way into or out of it.
spec fn is_clear(traffic: Traffic, cell: Cell) -> Bool {
  every vehicle in traffic.vehicles { not vehicle.cells.has(cell) }
}

pub proof fn no_vehicle_is_where_people_are(traffic: Traffic, cell: Cell) {
  claim if traffic.road.now < traffic.road.held_until[cell.number()] { is_clear(traffic, cell) }
}

pub proof fn no_vehicle_is_in_a_yielded_lane(traffic: Traffic, lane: Lane, sector: Sector) {
  spec century = 100 * 365 * 24 * 3600 * ticks_per_second
  claim if lane < traffic.lanes_yielded and traffic.road.now < century {
    is_clear(traffic, :ring(lane, sector))
  }
}

pub proof fn no_vehicle_is_in_the_coffins_way(traffic: Traffic, lane: Lane, sector: Sector) {
  claim if traffic.road.now < gate_closes {
    every cell in gate_cells { not traffic.road.has_vehicle[cell] }
  }

  claim if traffic.road.now < 56 * ticks_per_second and (sector <= 2 or sector >= 58) {
    is_clear(traffic, :ring(lane, sector))
  }
}

// The procession's way is held before there are any vehicles, so none can be caught in it.
pub fn Traffic.new() -> Traffic {
  var road = Road(roundabout.cell_count)
  _ = road.hold(gate_cells, gate_closes)
  var traffic = Traffic { road }
  for cell in roundabout.all_cells() {
    share: F32 = if cell is :ring(_, _) { 0.48 } else { 0.33 }
    if crossing_under(cell) is none and random(cell.number()) < share { traffic.add_vehicle(cell) }
  }

  traffic
}

fn Traffic.add_vehicle(edit self, cell: Cell) {
  if not @road.enter(cell.number()) { return }
  @vehicles.push(Vehicle(@next_id, cell))
  @next_id += 1
}

fn crossing_under(cell: Cell) -> Int? {
  :ring(_, sector) = cell else return none
  if sector % sectors_per_avenue == 0 { sector / sectors_per_avenue } else { none }
}

// People have every lane of this crossing, for at least this many more ticks.
pub spec fn has_crossing(traffic: Traffic, crossing: Int, ticks: Int) -> Bool {
  every lane: Lane {
    every sector: Sector {
      if sector == crossing * sectors_per_avenue {
        traffic.road.held_until[Cell.ring(lane, sector).number()] >= traffic.road.now + ticks
      }
    }
  }
}

// Whether someone who needs this many ticks may step onto a crossing now. If not, they should keep
// asking, and the traffic will stop for them.
pub fn Traffic.ask_to_cross(edit self, crossing: Int, ticks: Size) -> Bool {
  require 0 <= crossing < avenue_count

  // Whoever is let on has every lane for as long as they asked.
  claim if result { has_crossing(self, crossing, ticks) }
  claim @road.now == old @road.now

  cells = roundabout.numbers_across(crossing * sectors_per_avenue)
  if cells.all(cell => @road.held_until[cell] >= @road.now + ticks) { return true }
  if @road.now < @road.held_until[cells[lane_count - 1]] + traffic_turn_ticks { return false }
  is_granted = @road.hold(cells, @road.now + ticks + boarding_ticks)
  @is_wanted[crossing] = not is_granted
  is_granted
}

pub fn Traffic.step(edit self) {
  claim @road.now == old @road.now + 1

  @road.tick()
  @share_out_room()
  for k in reverse 0..@vehicles.size { @drive(k) }
  @admit_from_out_of_town()
  @yield_lane()
}

fn Traffic.drive(edit self, k: Int) {
  if @vehicles[k].drive(clock.tick_seconds) is some(cell) { @road.leave(cell.number()) }
  if @vehicles[k].has_left_town() { @dismiss(k) }
}

fn Traffic.dismiss(edit self, k: Int) { @road.leave(@vehicles.remove(k).last_cell().number()) }

// Of those that want a cell, the one that has waited longest gets it. So two streams take turns
// where they meet, and neither can shut the other out.
fn Traffic.share_out_room(edit self) {
  circling = @vehicles.count(vehicle => vehicle.last_cell() is :ring(_, _))
  is_ring_full = circling * 100 > (lane_count - @inner_lane()) * sector_count * 42
  var ready = List<Int>()
  for k, vehicle in @vehicles {
    if @room_for(vehicle, is_ring_full) is not none { ready.push(k) }
  }

  ready.sort_by(k => @vehicles[k].given_room_at)
  for k in ready {
    to = @room_for(@vehicles[k], is_ring_full) else continue
    @extend(k, to)
    if beyond_crossing(to) is some(beyond) { @extend(k, beyond) }
  }
}

fn Traffic.room_for(self, vehicle: Vehicle, is_ring_full: Bool) -> Cell? {
  if not vehicle.needs_room() { return none }
  if is_ring_full and vehicle.last_cell() is :inbound(_, _, 0) { return none }
  vehicle.choices(@inner_lane()).first_where(cell => @can_enter(cell))
}

fn Traffic.extend(edit self, k: Int, cell: Cell) {
  if not @road.enter(cell.number()) { return }
  @vehicles[k].cells.push(cell)
  @vehicles[k].given_room_at = @road.now
}

// A vehicle takes a crossing together with the cell beyond it, so that it never stops on one.
fn beyond_crossing(cell: Cell) -> Cell? {
  :ring(lane, sector) = cell else return none
  crossing_under(cell).map(_ => Cell.ring(lane, sector + 1))
}

fn Traffic.can_enter(self, to: Cell) -> Bool {
  if not @road.is_free(to.number()) { return false }
  if crossing_under(to) is some(crossing) and @is_wanted[crossing] { return false }
  @road.is_free((beyond_crossing(to) else to).number())
}

// The innermost lane that vehicles should be in. Any that are inside it work their way out.
fn Traffic.inner_lane(self) -> Int {
  if @road.now < gate_closes { 0 } else { min(@lanes_yielded + 1, lanes_for_net) }
}

fn Traffic.yield_lane(edit self) {
  if @lanes_yielded >= @inner_lane() { return }
  if @road.hold(roundabout.numbers_along(@lanes_yielded), forever) { @lanes_yielded += 1 }
}

fn Traffic.admit_from_out_of_town(edit self) {
  if @road.now % 24 != 0 { return }
  way_in = (random(@road.now) * F32(avenue_count * 2)).to_int_clamped(0, avenue_count * 2 - 1)
  @add_vehicle(:inbound(way_in / 2, way_in % 2, roundabout.avenue_length - 1))
}

// A helper for tests, which times how long each vehicle is kept in one cell.
import ./clock { ticks_per_second }
import ./roundabout { Cell }
import ./traffic { Traffic }

data Stay { cell: Cell, since: Size }

pub type Waits {
  pub readonly longest_seconds: Int = 0,
  from_second: Int,
  stays: Map<Int, Stay> = Map(),
}

// The part of a wait that comes before this second isn't counted.
pub fn Waits.from(second: Int) -> Waits { Waits { from_second: second } }

// Call this once a second.
pub fn Waits.note(edit self, traffic: Traffic) {
  now = traffic.road.now
  if now < @from_second * ticks_per_second { return }
  for vehicle in traffic.vehicles {
    arrival = Stay { cell: vehicle.cells[0], since: now }
    edit stay = @stays.get_or_insert(vehicle.id, arrival)
    if stay.cell != arrival.cell { stay = arrival }
    @longest_seconds = max(@longest_seconds, (now - stay.since) / ticks_per_second)
  }
}

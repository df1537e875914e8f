// Who has the road. It's divided into cells that are each a little longer than a vehicle. A vehicle
// takes a cell before it drives into it, and people hold cells before they step onto them. This
// module grants both, and never grants a cell to both.

pub type Road {
  pub readonly now: Size,
  pub readonly has_vehicle: List<Bool>,
  // The tick until which people have each cell.
  pub readonly held_until: List<Size>,
}
  claim @has_vehicle.size == @held_until.size
  // No vehicle is ever in a cell that people have.
  claim every cell in 0..@has_vehicle.size { not (@has_vehicle[cell] and @held_until[cell] > @now) }
  claim every method { keeps_holds(old self, self) }

// People who are already on the road never have their time cut short.
pub spec fn keeps_holds(before: Road, after: Road) -> Bool {
  after.held_until.size == before.held_until.size and every cell in 0..before.held_until.size {
    after.held_until[cell] >= before.held_until[cell]
  }
}

pub fn Road.new(cell_count: Size) -> Road {
  Road {
    now: 0,
    has_vehicle: List.filled(cell_count, false),
    held_until: List.filled(cell_count, 0),
  }
}

pub fn Road.tick(edit self) {
  claim @now == old @now + 1
  claim @has_vehicle == old @has_vehicle and @held_until == old @held_until

  @now += 1
}

pub fn Road.is_free(self, cell: Size) -> Bool {
  not @has_vehicle[cell] and @held_until[cell] <= @now
}

// Gives a cell to a vehicle, unless people or another vehicle have it.
pub fn Road.enter(edit self, cell: Size) -> Bool {
  require cell < @has_vehicle.size
  claim result == old (not @has_vehicle[cell] and @held_until[cell] <= @now)
  claim @held_until == old @held_until and @now == old @now
  claim every other in 0..@has_vehicle.size {
    @has_vehicle[other] == ((old @has_vehicle)[other] or (result and other == cell))
  }

  if not @is_free(cell) { return false }
  @has_vehicle[cell] = true
  true
}

pub fn Road.leave(edit self, cell: Size) {
  require cell < @has_vehicle.size
  claim @held_until == old @held_until and @now == old @now
  claim every other in 0..@has_vehicle.size {
    @has_vehicle[other] == ((old @has_vehicle)[other] and other != cell)
  }

  @has_vehicle[cell] = false
}

// Gives people all of these cells until a tick, or none of them if a vehicle is still in one.
pub fn Road.hold(edit self, cells: [Size], until: Size) -> Bool {
  require cells.all(cell => cell < @has_vehicle.size)
  claim @has_vehicle == old @has_vehicle and @now == old @now
  claim result == (every cell in cells { not @has_vehicle[cell] })
  claim if result {
    every cell in cells { @held_until[cell] >= until }
  }

  claim if not result { identical(self, old self) }

  if cells.any(cell => @has_vehicle[cell]) { return false }
  for cell in cells { @held_until[cell] = max(@held_until[cell], until) }
  true
}

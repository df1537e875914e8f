// Finds room between the streets for houses and trees.
import shading { Vec2, direction, random, vec2 }
import ../camera { town_bottom_right, town_top_left }
import ../town/roundabout { Pose }
import ../town/streets { Street }
import ./ground

pub data Plot { pose: Pose, half_size: Vec2 }

// The land is a grid of one-meter squares, which reaches a little beyond what the camera can show.
const corner: Vec2 = town_top_left - 20
const extent: Vec2 = town_bottom_right - town_top_left + 40
const columns = extent.x.to_int_clamped()
const rows = extent.y.to_int_clamped()

pub type Land {
  pub readonly houses: List<Plot> = [],
  pub readonly trees: List<Vec2> = [],
  is_used: List<Bool>,
}

pub fn Land.new() -> Land {
  var land = Land { is_used: List.filled(columns * rows, false) }
  for street in streets.all { land.pave(street) }

  // Some trees are older than the houses, and the rest grow in the gaps.
  land.plant(attempts: 900, seed: 1)
  for kind in [streets.Kind.plaza, :market, :pavement, :lane] {
    for street in streets.all.filter(street => street.kind == kind) { land.build_along(street, 0) }
  }

  for street in streets.all { land.build_along(street, 10.5) }
  land.build_anywhere()
  land.plant(attempts: 7_000, seed: 50_000)
  land
}

fn square_at(at: Vec2) -> Int {
  offset = at - corner
  offset.y.to_int_clamped(0, rows - 1) * columns + offset.x.to_int_clamped(0, columns - 1)
}

fn anywhere(seed: Int) -> Vec2 {
  corner + vec2(random(seed * 2), random(seed * 2 + 1)) * extent
}

// Points that cover the plot, at most `spacing` apart.
fn Plot.points(self, spacing: F32) -> List<Vec2> {
  counts = (@half_size * 2 / spacing).map(count => count.ceil())
  (across, down) = (counts.x.to_int_clamped() + 1, counts.y.to_int_clamped() + 1)
  List.filled_by(across * down, k => {
    share = vec2(F32(k % across), F32(k / across)) / counts
    @pose.at + ((share * 2 - 1) * @half_size).rotate(@pose.heading)
  })
}

fn Land.is_free(self, at: Vec2) -> Bool {
  not @is_used[square_at(at)]
    and at.length() > streets.plaza_radius + 2
    and streets.distance_to_avenue(at) > 17
    and ground.distance_from_sea(at) > 24
}

fn Land.cover(edit self, plot: Plot) {
  for point in plot.points(0.8) { @is_used[square_at(point)] = true }
}

fn Land.occupy(edit self, plot: Plot) -> Bool {
  if not (@is_free(plot.pose.at) and plot.points(2).all(point => @is_free(point))) { return false }
  @cover(plot)
  true
}

fn Land.pave(edit self, street: Street) {
  for along in 0..street.arc.length.to_int_clamped() + 4 by 4 {
    pose = Pose { at: street.arc.point(F32(along), 0), heading: street.arc.heading(F32(along)) }
    @cover(Plot { pose, half_size: vec2(2.4, street.half_width + 0.8) })
  }
}

fn Land.build_along(edit self, street: Street, setback: F32) {
  for side in [F32(-1), 1] {
    for along in 0..street.arc.length.to_int_clamped() {
      half_size = house_size(@houses.size)
      at = street.arc.point(F32(along), side * (street.half_width + 2.4 + setback + half_size.y))
      plot = Plot { pose: Pose { at, heading: street.arc.heading(F32(along)) }, half_size }
      if @occupy(plot) { @houses.push(plot) }
    }
  }
}

// Away from the streets, neighbors still face much the same way.
fn Land.build_anywhere(edit self) {
  for attempt in 0..24_000 {
    at = anywhere(100_000 + attempt)
    heading = direction(shading.noise(at * 0.012) * 3 + F32(attempt % 2) * 1.57)
    plot = Plot { pose: Pose { at, heading }, half_size: house_size(attempt) * 0.9 }
    if @occupy(plot) { @houses.push(plot) }
  }
}

fn house_size(seed: Int) -> Vec2 {
  vec2(3.6 + random(seed * 2) * 3.4, 2.9 + random(seed * 2 + 1) * 1.4)
}

fn Land.plant(edit self, attempts: Int, seed: Int) {
  for attempt in 0..attempts {
    at = anywhere(seed + attempt)
    if @occupy(Plot { pose: Pose { at, heading: vec2(1, 0) }, half_size: vec2(1, 1) }) {
      @trees.push(at)
    }
  }
}

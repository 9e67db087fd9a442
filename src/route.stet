// A route, its legs, and how much of it has been driven.

import ./grid { Position, eastward, world_size }
import ./problem { RouteProblem }

const max_positions = 100_000

pub type Route {
  positions: List<Position>,
  // How far each span of legs strays from its chord, at the index of the span's middle position.
  strays: List<F64>,
} where 2 <= positions.size <= max_positions and strays.size == positions.size

// A position may repeat. Make a route once, and give it to each frame.
pub fn Route.new(positions: [Position]) -> Route fails RouteProblem {
  claim never panics
  claim succeeds == (2 <= positions.size <= 100_000)
  claim if succeeds { result.positions == positions }

  if not (2 <= positions.size <= max_positions) { fail :bad_position_count(positions.size) }
  strays = List.filled_by(positions.size, middle => stray_around(positions, middle))
  Route { positions: copy positions, strays }
}

// How many legs it has, which is the progress at its end.
pub fn Route.leg_count(self) -> Int { @positions.size - 1 }

// A straight line on the map, the shorter way around the world, or west in a tie.
pub data Leg { start: Position, end: Position }

pub fn Leg.east(self) -> Int { eastward(@start.x, @end.x) }
pub fn Leg.south(self) -> Int { @end.y - @start.y }

pub fn Leg.length(self) -> F64 {
  (east, south) = (F64(@east()), F64(@south()))
  (east * east + south * south).sqrt()
}

internal fn Route.leg(self, index: Int) -> Leg {
  require 0 <= index < @leg_count()

  Leg { start: @positions[index], end: @positions[index + 1] }
}

// A span is a power of two of legs, and starts at a multiple of that, so spans nest. Its chord goes
// straight from its start to its end, and none of it is over `stray` units from there. That lets a
// frame skip many legs at once, or draw them as one.
pub data Span { chord: Leg, stray: F64 }

// The legs in the longest span that can start at a position.
pub fn longest_span(first: Size) -> Int {
  claim 1 <= result <= 1 << 17

  1 << min(first.trailing_zeros(), 17)
}

internal inline fn Route.span(self, first: Size, legs: Size) -> Span {
  require 1 <= legs, first + legs <= @leg_count()

  chord = Leg { start: @positions[first], end: @positions[first + legs] }
  Span { chord, stray: if legs == 1 { 0.0 } else { @strays[first + legs / 2] } }
}

// It's infinite if the span isn't all there, or is so wide that its chord might go the other way
// around the world.
fn stray_around(positions: [Position], middle: Size) -> F64 {
  (first, last) = (middle - longest_span(middle), middle + longest_span(middle))
  if first < 0 or last >= positions.size { return F64.infinity() }

  chord = Leg { start: positions[first], end: positions[last] }
  var stray = 0.0
  for position in positions[first..last + 1] {
    if eastward(chord.start.x, position.x).abs() >= world_size / 4 { return F64.infinity() }
    stray = max(stray, chord.distance_to(position))
  }

  stray
}

fn Leg.distance_to(self, place: Position) -> F64 {
  (east, south) = (F64(@east()), F64(@south()))
  (x, y) = (F64(eastward(@start.x, place.x)), F64(place.y - @start.y))
  along = (x * east + y * south) / (east * east + south * south)
  way = if @start == @end { 0.0 } else { along.clamp(0.0, 1.0) }
  (x - way * east).hypot(y - way * south)
}

// The first point that remains, which is this fraction of the `way` along a leg.
pub data Progress { leg: Size, way: F64 }

internal fn Route.progress(self, legs_driven: F64) -> Progress fails RouteProblem {
  claim succeeds == (0.0 <= legs_driven <= F64(@leg_count()))
  claim if succeeds { result.leg < @leg_count() }

  if not (0.0 <= legs_driven <= F64(@leg_count())) { fail :bad_progress }

  // The route's end is all the way along its last leg.
  leg = legs_driven.floor().to_int_clamped(0, @leg_count() - 1)
  Progress { leg, way: legs_driven - F64(leg) }
}

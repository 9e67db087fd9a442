// A route, its legs, and how much of it has been driven.

import ./grid { Position, eastward }
import ./problem { RouteProblem }

const max_positions = 100_000

pub type Route { positions: List<Position> } where 2 <= positions.size <= max_positions

// A position may repeat. Make a route once, and give it to each frame.
pub fn Route.new(positions: [Position]) -> Route fails RouteProblem {
  claim never panics
  claim succeeds == (2 <= positions.size <= 100_000)
  claim if succeeds { result.positions == positions }

  if not (2 <= positions.size <= max_positions) { fail :bad_position_count(positions.size) }
  Route { positions: copy positions }
}

// How many legs it has, which is the progress at its end.
pub fn Route.leg_count(self) -> Int { @positions.size - 1 }

// A straight line on the map, the shorter way around the world, or west in a tie.
pub data Leg { start: Position, end: Position }

pub fn Leg.east(self) -> Int { eastward(@start.x, @end.x) }
pub fn Leg.south(self) -> Int { @end.y - @start.y }

pub fn Leg.length(self) -> F64 {
  (east, south) = (F64(@east()), F64(@south()))
  (east * east + south * south).sqrt()
}

internal fn Route.leg(self, index: Int) -> Leg {
  require 0 <= index < @leg_count()

  Leg { start: @positions[index], end: @positions[index + 1] }
}

// The first point that remains, which is this fraction of the `way` along a leg.
pub data Progress { leg: Size, way: F64 }

internal fn Route.progress(self, legs_driven: F64) -> Progress fails RouteProblem {
  claim succeeds == (0.0 <= legs_driven <= F64(@leg_count()))
  claim if succeeds { result.leg < @leg_count() }

  if not (0.0 <= legs_driven <= F64(@leg_count())) { fail :bad_progress }

  // The route's end is all the way along its last leg.
  leg = legs_driven.floor().to_int_clamped(0, @leg_count() - 1)
  Progress { leg, way: legs_driven - F64(leg) }
}

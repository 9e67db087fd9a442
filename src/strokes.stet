// Finds the parts of a route that some rows of the screen may show. It's step 1 in
// route_line.stet.
//
// A leg is never projected onto the screen. It stays on the ground, and the rows come to it, so one
// that passes behind the camera needs no special care.

import ./camera { Offset, Projection }
import ./grid { world_size }
import ./route { Leg, Progress, Route, Span, longest_span }

// A straight line on the ground. `far` is at least as far ahead as `near`.
pub data Stroke { near: Offset, far: Offset }

pub inline fn Stroke.new(a: Offset, b: Offset) -> Stroke {
  if a.ahead <= b.ahead { Stroke { near: a, far: b } } else { Stroke { near: b, far: a } }
}

pub data Strokes { remaining: List<Stroke>, driven: List<Stroke> }

// The strokes that may come within `radius` of the ground in the rows from `top` up to `bottom`.
pub fn Strokes.new(
  route: Route,
  progress: Progress,
  view: Projection,
  radius: F64,
  top: Int,
  bottom: Int,
) -> Strokes {
  proved require progress.leg < route.leg_count()

  window = Window(view, radius, top, bottom)
  var driven = window.strokes(route, 0, progress.leg)
  var remaining = window.strokes(route, progress.leg + 1, route.leg_count())
  window.add(window.stroke_along(route.leg(progress.leg), 0.0, progress.way), edit driven)
  window.add(window.stroke_along(route.leg(progress.leg), progress.way, 1.0), edit remaining)
  Strokes { remaining, driven }
}

// The ground that the rows show. It widens with the depth, to both sides of the car.
data Window {
  view: Projection,
  radius: F64,
  near: F64,
  far: F64,
  // How far it reaches to each side at the car, and how much farther for each pixel_size ahead.
  aside: F64,
  spread: F64,
  // One of the map's units, and once around the world, both eastward.
  unit: Offset,
  lap: Offset,
  // A lap can't bring a place into view if it's this near the car.
  lapless: F64,
}

fn Window.new(view: Projection, radius: F64, top: Int, bottom: Int) -> Window {
  (near, far) = (view.ahead_at(F64(bottom)) - radius, view.ahead_at(F64(top)) + radius)
  (spread, lap) = (view.spread(), view.offset_by(world_size, 0))
  aside = F64(view.width) / 2.0 + radius * (1.0 + spread)
  reach = aside + (1.0 + spread) * (near.abs() + far.abs())
  lapless = (lap.right.abs() + lap.ahead.abs()) / 2.0 - reach
  Window { view, radius, near, far, aside, spread, unit: view.offset_by(1, 0), lap, lapless }
}

// Does what the view's `offset_by` does, without dividing.
inline fn Window.offset_by(self, east: Int, south: Int) -> Offset {
  Offset {
    right: F64(east) * @unit.right + F64(south) * @unit.ahead,
    ahead: F64(east) * @unit.ahead - F64(south) * @unit.right,
  }
}

// The part of a leg between two fractions of its way.
inline fn Window.stroke_along(self, leg: Leg, from: F64, to: F64) -> Stroke {
  to_start = Leg { start: @view.car, end: leg.start }
  (start, change) =
    (@offset_by(to_start.east(), to_start.south()), @offset_by(leg.east(), leg.south()))
  Stroke(start.plus(change, from), start.plus(change, to))
}

// A leg that crosses the far side of the world is both east and west of the car, so it's tried this
// many laps each way. That's none if it and the window are both too near the car for a lap to
// matter.
inline fn Window.laps(self, stroke: Stroke, slack: F64) -> Int {
  claim 0 <= result <= 1

  (a, b) = (stroke.near, stroke.far)
  Int(a.right.abs() + a.ahead.abs() + b.right.abs() + b.ahead.abs() + slack >= @lapless)
}

inline fn Window.lapped(self, stroke: Stroke, times: F64) -> Stroke {
  Stroke { near: stroke.near.plus(@lap, times), far: stroke.far.plus(@lap, times) }
}

// Whether it might, if it were moved by up to `slack`.
inline fn Window.may_meet(self, stroke: Stroke, slack: F64) -> Bool {
  (a, b, aside) = (stroke.near, stroke.far, @aside + slack * (1.0 + @spread))
  (at_a, at_b) = (aside + @spread * a.ahead, aside + @spread * b.ahead)
  (a.ahead <= @far + slack)
    & (b.ahead >= @near - slack)
    & ((a.right <= at_a) | (b.right <= at_b))
    & ((a.right >= -at_a) | (b.right >= -at_b))
}

inline fn Window.add(self, stroke: Stroke, edit found: List<Stroke>) {
  laps = @laps(stroke, 0.0)
  for times in -laps..laps + 1 {
    lapped = @lapped(stroke, F64(times))
    if @may_meet(lapped, 0.0) { found.push(lapped) }
  }
}

// Legs are drawn as one if that moves the line by no more than this, on screen and on the ground.
const unseen_pixels = 1.0 / 8.0
const unseen_widths = 1.0 / 32.0

inline fn Window.hides(self, stray: F64, chord: Stroke) -> Bool {
  depth = @view.depth_at(chord.near.ahead - stray - @radius)
  stray <= unseen_widths * 2.0 * @radius
    and depth > 0.0
    and stray * @view.magnification(depth) <= unseen_pixels
}

// Those of the legs from `first` up to `end`. A span is halved until it's out of sight or looks
// straight.
fn Window.strokes(self, route: Route, first: Size, end: Size) -> List<Stroke> {
  proved require end <= route.leg_count()

  var found = List<Stroke>(), at = first, legs = longest_span(first)
  while at < end {
    decreases (end - at, legs)

    if at + legs <= end and @settle(route.span(at, legs), legs == 1, edit found) {
      at += legs
      legs = longest_span(at)
    } else {
      legs /= 2
    }
  }

  found
}

// Skips a span or adds its chord, or else returns false.
inline fn Window.settle(self, span: Span, is_one_leg: Bool, edit found: List<Stroke>) -> Bool {
  claim if is_one_leg { result }

  (chord, stray) = (@stroke_along(span.chord, 0.0, 1.0), @view.in_pixels(span.stray))
  is_near = @may_meet(chord, stray)
    or (@laps(chord, stray) > 0
      and [-1.0, 1.0].any(times => @may_meet(@lapped(chord, times), stray)))
  if not is_near { return true }
  if not (is_one_leg or @hides(stray, chord)) { return false }
  @add(chord, edit found)
  true
}

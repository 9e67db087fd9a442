// The stretch, which is the start of what remains of a route, and the tiles that it goes through.

import ./grid { Coordinate, TileId, Zoom, tile_at, tile_bits, world_size, wrap }
import ./route { Leg, Progress, Route }

pub const max_look_ahead = 1000.0

// The tiles that the stretch goes through, in the order that it first comes to them. It's
// `look_ahead` of their widths long, unless the route ends sooner.
pub fn tiles_along(route: Route, progress: Progress, look_ahead: F64, zoom: Zoom) -> List<TileId> {
  proved require progress.leg < route.leg_count()
  claim never panics
  claim terminates

  first = route.leg(progress.leg)
  var passed = Set.of([tile_of(first, place_on(first, progress.way, 0.0), zoom)])
  var way = progress.way, left = look_ahead * F64(1 << tile_bits(zoom))
  for index in progress.leg..route.leg_count() {
    leg = route.leg(index)
    rest = leg.length() - way * leg.length()
    end = if left < rest { place_on(leg, way, left) } else { end_of(leg) }

    // A finely drawn route has thousands of legs here, so it pays to skip this arithmetic.
    start = if way == 0.0 { Gone { x: 0, y: 0 } } else { place_on(leg, way, 0.0) }
    walk(leg, start, end, zoom, edit passed)
    if left < rest { break }
    (way, left) = (0.0, left - rest)
  }

  passed.into_list()
}

// A place on a leg, as how many units it is from the leg's start on each axis, whichever way.
data Gone { x: Coordinate, y: Coordinate }

fn end_of(leg: Leg) -> Gone { Gone { x: leg.east().abs(), y: leg.south().abs() } }

spec fn is_on(leg: Leg, gone: Gone) -> Bool {
  gone.x <= leg.east().abs() and gone.y <= leg.south().abs()
}

// The place that's a fraction of the `way` along, and then some units `farther`.
fn place_on(leg: Leg, way: F64, farther: F64) -> Gone {
  claim is_on(leg, result)

  // A leg with no length has no direction.
  length = max(leg.length(), 1.0)
  Gone {
    x: part_of(leg.east(), way, farther, length),
    y: part_of(leg.south(), way, farther, length),
  }
}

// Dividing first makes this exact for a leg that runs along an axis.
fn part_of(whole: Int, way: F64, farther: F64, length: F64) -> Int {
  proved require whole > Int.min_value()
  claim 0 <= result <= whole.abs()

  offset = way * F64(whole) + farther * (F64(whole) / length)
  offset.floor().abs().to_int_clamped(0, whole.abs())
}

fn tile_of(leg: Leg, gone: Gone, zoom: Zoom) -> TileId {
  proved require is_on(leg, gone)

  tile_at(
    zoom,
    wrap(moved(leg.start.x, leg.east(), gone.x)),
    moved(leg.start.y, leg.south(), gone.y),
  )
}

fn moved(start: Coordinate, direction: Int, gone: Coordinate) -> Int {
  if direction < 0 { start - gone } else { start + gone }
}

// Adds each tile that the leg enters between two places on it.
fn walk(leg: Leg, start: Gone, end: Gone, zoom: Zoom, edit passed: Set<TileId>) {
  proved require is_on(leg, start), is_on(leg, end)
  claim terminates

  var at = start
  loop {
    decreases 2 * world_size - at.x - at.y

    (x, y) = (
      next_edge(leg.start.x, leg.east(), at.x, zoom),
      next_edge(leg.start.y, leg.south(), at.y, zoom),
    )
    (crosses_x, crosses_y) = (x.entered() <= end.x, y.entered() <= end.y)
    if not (crosses_x or crosses_y) { return }

    // Whole numbers say which comes first, so that a leg through a corner takes no tile beside it.
    when_x = (i128(x.gone) * end_of(leg).y, x.is_backward)
    when_y = (i128(y.gone) * end_of(leg).x, y.is_backward)
    is_x_next = crosses_x and (not crosses_y or when_x <= when_y)
    if is_x_next { at.x = x.entered() }
    if not is_x_next or (crosses_y and when_x == when_y) { at.y = y.entered() }
    passed.add(tile_of(leg, at, zoom))
  }
}

// The edge between two tiles, which belongs to the eastern or southern one. So a leg that goes
// backward, which is west or north, only enters the next tile just after it.
data Edge { gone: Size, is_backward: Bool }

fn Edge.entered(self) -> Int {
  if @is_backward { @gone + 1 } else { @gone }
}

fn next_edge(start: Coordinate, direction: Int, gone: Coordinate, zoom: Zoom) -> Edge {
  claim result.entered() > gone

  width = 1 << tile_bits(zoom)
  into_tile = moved(start, direction, gone) & (width - 1)
  is_backward = direction < 0
  Edge { gone: gone + if is_backward { into_tile } else { width - into_tile }, is_backward }
}

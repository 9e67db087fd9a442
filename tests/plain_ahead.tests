// The plain version of the tiles that a route needs. It doesn't walk from tile to tile, but asks of
// each one when the stretch first comes within the square of nine around it.

import ../tiltmap { Position, TileId, Zoom }
import ../src/grid { world_size }

// A fraction of a leg, and then -1 for just before it, 0 for at it, or 1 for just after.
type When = (F64, Int)

// The first and last times at which `low <= start + time * change < high`.
fn times_within(start: Int, change: Int, low: Int, high: Int) -> (When, When) {
  if change == 0 {
    return ((if low <= start < high { 0.0 } else { 2.0 }, 0), (1.0, 0))
  }

  (at_low, at_high) = (F64(low - start) / F64(change), F64(high - start) / F64(change))
  if change > 0 { ((at_low, 0), (at_high, -1)) } else { ((at_high, 1), (at_low, 0)) }
}

data Need { leg: Int, when: When, id: TileId }

pub fn needed(
  positions: [Position],
  progress: F64,
  look_ahead: F64,
  zooms: [Zoom],
  car_level: Zoom,
) -> List<TileId> {
  var needs = List<Need>(), left = look_ahead * F64(world_size >> car_level)
  for leg in 0..positions.size - 1 {
    if F64(leg + 1) < progress or left < 0.0 { continue }
    (a, b) = (positions[leg], positions[leg + 1])
    east = (b.x - a.x + world_size / 2).floor_mod(world_size) - world_size / 2
    length = F64(east).hypot(F64(b.y - a.y))
    start = max(progress - F64(leg), 0.0)

    // This rounds just once, so that a stretch that ends on an edge isn't taken past it.
    end = if length == 0.0 { 1.0 } else { ((start * length + left) / length).clamp(start, 1.0) }
    left -= (1.0 - start) * length
    for zoom in zooms.filter(offered => offered <= car_level) {
      (width, across) = (world_size >> zoom, 1 << zoom)
      (west, north) = (min(a.x, a.x + east) / width - 2, max(min(a.y, b.y) / width - 1, 0))
      for y in north..min(max(a.y, b.y) / width + 2, across) {
        for x in west..max(a.x, a.x + east) / width + 2 {
          in_x = times_within(a.x, east, (x - 1) * width, (x + 2) * width)
          in_y = times_within(a.y, b.y - a.y, (y - 1) * width, (y + 2) * width)
          when = [in_x.0, in_y.0, (start, 0)].sorted_by(time => time)[2]
          if when <= in_x.1 and when <= in_y.1 and when <= (end, 0) {
            needs.push(Need { leg, when, id: TileId { zoom, x: x.floor_mod(across), y } })
          }
        }
      }
    }
  }

  needs.sort_by(need => (need.leg, need.when, need.id.zoom, need.id.y, need.id.x))
  Set.of(needs.map(need => need.id)).keys()
}

// Which tiles a route's stretch needs, and in what order.

import ./grid { TileId, Zoom }
import ./tiles { Tiles }

// Whether a tile is this one, or one of the eight around it. They wrap east to west.
spec fn is_around(middle: TileId, id: TileId) -> Bool {
  apart = (id.x - middle.x).abs()
  id.zoom == middle.zoom
    and (id.y - middle.y).abs() <= 1
    and (apart <= 1 or apart == (1 << id.zoom) - 1)
}

// Whether a tile is needed by the places in `passed`, which is at the car's level.
spec fn needs(passed: TileId, id: TileId, tiles: Tiles) -> Bool {
  tiles.offers(id.zoom) and id.zoom <= passed.zoom and is_around(passed.ancestor(id.zoom), id)
}

pub spec fn is_needed(id: TileId, stretch: [TileId], tiles: Tiles) -> Bool {
  any passed in stretch { needs(passed, id, tiles) }
}

// The tiles that are needed along a stretch, in the order that they're first needed. Ties go to the
// coarser, then the smaller y, then the smaller x.
pub fn needed_tiles(stretch: [TileId], tiles: Tiles) -> Set<TileId> {
  claim every id: TileId { result.has(id) == is_needed(id, stretch, tiles) }

  var needed = Set<TileId>(), middles = Set<TileId>()
  for at, passed in stretch {
    // A middle that has been seen has nothing to add, so skipping it loses no tile.
    invariant surrounds(needed, middles)
    invariant every id: TileId { needed.has(id) == is_needed(id, stretch[..at], tiles) }

    for zoom in 0..passed.zoom + 1 {
      invariant surrounds(needed, middles)
      invariant every id: TileId {
        needed.has(id)
          == (is_needed(id, stretch[..at], tiles) or (id.zoom < zoom and needs(passed, id, tiles)))
      }

      middle = passed.ancestor(zoom)
      if tiles.offers(zoom) and middles.add(middle) { needed.extend(around(middle)) }
    }
  }

  needed
}

spec fn surrounds(needed: Set<TileId>, middles: Set<TileId>) -> Bool {
  every middle in middles {
    every id: TileId {
      if is_around(middle, id) { needed.has(id) }
    }
  }
}

// By y, and then by x. A map that's under three tiles wide repeats some.
fn around(middle: TileId) -> List<TileId> {
  claim every id: TileId { result.has(id) == is_around(middle, id) }

  last = (1 << middle.zoom) - 1
  columns = if middle.x == 0 {
    [0, min(1, last), last]
  } else if middle.x == last {
    [0, last - 1, last]
  } else {
    [middle.x - 1, middle.x, middle.x + 1]
  }

  var found = List<TileId>()
  for y in max(middle.y - 1, 0)..min(middle.y + 1, last) + 1 {
    invariant every id: TileId { found.has(id) == (is_around(middle, id) and id.y < y) }

    for x in columns { found.push(TileId { zoom: middle.zoom, x, y }) }
  }

  found
}

// Which tiles to fetch, and in what order.

import ./grid { Coordinate, Position, TileId, Zoom, eastward, tile_bits }

// The missing tiles, nearest to the car first. Of two that are as near, the coarser is first, since
// it can stand in for more of the picture.
pub fn fetch_list(missing: Set<TileId>, car: Position) -> List<TileId> {
  claim every id: TileId { result.has(id) == missing.has(id) }
  claim has_no_repeats(result)
  claim is_nearest_first(result, car)

  var ids = missing.keys()
  ids.sort_by(id => (squared_distance(car, id), id.zoom))
  ids
}

pub spec fn has_no_repeats(ids: [TileId]) -> Bool {
  every j in 0..ids.size {
    every i in 0..j { ids[i] != ids[j] }
  }
}

pub spec fn is_nearest_first(ids: [TileId], car: Position) -> Bool {
  every j in 0..ids.size {
    every i in 0..j {
      (earlier, later) = (squared_distance(car, ids[i]), squared_distance(car, ids[j]))
      earlier < later or (earlier == later and ids[i].zoom <= ids[j].zoom)
    }
  }
}

// To the tile's closest point, so it's 0 for a tile that the car is in.
fn squared_distance(car: Position, id: TileId) -> i128 {
  claim (result == 0) == (car.tile(id.zoom) == id)

  width = 1 << tile_bits(id.zoom)
  across = gap_east_or_west(car.x, id.x * width, id.x * width + width - 1)
  down = gap_north_or_south(car.y, id.y * width, id.y * width + width - 1)
  i128(across) * across + i128(down) * down
}

// No place is nearer to the car than its tile is said to be, so a near place never waits its turn
// behind a tile that's farther off.
pub proof fn a_tile_is_as_near_as_any_place_in_it(car: Position, place: Position, zoom: Zoom) {
  spec east = eastward(car.x, place.x)
  spec south = place.y - car.y
  claim squared_distance(car, place.tile(zoom)) <= east * east + south * south

  spec id = place.tile(zoom)
  spec width = 1 << tile_bits(zoom)
  squares_grow(gap_east_or_west(car.x, id.x * width, id.x * width + width - 1), east)
  squares_grow(gap_north_or_south(car.y, id.y * width, id.y * width + width - 1), south)
}

// And some place in it is just that near, so a far tile never jumps the queue.
pub proof fn a_tile_is_no_nearer_than_its_closest_place(car: Position, id: TileId) {
  spec width = 1 << tile_bits(id.zoom)
  spec (west, north) = (id.x * width, id.y * width)
  spec south = car.y.clamp(north, north + width - 1) - car.y
  claim any x in west..=west + width - 1 {
    squared_distance(car, id) == eastward(car.x, x) * eastward(car.x, x) + south * south
  }

  spec across = gap_east_or_west(car.x, west, west + width - 1)
  spec down = gap_north_or_south(car.y, north, north + width - 1)
  prove squared_distance(car, id) == across * across + down * down
}

proof fn squares_grow(small: Int, large: Int) {
  require 0 <= small <= large.abs()
  claim small * small <= large * large
}

// The shorter way around the world.
fn gap_east_or_west(car: Coordinate, west: Coordinate, east: Coordinate) -> Coordinate {
  require west <= east
  claim every x in west..=east { result <= eastward(car, x).abs() }
  claim any x in west..=east { result == eastward(car, x).abs() }

  if west <= car <= east { return 0 }
  min(eastward(car, west).abs(), eastward(car, east).abs())
}

fn gap_north_or_south(car: Coordinate, north: Coordinate, south: Coordinate) -> Coordinate {
  require north <= south
  claim result == (car.clamp(north, south) - car).abs()

  max(max(north - car, car - south), 0)
}

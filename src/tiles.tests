const street = TileId { zoom: 4, x: 11, y: 6 }

test "a tile's size is a power of two, and the map has a level" {
  size = each(1, 256, 4096)
  expect Tiles(size, [3]).tile_size() == size
  expect Tiles(each(-4, 0, 384, 8192), [3]) fails :bad_size(_)
  expect Tiles(256, []) fails :no_zooms
}

test "a picture of the wrong size is refused" {
  var tiles = Tiles(2, [4])
  expect tiles.put(street, [1, 2, 3]) fails :wrong_pixel_count(3)
  expect tiles.ids().is_empty()
}

test "the finest coarser tile stands in, as tiles come and go" {
  var tiles = Tiles(1, [4])
  expect tiles.best_cover(street) is none

  // Neither a neighbor nor a finer tile will do.
  tiles.put(TileId { zoom: 3, x: 4, y: 3 }, [0])
  tiles.put(TileId { zoom: 5, x: 22, y: 12 }, [0])
  expect tiles.best_cover(street) is none

  town = TileId { zoom: 2, x: 2, y: 1 }
  for id in [TileId { zoom: 0, x: 0, y: 0 }, town, street] {
    tiles.put(id, [0])
    expect tiles.best_cover(street) == id
  }

  tiles.remove(street)
  expect tiles.best_cover(street) == town
}

test "the nearest level that can be fetched is chosen" {
  tiles = Tiles(256, [14, 10, 12])
  expect [0.0, 18.9, 19.0, 19.1, 21.5, 40.0].map(bits => tiles.nearest_zoom(bits))
    == [10, 10, 10, 12, 14, 14]
}

test "removing most of the tiles gives their memory back, and leaves the rest as they were" {
  var tiles = Tiles(2, [8])
  ids = List.filled_by(200, x => TileId { zoom: 8, x, y: 0 })
  for id in ids { tiles.put(id, [1, 2, 3, u32(id.x) << 20]) }
  before = tiles
  for id in ids {
    if id.x % 10 != 0 { tiles.remove(id) }
  }

  expect tiles.store.pools.all(pool => pool.slabs.size == 1)
  for id in tiles.ids() {
    (now, then) = (tiles.store.texture(tiles.held[id]), before.store.texture(before.held[id]))
    expect now.bytes == then.bytes and now.alpha == then.alpha
  }

  for id in ids { tiles.remove(id) }
  expect tiles.store.pools.all(pool => pool.slabs.is_empty())
}

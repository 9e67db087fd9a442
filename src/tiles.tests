import ./store { pixels_of }

const street = TileId { zoom: 4, x: 11, y: 6 }

test "a tile's size is a power of two, and the map has a level" {
  size = each(1, 256, 4096)
  expect Tiles(size, [3]).tile_size() == size
  expect Tiles(each(-4, 0, 384, 8192), [3]) fails :bad_size(_)
  expect Tiles(256, []) fails :no_zooms
}

test "a picture of the wrong size is refused" {
  var tiles = Tiles(2, [4])
  expect tiles.put(street, [1, 2, 3]) fails :wrong_pixel_count(3)
  expect tiles.ids().is_empty()
}

test "the finest coarser tile stands in, as tiles come and go" {
  var tiles = Tiles(1, [4])
  expect tiles.best_cover(street) is none

  // Neither a neighbor nor a finer tile will do.
  tiles.put(TileId { zoom: 3, x: 4, y: 3 }, [0])
  tiles.put(TileId { zoom: 5, x: 22, y: 12 }, [0])
  expect tiles.best_cover(street) is none

  town = TileId { zoom: 2, x: 2, y: 1 }
  for id in [TileId { zoom: 0, x: 0, y: 0 }, town, street] {
    tiles.put(id, [0])
    expect tiles.best_cover(street) == id
  }

  tiles.remove(street)
  expect tiles.best_cover(street) == town
}

test "the nearest level that can be fetched is chosen" {
  tiles = Tiles(256, [14, 10, 12])
  expect [0.0, 18.9, 19.0, 19.1, 21.5, 40.0].map(bits => tiles.nearest_zoom(bits))
    == [10, 10, 10, 12, 14, 14]
}

test "removing most of the tiles gives their memory back, and leaves the rest as they were" {
  var tiles = Tiles(2, [8])
  ids = List.filled_by(200, x => TileId { zoom: 8, x, y: 0 })
  for id in ids { tiles.put(id, [1, 2, 3, u32(id.x) << 20]) }
  before = tiles
  for id in ids {
    if id.x % 10 != 0 { tiles.remove(id) }
  }

  expect tiles.store.pools.all(pool => pool.slabs.size == 1)
  for id in tiles.ids() {
    (now, then) = (tiles.store.texture(tiles.held[id]), before.store.texture(before.held[id]))
    expect now.bytes == then.bytes and now.alpha == then.alpha
  }

  for id in ids { tiles.remove(id) }
  expect tiles.store.pools.all(pool => pool.slabs.is_empty())
}

type Column = Int where 0 <= it <= 5
type Change = put_opaque(Column) | put_translucent(Column) | remove(Column)

fn Tiles.bytes_used(self) -> Int { @store.pools.sum(pool => pool.slabs.sum(slab => slab.size)) }

test "a tile whose alpha varies takes 4 bytes a pixel, and no more" {
  var tiles = Tiles(16, [4])
  tiles.put(street, List.filled_by(256, i => u32(i) << 24))
  expect tiles.bytes_used() == 4 * 256
}

test "replacing a tile again and again takes no more memory" {
  var tiles = Tiles(4, [4])
  (opaque, translucent) = (List.filled(16, u32(7)), List.filled_by(16, i => u32(i) << 24))
  for pixels in [opaque, translucent] { tiles.put(street, pixels) }
  before = tiles.bytes_used()
  for i in 0..200 {
    tiles.put(street, if i % 3 == 0 { translucent } else { opaque })
  }

  expect tiles.bytes_used() == before
}

test "tiles keep their pixels and waste no places, through any changes" (changes: List<Change>) {
  var tiles = Tiles(4, [3]), model = Map<TileId, List<u32>>(), most_held = 0
  for step, change in changes {
    match change {
      :put_opaque(x) | :put_translucent(x) => {
        shift = if change is :put_opaque(_) { 0 } else { 24 }
        pixels = List.filled_by(16, i => u32.wrap(16 * step + i) <<% shift)
        tiles.put(TileId { zoom: 3, x, y: 0 }, pixels)
        model[TileId { zoom: 3, x, y: 0 }] = pixels
      }
      :remove(x) => {
        tiles.remove(TileId { zoom: 3, x, y: 0 })
        _ = model.swap_remove(TileId { zoom: 3, x, y: 0 })
      }
    }

    most_held = max(most_held, model.size)
    expect Set.of(tiles.ids()) == Set.of(model.keys())
    expect tiles.store.pools.sum(pool => pool.made - pool.free.size) == model.size
    expect tiles.store.pools.all(pool => pool.made <= most_held)
    for id, pixels in model { expect pixels_of(tiles.store, tiles.held[id]) == pixels }
  }
}

import random

test "a key gives its tile back" (zoom: Zoom, x: u32, y: u32) {
  id = TileId { zoom, x: Int(x) % (1 << zoom), y: Int(y) % (1 << zoom) }
  last = TileId { zoom, x: (1 << zoom) - 1, y: (1 << zoom) - 1 }
  expect tile_id(tile_key(id)) == id and tile_id(tile_key(last)) == last
}

test "each tile is found once and in order, however they crowd the table" (seed: u32) {
  var rng = random.new(seed), tiles = Tiles(1, [0])
  ids = List.filled_by(200, _ => TileId {
    zoom: rng.between(5, 6),
    x: rng.below(20),
    y: rng.below(3),
  })

  for id in ids.first_items(20) { tiles.put(id.ancestor(id.zoom - rng.below(2)), [0]) }

  var all = Covers()
  for part in ids.chunks(rng.between(1, 200)) {
    var covers = Covers()
    for id in part {
      expect covers.want(tile_key(id), tiles).map(slot => tiles.id_at(slot)) == tiles.best_cover(id)
    }

    all.extend(covers.found)
  }

  expect all.found.map(cover => tile_id(cover.wanted)) == Set.of(ids).keys()
  expect all.missing(tiles).keys() == Set.of(ids.filter(id => not tiles.has(id))).keys()
  expect all.drawn(tiles).keys() == Set.of(ids.filter_map(id => tiles.best_cover(id))).keys()
}

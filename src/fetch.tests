import ./covers { Covers, tile_key }
import ./tiles { Tiles }

fn listed(wanted: [(Zoom, Int, Int)], tiles: Tiles, car: Position) -> Text {
  var covers = Covers()
  for (zoom, x, y) in wanted { _ = covers.want(tile_key(TileId { zoom, x, y }), tiles) }
  fetch_list(covers.missing(tiles), car).map(id => "{id}").join(" ")
}

test "held tiles are left out, and the rest are nearest first" {
  var tiles = Tiles(1, [2])
  tiles.put(TileId { zoom: 2, x: 2, y: 1 }, [0])
  car = Position.on_map(0.45, 0.35)
  wanted: List<(Zoom, Int, Int)> = [(2, 3, 3), (2, 1, 2), (2, 2, 1), (2, 1, 0), (2, 1, 1)]
  expect listed(wanted, tiles, car) == "2/1/1 2/1/0 2/1/2 2/3/3"
  expect listed([], tiles, car) == ""
}

test "a tile is near if its edge is, and the coarser one wins a tie" {
  car = Position.on_map(0.49, 0.2)
  expect listed([(4, 6, 3), (1, 1, 0), (4, 7, 3), (0, 0, 0)], Tiles(1, [0]), car)
    == "0/0/0 4/7/3 1/1/0 4/6/3"
}

test "a tile just across the date line is near" {
  car = Position.new(-17.0, 179.9)
  expect listed([(3, 6, 4), (3, 0, 4), (3, 7, 4)], Tiles(1, [3]), car) == "3/7/4 3/0/4 3/6/4"
}

// The ahead list and the keep set.

import ../tiltmap { Camera, Frame, Position, Route, TileId, Tiles }
import ./routes { no_tiles, through, tilted }

fn named(ids: [TileId]) -> List<Text> { ids.map(id => "{id}") }
fn names(text: Str) -> List<Text> { text.words().map(word => "{word}") }

const one_tile_east = """
  16/32767/32767 16/32768/32767 16/32769/32767 16/32767/32768 16/32768/32768 16/32769/32768
  16/32767/32769 16/32768/32769 16/32769/32769
  17/65535/65535 17/65537/65535 17/65535/65536 17/65537/65536 17/65535/65537 17/65536/65537
  17/65537/65537
  17/65538/65535 17/65538/65536 17/65538/65537
  """

test "the ahead list has the needed tiles that aren't in the fetch list, soonest first" {
  var frame = Frame(201, 200)
  frame.draw_with_route(no_tiles(), tilted(0.0), through([(0, 0), (1000, 0)]), look_ahead: 1.0)
  expect named(frame.fetch) == ["17/65536/65536", "17/65536/65535"]
  expect named(frame.ahead) == names(one_tile_east)
}

test "a needed tile that's held is kept and not listed, until there's no route" {
  (world, needed) = (TileId { zoom: 0, x: 0, y: 0 }, TileId { zoom: 17, x: 65_538, y: 65_536 })
  var tiles = no_tiles(), frame = Frame(201, 200)
  for id in [world, needed, TileId { ..needed, x: 65_539 }] {
    tiles.put(id, List.filled(256 * 256, u32(0)))
  }

  frame.draw_with_route(tiles, tilted(0.0), through([(0, 0), (1000, 0)]), look_ahead: 1.0)
  expect named(frame.ahead) == names(one_tile_east).filter(name => name != "17/65538/65536")
  expect frame.drawn == Set.of([world]) and frame.keep == Set.of([world, needed])

  frame.draw(tiles, tilted(0.0))
  expect frame.ahead.is_empty() and frame.keep == Set.of([world])
}

test "the ahead list wraps at the date line" {
  camera = Camera { ..tilted(0.0), position: Position(0.001, 180.0) }
  route = Route([Position(0.001, 179.999), Position(0.001, -179.999)])
  var frame = Frame(201, 200)
  frame.draw_with_route(Tiles(256, [17]), camera, route)
  expect named(frame.fetch) == ["17/0/65535", "17/131071/65535"]
  expect named(frame.ahead) == names("""
    17/0/65534 17/131070/65534 17/131071/65534 17/131070/65535 17/0/65536 17/131070/65536
    17/131071/65536 17/1/65534 17/1/65535 17/1/65536
    """)
}

test "the look-ahead is 8 tiles unless it's given, and can be from 0 to 1,000" {
  (tiles, route) = (Tiles(256, [17]), through([(0, 0), (1_000_000, 0)]))
  var frame = Frame(1, 1)
  frame.draw_with_route(tiles, tilted(0.0), route)
  expect frame.ahead.last()?.x == 65_536 + 9

  count = each(0, 1000)
  frame.draw_with_route(tiles, tilted(0.0), route, look_ahead: F64(count))
  expect frame.fetch.size + frame.ahead.size == 3 * (count + 3)
}

// README.md's example, which the tests run from here.

import tiltmap { Camera, Frame, Pin, Position, Route, TileId, Tiles }

// Yours would download /zoom/x/y from a tile server, and decode it to 0xAARRGGBB pixels.
// If any are see-through, it would premultiply them too.
pub fn download(_id: TileId) -> List<u32> { List.filled(256 * 256, u32(0xffec_e8df)) }

// The first `count` tiles, taking from the two lists by turns.
pub fn by_turns(frame: Frame, count: Size) -> List<TileId> {
  var ids = List<TileId>()
  for turn in 0..count {
    if frame.fetch.get(turn) is some(id) { ids.push(id) }
    if frame.ahead.get(turn) is some(id) { ids.push(id) }
  }

  ids.truncate(count)
  ids
}

// Only tiles outside `keep` count toward the limit, since a large screen keeps hundreds.
pub fn free_spare_tiles(frame: Frame, edit tiles: Tiles) {
  spare = tiles.ids().filter(id => not frame.keep.has(id))
  if spare.size <= 150 { return }
  for id in spare { tiles.remove(id) }
}

fn main() {
  // Tiles are 256 pixels wide, and these zoom levels can be fetched.
  var tiles = Tiles(256, [10, 11, 12, 13, 14, 15, 16, 17, 18])
  var frame = Frame(720, 1600)
  pins = [Pin { position: Position(51.5090, -0.1262), is_sticky: true }]
  route = Route([Position(51.5070, -0.1282), Position(51.5086, -0.1266), pins[0].position])

  for heading in [30.0, 31.0, 32.0] {
    // The car is a quarter along the first leg.
    // With no route, call frame.draw(tiles, camera, pins).
    camera = Camera { position: Position(51.5074, -0.1278), heading }
    frame.draw_with_route(tiles, camera, route, 0.25, pins)

    // Show frame.pixels here.
    Console.print(
      "{frame.pins.size} pin, {frame.fetch.size} tiles to fetch, {frame.ahead.size} ahead"
    )

    // Free some memory if need be, and then download the next few tiles.
    free_spare_tiles(frame, edit tiles)
    for id in by_turns(frame, 4) { tiles.put(id, download(id)) }
  }
}

// Runs the loop of README.md's example on phones' screens, parked and on a long drive.
// test/downloads.sh builds it, since it takes minutes without optimizing.

import tiltmap { Camera, Frame, Position, Route, TileId, Tiles, Zoom }
import ../demo/example { by_turns, download, free_spare_tiles }

const zooms: List<Zoom> = [10, 11, 12, 13, 14, 15, 16, 17, 18]

data DownloadedAgain { width: Int, tiles: Int, downloads: Int }
data NeverArrived { width: Int }
data TooManySpare { step: Int, spare: Int }
data RemovedFromKeep { step: Int }

fn park(width: Int, height: Int) {
  var tiles = Tiles(256, zooms), frame = Frame(width, height), downloads = List<TileId>()
  route =
    Route([Position(51.5070, -0.1282), Position(51.5086, -0.1266), Position(51.5090, -0.1262)])
  for step in 0..3600 {
    heading = [29.0, 30.0, 31.0, 30.0][step % 4]
    camera = Camera { position: Position(51.5074, -0.1278), heading }
    frame.draw_with_route(tiles, camera, route, 0.25)
    free_spare_tiles(frame, edit tiles)
    for id in by_turns(frame, 4) {
      tiles.put(id, download(id))
      downloads.push(id)
    }
  }

  distinct = Set.of(downloads).size
  if downloads.size > distinct {
    fail DownloadedAgain { width, tiles: distinct, downloads: downloads.size }
  }

  if frame.fetch.size + frame.ahead.size > 0 { fail NeverArrived { width } }
}

// Goes 20 km north-east, 10 metres at a time.
fn drive() {
  var tiles = Tiles(256, zooms), frame = Frame(1080, 2400)
  route = Route([place_at(0.0), place_at(1.0)])
  for step in 0..=2000 {
    way = F64(step) / 2000.0
    frame.draw_with_route(tiles, Camera { position: place_at(way), heading: 30.0 }, route, way)
    free_spare_tiles(frame, edit tiles)
    spare = tiles.ids().count(id => not frame.keep.has(id))
    if spare > 150 { fail TooManySpare { step, spare } }
    if not frame.keep.all(id => tiles.has(id)) { fail RemovedFromKeep { step } }
    for id in by_turns(frame, 4) { tiles.put(id, download(id)) }
  }
}

fn place_at(way: F64) -> Position { Position(51.5074 + 0.1556 * way, -0.1278 + 0.1446 * way) }

fn main() {
  for (width, height) in [(720, 1600), (1080, 2400), (1440, 3200)] { park(width, height) }
  drive()
}

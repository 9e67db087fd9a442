// Times frames for a phone's screen, and then the largest and most awkward ones.

import tiltmap { Camera, Frame, Pin, Position, Tiles, Zoom }

fn every_level() -> List<Zoom> { List.filled_by(20, zoom => Zoom(zoom)) }

fn driving(heading: F64) -> Camera { Camera { position: Position(51.5074, -0.1278), heading } }

// Holds every tile that the camera wants.
fn loaded(edit frame: Frame, camera: Camera) -> Tiles {
  var tiles = Tiles(256, every_level())
  picture = List.filled_by(256 * 256, i => u32(i))
  frame.draw(tiles, camera)
  for id in frame.fetch { tiles.put(id, picture) }
  tiles
}

fn time(name: Str, runs: Int, edit frame: Frame, tiles: Tiles, camera: Camera, pins: [Pin] = []) {
  var times = List<Duration>()
  for _ in 0..runs {
    start = Clock.monotonic()
    frame.draw(tiles, camera, pins)
    times.push(Clock.monotonic() - start)
  }

  median = (times.sorted()[runs / 2].float_seconds() * 1000.0).to_fixed(2)
  counts = "{frame.drawn.size} tiles drawn, {frame.fetch.size} to fetch, {frame.pins.size} pins"
  Console.print(
    "{frame.width}x{frame.height} {name.pad_end(26)} {median.pad_start(8)} ms  {counts}"
  )
}

fn main() {
  for (width, height) in [(720, 1600), (1080, 2400)] {
    var frame = Frame(width, height)
    for heading in [0.0, 37.0, 90.0] {
      tiles = loaded(edit frame, driving(heading))
      time("heading {heading}", 201, edit frame, tiles, driving(heading))
    }

    pins = List.filled_by(1000, i => Pin {
      position: Position(51.5074 + F64(i / 25) * 2e-4, -0.1302 + F64(i % 25) * 2e-4),
    })

    tiles = loaded(edit frame, driving(0.0))
    time("1,000 pins", 51, edit frame, tiles, driving(0.0), pins)
    time("no tiles yet", 201, edit frame, Tiles(256, every_level()), driving(37.0))
    time("only zoom 17", 51, edit frame, Tiles(256, [17]), driving(37.0))
    time("zoom 3 with only zoom 17", 3, edit frame, Tiles(256, [17]), Camera {
      ..driving(37.0),
      zoom: 3.0,
    })
  }

  var frame = Frame(16_384, 16_384)
  tiles = loaded(edit frame, driving(37.0))
  time("largest screen", 3, edit frame, tiles, driving(37.0))
}

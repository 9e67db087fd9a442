const blank: u32 = 0
const world = TileId { zoom: 0, x: 0, y: 0 }

// Looks straight down at the whole map, which is 256 pixels wide.
fn overhead(heading: F64) -> Camera {
  Camera { position: Position.on_map(0.5, 0.5), heading, zoom: 0.0, tilt: 0.0, car_row: 0.5 }
}

// The middle of each quarter of the picture, in reading order.
fn quarters(frame: Frame) -> List<u32> {
  [(64, 64), (192, 64), (64, 192), (192, 192)].map(((x, y)) => frame.pixels[y * 256 + x])
}

test "the map turns so that the heading is up" {
  var tiles = Tiles(2, [0])
  tiles.put(world, [1, 2, 3, 4])
  expect quarters(render(tiles, overhead(0.0), 256, 256)) == [1, 2, 3, 4]
  expect quarters(render(tiles, overhead(90.0), 256, 256)) == [2, 4, 1, 3]
  expect quarters(render(tiles, overhead(180.0), 256, 256)) == [4, 3, 2, 1]
}

test "a missing tile shows its own part of a coarser one, and else is blank" {
  north_east = TileId { zoom: 1, x: 1, y: 0 }
  var tiles = Tiles(2, [0, 1]), frame = Frame(256, 256)
  tiles.put(north_east, [9, 9, 9, 9])
  frame.draw(tiles, overhead(0.0), style: Style { blank })
  expect quarters(frame) == [blank, 9, blank, blank]

  tiles.put(world, [1, 2, 3, 4])
  frame.draw(tiles, overhead(0.0))
  expect quarters(frame) == [1, 9, 3, 4]
  expect frame.drawn == Set.of([world, north_east])
}

test "a tile is asked for until it arrives, even while another stands in" {
  var tiles = Tiles(2, [1])
  tiles.put(world, [1, 2, 3, 4])
  camera = Camera { ..overhead(0.0), position: Position.on_map(0.6, 0.45) }
  var frame = render(tiles, camera, 256, 256)
  expect frame.fetch.map(id => "{id}") == ["1/1/0", "1/1/1", "1/0/0", "1/0/1"]

  tiles.put(frame.fetch[0], [9, 9, 9, 9])
  frame.draw(tiles, camera)
  expect frame.fetch.map(id => "{id}") == ["1/1/1", "1/0/0", "1/0/1"]
}

test "the ground fades into haze, and above the horizon there's sky" {
  var tiles = Tiles(1, [0])
  tiles.put(world, [0xff00_0000])
  style = Style { haze: 0xff00_00ff, sky: 0xff00_ff00 }

  // At this tilt the horizon is 100 rows above the car.
  camera = Camera { ..overhead(0.0), zoom: 10.0, tilt: 2.0.atan().to_degrees(), car_row: 0.75 }
  column = render(tiles, camera, 1, 200, style: style).pixels
  expect column[150] == 0xff00_0000
  expect column[50] == style.haze
  expect column[50..].reversed().is_sorted()
  expect column[..50].all(pixel => (pixel & 0xff00) != 0)
}

test "a tile's alpha ends up in the frame" {
  var tiles = Tiles(2, [0])
  tiles.put(world, [0x8011_2233; 4])
  camera = Camera { position: Position(0.0, 0.0), heading: 0.0, tilt: 0.0 }
  frame = render(tiles, camera, 201, 200, style: Style { blank: 0xff00_00ff })
  expect frame.pixels.all(pixel => pixel == 0x8011_2233)
}

test "the alphas of the sky, the haze and blank ground end up in the frame" {
  camera = Camera { position: Position(0.0, 0.0), heading: 0.0, tilt: 80.0 }
  style = Style { sky: 0x2011_2233, haze: 0x4011_2233, blank: 0x8011_2233 }
  column = render(Tiles(2, [0]), camera, 1, 200, style: style).pixels
  expect (column[0], column[115], column[150]) == (style.sky, style.haze, style.blank)
}

test "each row takes one level, and farther rows take coarser ones" {
  // Each tile is painted with the number of its level, and the haze is out of the way.
  var tiles = Tiles(256, [12, 13, 14, 15, 16, 17, 18]), frame = Frame(3, 200)
  style = Style { haze_start: 99.0, haze_end: 100.0 }
  camera = Camera { position: Position(48.85, 2.35), heading: 20.0, tilt: 2.0.atan().to_degrees() }
  frame.draw(tiles, camera, style: style)
  for id in frame.fetch { tiles.put(id, List.filled(256 * 256, u32(id.zoom))) }
  frame.draw(tiles, camera, style: style)
  expect frame.fetch.is_empty()

  // The horizon is at 50 and the car at 150. Level z ends at 50 + 100 * 2^((z - 16.5) / 1.5).
  // The middle of row 62 is exactly on such an end, so rounding decides its level.
  bands = [(12, 51, 62), (13, 63, 70), (14, 70, 81), (15, 81, 100), (16, 100, 129), (17, 129, 176)]
  for (zoom, top, bottom) in bands {
    expect frame.pixels[3 * top..3 * bottom].all(pixel => pixel == zoom)
  }

  expect frame.pixels[3 * 176..].all(pixel => pixel == 18)
}

test "bad input is refused, and leaves the frame as it was" {
  expect Frame(each(-1, 0, 16_385), 1) fails :bad_screen_size
  expect Frame(1, each(0, 16_385)) fails :bad_screen_size

  tiles = Tiles(2, [0])
  var frame = render(tiles, overhead(0.0), 2, 2)
  before = frame.pixels
  expect frame.draw(tiles, overhead(F64.nan())) fails :bad_heading
  style = Style { blank, haze_end: each(0.0, 100.1, F64.nan()) }
  expect frame.draw(tiles, overhead(0.0), style: style) fails :bad_haze
  expect frame.pixels == before
}

// Where a route's line is painted, and in what colors.

import ../tiltmap { Camera, Frame, Position, Route, Style, TileId, Tiles }
import ./fixtures { blank, drawn, no_tiles, pin, red, through, tilted }
import ./pixels { expect_color, gap, is_opaque, pixel_at }

const remaining: u32 = 0xff1a_73e8
const driven: u32 = 0xff9a_a0a6

fn right_turn() -> Route { through([(0, -40), (0, 100), (60, 100)]) }

test "the line has round ends and corners, and a color for each part" {
  frame = drawn(route: right_turn(), progress: 0.25)
  expect_color(frame, remaining, [(100, 100), (105, 100), (130, 50), (97, 47), (163, 50)])
  expect_color(frame, driven, [(100, 170)])
  expect_color(frame, blank, [(109, 100), (93, 43), (169, 50)])
}

test "the line is over tiles and under pins" {
  var tiles = no_tiles(), frame = Frame(201, 200)
  if each(true, false) {
    tiles.put(TileId { zoom: 0, x: 0, y: 0 }, List.filled(256 * 256, u32(7)))
  }

  frame.draw_with_route(tiles, tilted(0.0), right_turn(), 0.25, [pin(0, 0)], Style { blank })
  expect_color(frame, red, [(100, 125)])
  expect_color(frame, remaining, [(130, 50)])
}

test "a line from behind the camera narrows into the haze, and isn't in the sky" {
  frame = drawn([], tilted(60.0), route: through([(0, -10_000), (0, 10_000)]))
  expect_color(frame, remaining, [(100, 199), (108, 199), (100, 100), (102, 100)])
  expect_color(frame, blank, [(112, 199), (106, 100)])
  expect_color(frame, 0xff63_9fec, [(100, 70)])

  bare = drawn([], tilted(60.0))
  expect frame.pixels[..41 * 201] == bare.pixels[..41 * 201]
}

test "alpha is applied once, and what remains hides what's driven" {
  route = through([(0, 0), (0, 100), (0, 0)])
  style = Style { blank, route_remaining: 0x80ff_0000 }
  frames = [0.0, 1.0, 2.0].map(progress => drawn(style: style, route: route, progress: progress))
  expect gap(pixel_at(frames[0], 100, 100), 0xff80_007f) <= 2
  expect frames[1].pixels == frames[0].pixels
  expect_color(frames[2], driven, [(100, 100)])
  expect gap(pixel_at(frames[2], 100, 150), 0xff80_007f) <= 2
  expect frames.all(frame => frame.pixels.all(is_opaque))
}

test "the line crosses the date line" {
  camera = Camera { ..tilted(0.0), position: Position(0.001, 180.0) }
  frame = drawn([], camera, route: Route([Position(0.001, 179.999), Position(0.001, -179.999)]))
  expect_color(frame, remaining, [(10, 150), (100, 150), (190, 150)])
}

test "a line around the world is shown once, though the map repeats" {
  route = Route(List.filled_by(7, i => Position(0.0, 120.0 * F64(i))))
  camera = Camera { ..tilted(0.0), position: Position(0.0, each(0.0, 77.0, 180.0)), zoom: 0.0 }
  var frame = Frame(600, 4)
  frame.draw_with_route(Tiles(256, [0]), camera, route, style: Style { blank })
  for i, pixel in frame.pixels {
    expect pixel == if 172 <= i % 600 < 428 { remaining } else { blank }
  }
}

test "a route that goes nowhere is a dot" {
  frame = drawn(route: through([(0, 0), (0, 0)]), progress: each(0.0, 0.5, 1.0))
  expect_color(frame, remaining, [(100, 150)])
  expect_color(frame, blank, [(110, 150)])
}

test "many short legs look like one long one, even where each is thinner than a row" {
  (camera, style) =
    (tilted(80.0), Style { blank, route_width: 100.0, haze_start: 99.0, haze_end: 100.0 })
  many = drawn([], camera, style, route: through(List.filled_by(2001, i => (i, 10 * i))))
  one = drawn([], camera, style, route: through([(0, 0), (2000, 20_000)]))
  for i, pixel in many.pixels { expect gap(pixel, one.pixels[i]) <= 1 }
}

test "a bad progress, width or look-ahead is refused, and leaves the frame as it was" {
  (tiles, camera, route) = (no_tiles(), tilted(30.0), right_turn())
  var frame = drawn(route: route, progress: 0.25)
  before = frame
  for progress in [-0.1, 2.1, F64.nan()] {
    expect frame.draw_with_route(tiles, camera, route, progress) fails :bad_progress
  }

  for route_width in [0.0, 0.99, 257.0, F64.nan()] {
    style = Style { route_width }
    expect frame.draw_with_route(tiles, camera, route, style: style) fails :bad_route_width
  }

  for look_ahead in [-1.0, 1001.0, F64.nan()] {
    expect frame.draw_with_route(tiles, camera, route, look_ahead: look_ahead) fails :bad_look_ahead
  }

  expect frame == before
}

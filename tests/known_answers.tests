// Exact answers for the small rules that are easy to lose when the code is reshaped.

import ../tiltmap { Camera, Frame, Pin, Position, Route, Style, Tiles }
import ./fixtures { named, pixel_width, red }
import ./pixels { expect_color }

// The car is where four tiles meet, so that some of them are equally near.
fn at_center() -> Camera {
  Camera { position: from_center(0, 0), heading: 0.0, tilt: 0.0 }
}

fn from_center(east: F64, north: F64) -> Position {
  Position.on_map(0.5 + east * pixel_width, 0.5 - north * pixel_width)
}

fn one_level() -> Tiles { Tiles(256, [17]) }

test "tiles that are equally near are fetched in the screen's reading order" {
  var frame = Frame(201, 200)
  frame.draw(one_level(), at_center())
  expect named(frame.fetch)
    == ["17/65536/65536", "17/65536/65535", "17/65535/65536", "17/65535/65535"]

  frame.draw(one_level(), Camera { ..at_center(), heading: 180.0 })
  expect named(frame.fetch)
    == ["17/65536/65536", "17/65535/65536", "17/65536/65535", "17/65535/65535"]
}

test "a pin is shown once, though the map repeats" {
  pins = [Pin { position: from_center(0, 0), color: red }]
  frame = tiltmap.render(one_level(), Camera { ..at_center(), zoom: 0.0 }, 600, 200, pins)
  expect frame.pins.map(shown => (shown.x, shown.y)) == [(300.0, 150.0)]
  expect_color(frame, red, [(300, 125)])
  expect_color(frame, Style {}.blank, [(44, 125), (556, 125)])
}

test "a pin far past the haze's end is half as tall, and keeps its color" {
  pins = [Pin { position: from_center(0, 100_000), color: red }]
  frame = tiltmap.render(one_level(), Camera { ..at_center(), tilt: 60.0 }, 201, 200, pins)
  shown = frame.pins[0]
  expect shown.x == 100.5 and shown.y.is_near(34.80, 0.01)
  expect shown.height == 32.0 and shown.depth.is_near(434.01, 0.01)
  expect_color(frame, red, [(100, 22)])
}

test "level pins have exactly the same depth, and are listed as they were given" {
  camera = Camera { ..at_center(), heading: 45.0, tilt: 60.0 }
  (north, east) = (from_center(0, 10), from_center(10, 0))
  pins = each([north, east], [east, north]).map(position => Pin { position, color: red })
  shown = tiltmap.render(one_level(), camera, 201, 200, pins).pins
  expect shown.map(pin => pin.index) == [0, 1]
  expect shown[0].depth == shown[1].depth and shown[0].depth.is_near(1.03, 0.01)
}

test "a route's line is painted past the map's edge, where no tile is wanted" {
  camera = Camera { ..at_center(), position: Position.on_map(0.5, 0.0) }
  route = Route([-50.0, 50.0].map(east => Position.on_map(0.5 + east * pixel_width, 0.0)))
  var frame = Frame(201, 200)
  frame.draw_with_route(one_level(), camera, route)
  expect_color(frame, 0xff1a_73e8, [(100, 146)])
  expect_color(frame, Style {}.blank, [(100, 140)])
  expect named(frame.fetch) == ["17/65536/0", "17/65535/0"]
}

test "with no route, a bad route width is accepted and changes nothing" {
  style = Style { route_width: each(0.0, 257.0, F64.nan()) }
  expect tiltmap.render(one_level(), at_center(), 201, 200, style: style)
    == tiltmap.render(one_level(), at_center(), 201, 200)
}

fn refusal(tilt: F64, haze_end: F64, route_width: F64, progress: F64, look_ahead: F64) -> Text {
  (camera, style) = (Camera { ..at_center(), tilt }, Style { haze_end, route_width })
  route = Route([from_center(0, 0), from_center(0, 50)])
  var frame = Frame(201, 200)
  frame.draw_with_route(one_level(), camera, route, progress, [], style, look_ahead) catch e {
    return "{e}"
  }

  "accepted"
}

// Of several bad inputs, the first in this order is the one that's reported.
test refusal {
  90.0, 101.0, 0.0, -1.0, -1.0 => "the tilt must be at least 0 and less than 90"
  0.0, 101.0, 0.0, -1.0, -1.0  => "the haze needs 0 < haze_start < haze_end <= 100"
  0.0, 24.0, 0.0, -1.0, -1.0   => "route_width must be from 1 to 256"
  0.0, 24.0, 14.0, -1.0, -1.0  => "the progress must be from 0 to the number of legs"
  0.0, 24.0, 14.0, 0.0, -1.0   => "the look-ahead must be from 0 to 1000"
  0.0, 24.0, 14.0, 0.0, 8.0    => "accepted"
}

// The camera, places, pins and routes that tests with known answers start from. scenes.tests
// generates random ones.

import ../tiltmap { Camera, Frame, Pin, Position, Route, Style, TileId, Tiles }

pub const red: u32 = 0xffff_0000
pub const green: u32 = 0xff00_ff00
pub const blue: u32 = 0xff00_00ff
pub const black: u32 = 0xff00_0000

// The ground in a frame from `drawn`.
pub const blank = blue

// In widths of the map, at the default zoom.
pub const pixel_width = 1.0 / F64(1 << 25)

// The place that's this many pixels from the car, which is in the middle of tile 17/65536/65536.
pub fn from_car(east: F64, north: F64) -> Position {
  Position.on_map(0.5 + (128.0 + east) * pixel_width, 0.5 + (128.0 - north) * pixel_width)
}

pub fn pin(east: F64, north: F64, color: u32 = red) -> Pin {
  Pin { position: from_car(east, north), color }
}

pub fn sticky(east: F64, north: F64, color: u32 = red) -> Pin {
  Pin { ..pin(east, north, color), is_sticky: true }
}

pub fn through(places: [(Int, Int)]) -> Route {
  Route(places.map(((east, north)) => from_car(F64(east), F64(north))))
}

pub fn tilted(tilt: F64) -> Camera { Camera { position: from_car(0, 0), heading: 0.0, tilt } }

pub fn no_tiles() -> Tiles { Tiles(256, [16, 17, 18]) }

pub fn named(ids: [TileId]) -> List<Text> { ids.map(id => "{id}") }

// A frame with no tiles held. At 201 by 200, the car is at (100.5, 150).
pub fn drawn(
  pins: [Pin] = [],
  camera: Camera = tilted(0.0),
  style: Style = Style { blank },
  width: Int = 201,
  height: Int = 200,
  route: Route? = none,
  progress: F64 = 0.0,
) -> Frame {
  given = route else return tiltmap.render(no_tiles(), camera, width, height, pins, style)
  var frame = Frame(width, height)
  frame.draw_with_route(no_tiles(), camera, given, progress, pins, style)
  frame
}

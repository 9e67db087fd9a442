// The routes and cameras that frames are tested with.

import ../tiltmap { Camera, Position, Route, Tiles }

pub const blank: u32 = 0xff00_00ff

// The place that's this many pixels from the car, which is in the middle of tile 17/65536/65536.
pub fn from_car(east: Int, north: Int) -> Position {
  Position.on_map(0.5 + F64(128 + east).ldexp(-25), 0.5 + F64(128 - north).ldexp(-25))
}

pub fn through(places: [(Int, Int)]) -> Route {
  Route(places.map(((east, north)) => from_car(east, north)))
}

// In a frame of 201 by 200, the car is at (100.5, 150).
pub fn tilted(tilt: F64) -> Camera { Camera { position: from_car(0, 0), heading: 0.0, tilt } }

pub fn no_tiles() -> Tiles { Tiles(256, [16, 17, 18]) }

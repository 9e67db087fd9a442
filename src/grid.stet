// Places on the map, and the square tiles that cover it.
//
// The map is the usual Web Mercator square. x runs east and wraps around, and y runs south and
// doesn't. Both are counted in units so small that a tile at any zoom level, and a texel in that
// tile, are just runs of a coordinate's bits.

import math { tau }

pub const world_bits = 48
pub const world_size = 1 << world_bits
pub const max_zoom = 24

pub type Zoom = Int where 0 <= it <= max_zoom
pub type Coordinate = Int where 0 <= it < world_size

// A place on the map.
pub type Position { pub readonly x: Coordinate, pub readonly y: Coordinate }

pub Position is Equal

// The place is past the map's northern or southern edge, or isn't a finite number.
pub data OffMap {}

pub OffMap is Shown {
  fn text(self) -> Text { "the position isn't on the map" }
}

// Takes degrees north and degrees east. The map ends at about 85.05 degrees north and south.
pub fn Position.new(latitude: F64, longitude: F64) -> Position fails OffMap {
  claim never panics

  if not (latitude.abs() < 90.0) { fail OffMap {} }

  // A remainder is exact, but dividing first would round away where a large longitude is in its
  // lap.
  east = longitude % 360.0 / 360.0 + 0.5
  Position.on_map(east, 0.5 - latitude.to_radians().tan().asinh() / tau)
}

// Takes fractions of the map's width and height, from its north-west corner.
pub fn Position.on_map(east: F64, south: F64) -> Position fails OffMap {
  x = (east.floor_mod(1.0) * F64(world_size)).floor().to_int(0, world_size) else fail OffMap {}
  y = (south * F64(world_size)).floor().to_int(0, world_size - 1) else fail OffMap {}
  Position { x: wrap(x), y }
}

// Brings an x that has gone around the world back onto the map.
pub fn wrap(x: Int) -> Coordinate { x & (world_size - 1) }

// How far east `to` is of `from`, the shorter way around. It's negative if that way is west.
pub fn eastward(from: Coordinate, to: Coordinate) -> Int {
  claim -world_size / 2 <= result < world_size / 2
  claim (from + result).floor_mod(world_size) == to

  wrap(to - from + world_size / 2) - world_size / 2
}

// A tile's address, as in a tile server's /zoom/x/y.
pub data TileId { zoom: Zoom, x: Int, y: Int } where 0 <= x < 1 << zoom and 0 <= y < 1 << zoom

pub TileId is Shown {
  fn text(self) -> Text { "{@zoom}/{@x}/{@y}" }
}

// A tile at this zoom level is `1 << result` units wide.
pub fn tile_bits(zoom: Zoom) -> Int { world_bits - zoom }

pub fn tile_at(zoom: Zoom, x: Coordinate, y: Coordinate) -> TileId {
  TileId { zoom, x: x >> tile_bits(zoom), y: y >> tile_bits(zoom) }
}

// The tile that this place is in.
pub fn Position.tile(self, zoom: Zoom) -> TileId { tile_at(zoom, @x, @y) }

// The tile that covers this one, at the same zoom level or a coarser one.
pub fn TileId.ancestor(self, zoom: Zoom) -> TileId {
  require zoom <= @zoom

  TileId { zoom, x: @x >> (@zoom - zoom), y: @y >> (@zoom - zoom) }
}

// Zooming out from a place's tile never leads to a tile that's somewhere else.
pub proof fn ancestors_cover_the_same_place(place: Position, fine: Zoom, coarse: Zoom) {
  require coarse <= fine
  claim place.tile(fine).ancestor(coarse) == place.tile(coarse)
}

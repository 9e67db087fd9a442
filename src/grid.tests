import math { pi }
import random

test "known places are in the tiles that map servers give them" {
  expect Position.new(51.5074, -0.1278).tile(10) == TileId { zoom: 10, x: 511, y: 340 }
  expect Position.new(-33.8688, 151.2093).tile(12) == TileId { zoom: 12, x: 3768, y: 2457 }
  expect Position.new(0.0, 0.0) == Position.on_map(0.5, 0.5)
}

test "longitude wraps around" {
  expect Position.new(10.0, 180.0) == Position.new(10.0, -180.0)
  expect Position.new(10.0, 450.0) == Position.new(10.0, 90.0)
  expect Position.on_map(-1e-300, 0.5) == Position.on_map(0.0, 0.5)
}

test "it wraps to the same place after any number of laps" {
  expect Position.new(10.0, each(1e9, 1e12, 1e17)) == Position.new(10.0, 280.0)
  expect Position.new(10.0, 360.0.ldexp(53)) == Position.new(10.0, 0.0)
}

test "a place gives back the latitude and longitude that it was made from" (seed: u32) {
  var rng = random.new(seed)
  latitude = (2.0 * rng.float() - 1.0) * 85.05
  longitude = (2.0 * rng.float() - 1.0).ldexp(if rng.chance(0.5) { 8 } else { rng.below(1024) })
  place = Position.new(latitude, longitude)

  // Each is from -1 to 1 across the map. A ten-billionth of a degree is about 0.01 mm.
  (east, north) = (F64(place.x).ldexp(-47) - 1.0, 1.0 - F64(place.y).ldexp(-47))
  expect (north * pi).sinh().atan().to_degrees().is_near(latitude, 1e-10)
  degrees_off = (east * 180.0 - longitude.floor_mod(360.0)).floor_mod(360.0)
  expect min(degrees_off, 360.0 - degrees_off) < 1e-10
}

test "a place that isn't on the map is refused" {
  expect Position.new(each(85.05, -85.05), 0.0) succeeds
  expect Position.new(each(85.06, -85.06, 90.0, 180.0, F64.nan()), 0.0) fails OffMap {}
  expect Position.new(0.0, each(F64.infinity(), F64.nan())) fails OffMap {}
  expect Position.on_map(0.5, each(-1e-300, 1.0)) fails OffMap {}
}

test eastward {
  5, 8              => 3
  8, 5              => -3
  world_size - 1, 2 => 3
  2, world_size - 1 => -3
}

test "a tile's ancestors cover it" {
  tile = TileId { zoom: 3, x: 5, y: 2 }
  expect "{tile.ancestor(3)} {tile.ancestor(2)} {tile.ancestor(0)}" == "3/5/2 2/2/1 0/0/0"
}

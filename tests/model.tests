// A slow model of the view for tests to compare with. It casts a ray through each pixel from an eye
// in three dimensions, where the package works with rows and depths.

import random
import ../src/camera { Camera }
import ../src/grid { Position }

// East, south and up, in widths of the map.
pub data Vector { x: F64, y: F64, z: F64 }

fn Vector.plus(self, other: Vector, times: F64) -> Vector {
  Vector { x: @x + other.x * times, y: @y + other.y * times, z: @z + other.z * times }
}

fn Vector.dot(self, other: Vector) -> F64 { @x * other.x + @y * other.y + @z * other.z }

pub data Eye {
  at: Vector,
  sight: Vector,
  right: Vector,
  up: Vector,
  // From the eye to the car.
  distance: F64,
  // In pixels.
  center_x: F64,
  center_y: F64,
  focal_length: F64,
}

pub fn on_ground(place: Position) -> Vector {
  Vector { x: F64(place.x).ldexp(-48), y: F64(place.y).ldexp(-48), z: 0.0 }
}

pub fn Eye.new(camera: Camera, width: Int, height: Int) -> Eye {
  (h, t) = (camera.heading.to_radians(), camera.tilt.to_radians())
  sight = Vector { x: h.sin() * t.sin(), y: -h.cos() * t.sin(), z: -t.cos() }
  distance = F64(height) / (256.0 * camera.zoom.exp2())
  Eye {
    at: on_ground(camera.position).plus(sight, -distance),
    sight,
    right: Vector { x: h.cos(), y: h.sin(), z: 0.0 },
    up: Vector { x: h.sin() * t.cos(), y: -h.cos() * t.cos(), z: t.sin() },
    distance,
    center_x: F64(width) / 2.0,
    center_y: F64(height) * camera.car_row,
    focal_length: F64(height),
  }
}

// How far a point is in front of the eye, where the car is at 1.
pub fn Eye.depth(self, point: Vector) -> F64 { point.plus(@at, -1.0).dot(@sight) / @distance }

// Where the ray to a point that's in front of the eye passes through the screen.
pub fn Eye.on_screen(self, point: Vector) -> (F64, F64) {
  to = point.plus(@at, -1.0)
  scale = @focal_length / to.dot(@sight)
  (@center_x + to.dot(@right) * scale, @center_y - to.dot(@up) * scale)
}

// Where the ray through a point on the screen meets the ground, or none if it's in the sky.
pub fn Eye.ground(self, x: F64, y: F64) -> Vector? {
  ray = @sight
    .plus(@right, (x - @center_x) / @focal_length)
    .plus(@up, (@center_y - y) / @focal_length)

  if ray.z < 0.0 { @at.plus(ray, -@at.z / ray.z) } else { none }
}

// Favors the map's edges, the points of the compass and looking straight down.
pub fn any_camera(edit rng: random.Rng, zoom: F64) -> Camera {
  Camera {
    position: Position.on_map(any_fraction(edit rng), any_fraction(edit rng)),
    heading: if rng.chance(0.3) { F64(rng.between(-4, 4)) * 90.0 } else { rng.float() * 360.0 },
    zoom,
    tilt: if rng.chance(0.1) { 0.0 } else { rng.float() * 85.0 },
    car_row: rng.float(),
  }
}

fn any_fraction(edit rng: random.Rng) -> F64 {
  match rng.below(6) {
    0 => 0.0
    1 => 1.0 - 1e-9
    else => rng.float()
  }
}

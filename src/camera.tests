import random
import ../tests/model { Eye, any_camera }

fn middle() -> Position { Position.on_map(0.5, 0.5) }

// The place that's this many pixels from the middle of the map, at zoom 2.
fn place(east: F64, south: F64) -> Position {
  Position.on_map(0.5 + east / 1024.0, 0.5 + south / 1024.0)
}

fn seen(camera: Camera, place: Position) -> Text {
  point = Projection(camera, 100, 200).project(place) else return "behind"
  "{point.x.to_fixed(1)} {point.y.to_fixed(1)}"
}

test "with no tilt it's a flat map, with the heading up" {
  north = Camera { position: middle(), heading: 0.0, zoom: 2.0, tilt: 0.0 }
  expect seen(north, middle()) == "50.0 150.0"
  expect seen(north, place(10.0, -30.0)) == "60.0 120.0"
  expect seen(Camera { ..north, heading: each(90.0, -270.0) }, place(10.0, -30.0)) == "20.0 140.0"
}

test "a tilted map shrinks toward the horizon, and ends at the camera" {
  camera = Camera { position: middle(), heading: 0.0, zoom: 2.0, tilt: 30.0 }

  // 400 pixels along the ground is 200 along the line of sight, which is the distance to the car.
  expect seen(camera, place(40.0, -400.0)) == "70.0 -23.2"
  expect seen(camera, place(0.0, 399.0)) != "behind"
  expect seen(camera, place(0.0, 401.0)) == "behind"
}

test "a camera that makes no sense is refused" {
  good = Camera { position: middle(), heading: 0.0 }
  nan = F64.nan()
  expect Projection(Camera { ..good, heading: each(nan, F64.infinity()) }, 1, 1) fails :bad_heading
  expect Projection(Camera { ..good, zoom: each(nan, -0.1, 24.1) }, 1, 1) fails :bad_zoom
  expect Projection(Camera { ..good, tilt: each(nan, -0.1, 90.0) }, 1, 1) fails :bad_tilt
  expect Projection(Camera { ..good, car_row: each(nan, -0.1, 1.1) }, 1, 1) fails :bad_car_row
}

test "a row's line passes through the places that its pixels' rays hit" (seed: u32) {
  var rng = random.new(seed)
  camera = any_camera(edit rng, rng.float() * 24.0)
  (width, height) = (rng.between(1, 2000), rng.between(1, 2000))
  view = Projection(camera, width, height)
  eye = Eye(camera, width, height)
  for _ in 0..50 {
    (column, row) = (rng.below(width), rng.below(height))
    hit = eye.ground(F64(column) + 0.5, F64(row) + 0.5)
    expect (hit is not none) == (view.nearness(row) > 0.0)
    if hit is some(ground) and eye.depth(ground) < 99.0 {
      at = view.line(row).after(column)
      error = (F64(at.x) - ground.x.ldexp(48)).hypot(F64(at.y) - ground.y.ldexp(48))

      // A step is rounded to a whole unit, and a pixel is at least 65,536 units at the car.
      expect error <= F64(column) + 10.0 + view.pixel_size * 1e-6
    }
  }
}

test "the place that a pixel shows is projected onto that pixel, at any zoom and tilt" (seed: u32) {
  var rng = random.new(seed)
  var camera = any_camera(edit rng, rng.float() * 24.0)
  if rng.chance(0.3) { camera.tilt = 85.0 + rng.float() * 4.99 }
  view = Projection(camera, rng.between(1, max_screen_size), rng.between(1, max_screen_size))
  for _ in 0..50 {
    (column, row) = (rng.below(view.width), rng.below(view.height))
    if view.nearness(row) < 1.0 / max_depth { continue }
    at = view.line(row).after(column)

    // A place has to be on the map, and is only projected the shorter way around it.
    if not (0 <= at.y < 1 << 48 and (at.x - camera.position.x).abs() < 1 << 47) { continue }
    shown = Position.on_map(F64(at.x).ldexp(-48), F64(at.y).ldexp(-48))
    point = view.project(shown) else panic("a pixel shows a place that's behind the camera")

    // The line's start and each of its steps are rounded to a whole unit.
    pixels_in_unit = view.nearness(row) / view.pixel_size
    error = (point.x - F64(column) - 0.5).hypot(point.y - F64(row) - 0.5)
    expect error
      <= 1e-6 + 2.0 * F64(column + 1) * pixels_in_unit * (1.0 + F64(view.width) / F64(view.height))
  }
}

test "the rows of the largest screen fit in an Int" {
  camera = Camera {
    position: Position.on_map(0.999, 0.999),
    heading: each(0.0, 100.0, 135.0, 200.0),
    zoom: 0.0,
    tilt: each(44.8, 45.0, 46.0, 60.0, 89.9, F64(90).nextafter(0.0)),
    car_row: each(0.0, 1.0),
  }

  view = Projection(camera, max_screen_size, max_screen_size)
  rows = List.filled_by(max_screen_size, row => row)
  farthest = rows.find_where(row => view.nearness(row) >= 1.0 / max_depth) else return
  end = view.line(farthest).after(max_screen_size)
  expect end.x.abs() < 1 << 62 and end.y.abs() < 1 << 62
}

test "sin, cos and exp2 pass their checks at the ends of their ranges" {
  nudge = each(-1e-7, -1e-14, 0.0, 1e-14, 1e-7)

  // The check on the tilt is tightest where its cosine falls below 0.7.
  for tilt in [-0.0, 1e-320, 0.7.acos().to_degrees(), 45.58, F64(90).nextafter(0.0)] {
    for zoom in [-0.0, 1e-320, 1e-14, 24.0] {
      for quarter in -4..=4 {
        heading = F64(90 * quarter) + nudge
        camera = Camera { position: middle(), heading, zoom, tilt }
        expect Projection(camera, 1, 1) succeeds
        expect Projection(camera, 1, max_screen_size) succeeds
      }
    }
  }
}

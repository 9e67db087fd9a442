// Compares a route's line with a model that casts rays, and measures how far each lands from a leg.

import random
import ../tiltmap { Camera, Frame, Position, Route, Style }
import ./model { Eye, Vector, any_camera, on_ground }
import ./pixels { gap }
import ./plain
import ./scenes { any_levels, any_style, pins_in_view }

data Segment { x: F64, y: F64, east: F64, south: F64 }

fn Segment.part(self, from: F64, to: F64) -> Segment {
  Segment {
    x: @x + @east * from,
    y: @y + @south * from,
    east: @east * (to - from),
    south: @south * (to - from),
  }
}

// How far east and south a point is from the segment's closest point.
fn Segment.to(self, point: Vector) -> (F64, F64) {
  (x, y, squared) = (point.x - @x, point.y - @y, @east * @east + @south * @south)
  way = if squared == 0.0 { 0.0 } else { ((x * @east + y * @south) / squared).clamp(0.0, 1.0) }
  (x - way * @east, y - way * @south)
}

// The driven part of a route, or the rest of it, in widths of the map.
data Part { segments: List<Segment> = [], radius: F64, car_x: F64 }

fn parts(positions: [Position], progress: F64, camera: Camera, style: Style) -> (Part, Part) {
  radius = style.route_width / 2.0 / (256.0 * camera.zoom.exp2())
  var remaining = Part { radius, car_x: on_ground(camera.position).x }
  var driven = copy remaining
  for leg in 0..positions.size - 1 {
    (a, b) = (on_ground(positions[leg]), on_ground(positions[leg + 1]))
    (east, way) = ((b.x - a.x + 0.5).floor_mod(1.0) - 0.5, progress - F64(leg))
    for lap in -2..=2 {
      whole = Segment { x: a.x + F64(lap), y: a.y, east, south: b.y - a.y }
      if (whole.x + east / 2.0 - driven.car_x).abs() > 0.5 + east.abs() + radius { continue }
      if way > 0.0 { driven.segments.push(whole.part(0.0, min(way, 1.0))) }
      if way <= 1.0 { remaining.segments.push(whole.part(max(way, 0.0), 1.0)) }
    }
  }

  (remaining, driven)
}

// Whether one segment covers all these points, and so everything between them.
fn Part.covers(self, points: [Vector]) -> Bool {
  @segments.any(segment => points.all(point => {
    (x, y) = segment.to(point)
    x * x + y * y <= @radius * @radius and (point.x - @car_x).abs() <= 0.5
  }))
}

// Whether a straight line parts these points from what each segment covers.
fn Part.misses(self, points: [Vector]) -> Bool {
  points.all(point => point.x > @car_x + 0.5)
    or points.all(point => point.x < @car_x - 0.5)
    or @segments.all(segment => points.any(from => {
      (x, y) = segment.to(from)
      points.all(
        point => (point.x - from.x + x) * x + (point.y - from.y + y) * y > @radius * x.hypot(y)
      )
    }))
}

// What a pixel should be if these fractions of it are on each part.
fn painted(under: u32, remaining: F64, driven: F64, style: Style, haze: Int) -> u32 {
  var color: u32 = 0
  for k, byte in under.le_bytes() {
    var value = F64(byte)
    for (own, fraction) in [(style.route_remaining, remaining), (style.route_driven, driven)] {
      solid = plain.mix(own | 0xff00_0000, style.haze, haze).le_bytes()[k]
      value += (F64(solid) - F64(byte)) * fraction * F64(own >> 24) / 255.0
    }

    color |= u32(value.round().to_int_clamped(0, 255)) << (8 * k)
  }

  color
}

fn check_line(
  frame: Frame,
  bare: Frame,
  positions: [Position],
  progress: F64,
  camera: Camera,
  style: Style,
) {
  eye = Eye(camera, frame.width, frame.height)
  (remaining, driven) = parts(positions, progress, camera, style)
  for i, pixel in frame.pixels {
    (x, y, under) = (F64(i % frame.width), F64(i / frame.width), bare.pixels[i])
    middle = eye.ground(x + 0.5, y + 0.5) else {
      expect pixel == under
      continue
    }

    haze = plain.haze_share(style, 1.0 / eye.depth(middle))
    corners = [0, 1, 2, 3].filter_map(k => eye.ground(x + F64(k % 2), y + F64(k / 2)))
    if corners.size == 4 and remaining.covers(corners) {
      expect gap(pixel, painted(under, 1.0, 0.0, style, haze)) <= 1
    } else if corners.size == 4 and remaining.misses(corners) and driven.covers(corners) {
      expect gap(pixel, painted(under, 0.0, 1.0, style, haze)) <= 1
    } else if corners.size == 4 and remaining.misses(corners) and driven.misses(corners) {
      expect pixel == under
    } else {
      rays = List
        .filled_by(256, k => k)
        .filter_map(
          k => eye.ground(x + (F64(k) + 0.5) / 256.0, y + (F64(k * 99 % 256) + 0.5) / 256.0)
        )
      on_remaining = F64(rays.count(hit => remaining.covers([hit]))) / 256.0
      on_driven =
        F64(rays.count(hit => driven.covers([hit]) and not remaining.covers([hit]))) / 256.0

      // The model samples the pixel, and the package measures it along scans. Each may be off by a
      // 16th.
      expect gap(pixel, painted(under, on_remaining, on_driven, style, haze)) <= 32
    }
  }
}

// Its places are in view, or near the car and often behind the camera, or anywhere, or repeats.
fn any_positions(camera: Camera, frame: Frame, edit rng: random.Rng) -> List<Position> {
  (car, reach) = (on_ground(camera.position), 4.0 * Eye(camera, frame.width, frame.height).distance)
  var positions = List<Position>()
  for _ in 0..rng.between(2, 6) {
    positions.push(match rng.below(8) {
      0 => positions.last() else camera.position
      1 => Position.on_map(rng.float(), rng.float())
      2 | 3 => Position.on_map(
        car.x + rng.normal() * reach,
        (car.y + rng.normal() * reach).clamp(0.0, 1.0 - 1e-12),
      )
      else => pins_in_view(camera, frame, 3, edit rng).first()?.position else camera.position
    })
  }

  positions
}

test "any route's line is where ray casting puts it, and nowhere else" (seed: u32) {
  set_time_limit(120s)
  var rng = random.new(seed)
  var camera = any_camera(edit rng, rng.float().powi(2) * 24.0), style = any_style(edit rng)
  if rng.chance(0.1) { camera.tilt = 85.0 + rng.float() * 4.99 }
  style.route_width = (rng.float().powi(2) * 8.0).exp2()
  solid: u32 = if rng.chance(0.5) { 0xff00_0000 } else { 0 }
  style.route_remaining = u32(rng.below(1 << 32)) | solid
  style.route_driven = u32(rng.below(1 << 32)) | solid

  var frame = Frame(rng.between(1, 32), rng.between(1, 40)), both = any_levels(camera, 2, edit rng)
  frame.draw(both.tiles, camera, style: style)
  both.put_covers(frame.fetch.first_items(12), edit rng)
  bare = tiltmap.render(both.tiles, camera, frame.width, frame.height, style: style)

  positions = any_positions(camera, frame, edit rng)
  var progress = rng.float() * F64(positions.size - 1)
  if rng.chance(0.3) { progress = progress.round() }
  frame.draw_with_route(both.tiles, camera, Route(positions), progress, style: style)
  check_line(frame, bare, positions, progress, camera, style)
}

// A far leg's strength is what its area on screen gives, so it doesn't blink.

import math { pi }
import random
import ../tiltmap { Camera, Frame, Position, Route, Style }
import ./fixtures { from_car, no_tiles, through, tilted }
import ./model { Eye, Vector }
import ./plain

// The red that a leg to one side of the car takes from a frame, at each of these headings.
fn red_taken(east: Int, near: Int, far: Int, width: Int, headings: [F64]) -> List<Int> {
  (route, style) =
    (through([(east, near), (east, far)]), Style { route_width: 1.0, haze_start: 20.0 })
  var frame = tiltmap.render(no_tiles(), tilted(60.0), width, 1600, style: style)
  bare = red_in(frame)
  headings.map(heading => {
    frame.draw_with_route(no_tiles(), Camera { ..tilted(60.0), heading }, route, style: style)
    bare - red_in(frame)
  })
}

fn red_in(frame: Frame) -> Int { frame.pixels.sum(pixel => Int((pixel >> 16) & 0xff)) }

test "a thin far leg is steady as the car turns, on either side" {
  set_time_limit(120s)
  east = each(-58, 58)
  (near, far, least, most) = each((30_000, 35_000, 50, 115), (10_000, 20_000, 1450, 1780))

  // The leg is in the middle 24 columns, so most headings are tried on those alone.
  headings = List.filled_by(101, step => F64(step - 50) / 1000.0)
  whole = red_taken(east, near, far, 720, [0.001, 0.024, 0.030])
  for red in whole + red_taken(east, near, far, 24, headings) { expect least <= red <= most }
}

test "a far leg that's thinner than a row is faint, and doesn't blink as the car moves" {
  (ahead, route_width) = each((500, 14.0), (1000, 14.0), (3000, 14.0), (800, 1.0))
  route = through([(-9000, ahead), (9000, ahead)])
  style = Style {
    blank: 0,
    route_remaining: 0xff00_00ff,
    route_width,
    haze_start: 99.0,
    haze_end: 100.0,
  }

  var frame = Frame(1, 200)
  for north in 0..300 {
    camera = Camera { ..tilted(60.0), position: from_car(0, F64(-north)) }
    frame.draw_with_route(no_tiles(), camera, route, style: style, look_ahead: 0.0)

    // A column's blue adds up to the leg's thickness, give or take one scan and two roundings.
    depth = 1.0 + F64(ahead + north) * 0.75.sqrt() / 200.0
    expected = 255.0 * route_width * 0.5 / (depth * depth)
    blue = F64(frame.pixels[40..].sum(pixel => Int(pixel & 0xff)))
    expect blue > 0.0 and blue.is_near(expected, max(expected / 16.0, 1.0) + 2.0)
  }
}

// Points around the edge of a leg's line, on the ground.
fn outline(from: Vector, to: Vector, radius: F64) -> List<Vector> {
  side = (to.y - from.y).atan2(to.x - from.x) + pi / 2.0
  List.filled_by(66, i => {
    (end, angle) = (if i < 33 { from } else { to }, side + pi * F64(i - i / 33) / 32.0)
    Vector { x: end.x + radius * angle.cos(), y: end.y + radius * angle.sin(), z: 0.0 }
  })
}

// The area of the part of a polygon that's in one row of the screen.
fn area_in(row: Int, corners: [(F64, F64)]) -> F64 {
  var area = 0.0
  for i, (x, y) in corners {
    (next_x, next_y) = corners[(i + 1) % corners.size]
    (from, to) = (y.clamp(F64(row), F64(row + 1)), next_y.clamp(F64(row), F64(row + 1)))
    if from == to { continue }
    area += (to - from) * (x + (next_x - x) * ((from + to) / 2.0 - y) / (next_y - y))
  }

  area.abs()
}

// Favors level and upright legs, and the simple slopes along which a pattern of samples lines up.
fn any_slant(edit rng: random.Rng) -> F64 {
  simple = F64(rng.between(-3, 3)).atan2(F64(1 << rng.below(6))) + F64(rng.below(4)) * pi / 2.0
  if rng.chance(0.5) { simple } else { simple + rng.normal() * (-10.0 * rng.float()).exp2() }
}

// Draws a blue leg on black, unless it wouldn't all be on the screen.
fn check_any_leg(edit rng: random.Rng) {
  var frame = Frame(48, rng.between(40, 1600))
  (tilt, heading) = (55.0 + 30.0 * rng.float(), 360.0 * rng.float())
  camera = Camera { ..tilted(tilt), heading }
  eye = Eye(camera, frame.width, frame.height)

  // Its middle is at a depth from 1 to 64.
  rise = (1.0 - (-6.0 * rng.float()).exp2()) / tilt.to_radians().tan()
  (x, y) = (20.0 + 8.0 * rng.float(), F64(frame.height) * (0.75 - rise))
  (slant, reach) = (any_slant(edit rng), 20.0 * rng.float())
  from = eye.ground(x - reach * slant.cos(), y - reach * slant.sin()) else return
  to = eye.ground(x + reach * slant.cos(), y + reach * slant.sin()) else return
  route_width = (8.0 * rng.float().powi(4)).exp2()
  edge = outline(from, to, route_width.ldexp(-26))
  if not edge.all(point => 0.0 < eye.depth(point) < 100.0) { return }
  corners = edge.map(point => eye.on_screen(point))
  if not corners.all(at => 0.0 < at.0 < 48.0 and 0.0 < at.1 < F64(frame.height)) { return }

  (haze_start, haze_end) = if rng.chance(0.3) { (2.0, 24.0) } else { (99.0, 100.0) }
  route_remaining: u32 = 0xff00_00ff
  style = Style { sky: 0, haze: 0, blank: 0, haze_start, haze_end, route_remaining, route_width }
  route = Route([from, to].map(end => Position.on_map(end.x, end.y)))
  frame.draw_with_route(no_tiles(), camera, route, style: style, look_ahead: 0.0)

  (xs, ys) = (corners.map(at => at.0).sorted(), corners.map(at => at.1).sorted())
  (across, top, bottom) = (xs[xs.size - 1] - xs[0], ys[0], ys[ys.size - 1])
  var expected = 0.0, blue = 0.0
  for row in top.to_int_clamped(0, frame.height)..bottom.ceil().to_int_clamped(0, frame.height) {
    blue += F64(frame.pixels[48 * row..48 * row + 48].sum(pixel => Int(pixel & 0xff)))
    middle = eye.ground(x, F64(row) + 0.5) else continue
    haze = plain.haze_share(style, 1.0 / eye.depth(middle))
    expected += area_in(row, corners) * F64(plain.mix(255, 0, haze))
  }

  // A short, wide leg is longest from side to side.
  length = max(across, bottom - top).ceil()
  expect blue.is_near(expected, max(expected / 16.0, 6.0 * length))
}

test "any leg has the strength of its area, to within a 16th or 6 steps a pixel" (seed: u32) {
  set_time_limit(120s)
  var rng = random.new(seed)
  for _ in 0..8 { check_any_leg(edit rng) }
}

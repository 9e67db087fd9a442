// Times a phone's frames with and without some 5,000-point city routes, with the car all along
// each. It fails if a route breaks the promise of at most double. To time one other setup, give it
// a width, a height, a zoom and a line's width.

import math { pi }
import random
import tiltmap { Camera, Frame, Position, Route, Style, Tiles }

const points = 5000

// It bends by up to `bend` radians at each point. At a corner it turns either way, unless it's
// direct.
fn city(leg_metres: F64, block_metres: F64, bend: F64, is_direct: Bool = false) -> List<Camera> {
  var rng = random.new(1), east = 0.0, north = 0.0, heading = 0.3
  List.filled_by(points, _ => {
    heading += (2.0 * rng.float() - 1.0) * bend
    if rng.chance(leg_metres / block_metres) {
      goes_right = if is_direct { heading < 0.0 } else { rng.chance(0.5) }
      heading += if goes_right { pi / 2.0 } else { -pi / 2.0 }
    }

    position = Position(51.5074 + north / 111_320.0, -0.1278 + east / 69_290.0)
    east += leg_metres * heading.sin()
    north += leg_metres * heading.cos()
    Camera { position, heading: heading.to_degrees() }
  })
}

fn median(times: [Duration]) -> F64 { times.sorted()[times.size / 2].float_seconds() * 1000.0 }

data Setup { width: Int = 720, height: Int = 1600, zoom: F64 = 17.0, route_width: F64 = 14.0 }

// Returns how many times as long the average frame takes with the route.
fn time(name: Str, places: [Camera], setup: Setup) -> F64 {
  var frame = Frame(setup.width, setup.height)
  cameras = places.map(camera => Camera { ..camera, zoom: setup.zoom })
  style = Style { route_width: setup.route_width }
  route = Route(cameras.map(camera => camera.position))
  picture = List.filled_by(256 * 256, i => 0xff00_0000 | u32(i))
  var without = 0.0, with_route = 0.0, worst = 0.0
  for at in 0..points by points / 50 {
    var tiles = Tiles(256, [10, 11, 12, 13, 14, 15, 16, 17, 18])
    frame.draw(tiles, cameras[at])
    for id in frame.fetch { tiles.put(id, picture) }

    var bare = List<Duration>(), routed = List<Duration>()
    for _ in 0..21 {
      start = Clock.monotonic()
      frame.draw(tiles, cameras[at])
      between = Clock.monotonic()
      frame.draw_with_route(tiles, cameras[at], route, F64(at), style: style)
      routed.push(Clock.monotonic() - between)
      bare.push(between - start)
    }

    without += median(bare) / 50.0
    with_route += median(routed) / 50.0
    worst = max(worst, median(routed) / median(bare))
  }

  times = "{without.to_fixed(3)} ms, and {with_route.to_fixed(3)} with the route"
  ratios = "{(with_route / without).to_fixed(2)} times, and {worst.to_fixed(2)} at worst"
  Console.print("  {name.pad_end(24)} {times}: {ratios}")
  with_route / without
}

fn time_each_route(setup: Setup) -> List<F64> {
  Console.print("{setup.width}x{setup.height} at zoom {setup.zoom}, {setup.route_width} wide")
  [
    time("2.5 km, finely drawn", city(0.5, 280.0, 0.005), setup),
    time("25 km of bending streets", city(5.0, 400.0, 0.05), setup),
    time("50 km of a rough track", city(10.0, 400.0, 0.3), setup),
    time("50 km across town", city(10.0, 400.0, 0.05, true), setup),
    time("100 km around a grid", city(20.0, 250.0, 0.0), setup),
  ]
}

type Problem = bad_number | more_than_double

fn main() {
  if Env.args() is [width, height, zoom, route_width] {
    _ = time_each_route(Setup {
      width: width.to_int() else fail Problem.bad_number,
      height: height.to_int() else fail Problem.bad_number,
      zoom: zoom.to_float() else fail Problem.bad_number,
      route_width: route_width.to_float() else fail Problem.bad_number,
    })

    return
  }

  promised = time_each_route(Setup {}) + time_each_route(Setup { width: 1080, height: 2400 })
  small = [Setup { width: 480, height: 854 }, Setup { width: 360, height: 640 }]
  for setup in small[..] + [Setup { zoom: 16.0 }, Setup { route_width: 256.0 }] {
    _ = time_each_route(setup)
  }

  if promised.any(times => times > 2.0) { fail Problem.more_than_double }
}

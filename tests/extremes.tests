import ../tiltmap { Camera, Frame, Pin, Position, Route, Style, TileId, Tiles, Zoom }

fn whole_world(size: Int, zoom: Zoom) -> Tiles {
  var tiles = Tiles(size, [zoom])
  tiles.put(TileId { zoom: 0, x: 0, y: 0 }, List.filled(size * size, u32(5)))
  tiles
}

type Side = Int where 1 <= it <= 12

test "any numbers are drawn or refused" (
  place: Position,
  pins: List<Pin>,
  numbers: [F64; 6],
  choice: u8,
  zoom: Zoom,
  width: Side,
  height: Side,
) {
  // One number at a time is wild, or nearly every frame would be refused.
  var chosen = [37.0, 17.0, 60.0, 0.75, 2.0, 24.0]
  chosen[choice % 6] = numbers[choice % 6]
  [heading, camera_zoom, tilt, car_row, haze_start, haze_end] = chosen
  camera = Camera { position: place, heading, zoom: camera_zoom, tilt, car_row }
  makes_sense = heading.is_finite()
    and 0.0 <= camera_zoom <= 24.0
    and 0.0 <= tilt < 90.0
    and 0.0 <= car_row <= 1.0
    and 0.0 < haze_start < haze_end <= 100.0

  var frame = Frame(width, height), was_drawn = true
  frame.draw(whole_world(2, zoom), camera, pins, Style { haze_start, haze_end }) catch _ {
    was_drawn = false
  }

  expect was_drawn == makes_sense
}

test "every limit can be reached at once" {
  camera = Camera {
    position: Position.on_map(each(0.0, 1.0 - 1e-16), 1.0 - 1e-16),
    heading: each(90.0, 1e300),
    zoom: each(0.0, 24.0),
    tilt: each(0.0, 60.0, F64(90).nextafter(0.0)),
    car_row: 0.5,
  }

  (width, height) = each((16_384, 1), (1, 16_384))
  style = Style { haze_start: 99.0, haze_end: 100.0, pin_height: 16_384 }
  pins = [Pin { position: camera.position }]
  frame = tiltmap.render(whole_world(1, each(0, 24)), camera, width, height, pins, style)
  expect frame.pins.size == 1
}

test "sticky pins are kept from the ends of the world, at every limit at once" {
  tilt = each(0.0, F64(90).nextafter(0.0))
  camera = Camera { position: Position(0.0, 0.0), heading: 0.0, zoom: each(0.0, 24.0), tilt }
  (width, height) = each((16_384, 1), (1, 16_384))
  style = Style { pin_height: each(1, 16_384) }
  pins = [(0.0, 0.0), (1.0 - 1e-16, 0.5)].map(((east, south)) => Pin {
    position: Position.on_map(east, south),
    is_sticky: true,
  })

  frame = tiltmap.render(whole_world(1, 0), camera, width, height, pins, style)
  expect frame.pins.size == 2
  expect frame.pins.all(pin => 0.0 < pin.x < F64(width))
  expect frame.pins.all(pin => 0.0 < pin.y - pin.height / 2.0 < F64(height))
}

test "haze that starts at the lens doesn't hide the road at the car" {
  camera = Camera { position: Position(0.0, 0.0), heading: 0.0, tilt: 0.0 }
  style = Style { haze_start: each(0.01, 1e-9, 1e-320) }
  frame = tiltmap.render(whole_world(1, 17), camera, 2, 2, style: style)
  expect not frame.pixels.has(style.haze)
  expect frame.fetch == tiltmap.render(whole_world(1, 17), camera, 2, 2).fetch
}

test "a tile of any size can be put and drawn" {
  set_time_limit(120s)
  size = 1 << each(0..=12)
  camera = Camera { position: Position(0.0, 0.0), heading: 0.0, zoom: 0.0, tilt: 0.0 }
  expect tiltmap.render(whole_world(size, 0), camera, 2, 2).pixels == [5, 5, 5, 5]
}

test "a route can be drawn at every limit at once" {
  set_time_limit(120s)
  corner = Position.on_map(0.0, 0.0)
  tilt = each(0.0, 60.0, F64(90).nextafter(0.0))
  camera = Camera { position: corner, heading: 90.0, zoom: each(0.0, 24.0), tilt, car_row: 0.0 }
  route = Route([corner, corner, Position.on_map(0.5, 1.0 - 1e-16), corner])
  style = Style { haze_start: 99.0, haze_end: 100.0, route_width: 256.0 }
  var frame = Frame(1, 20)
  frame.draw_with_route(
    whole_world(1, each(0, 24)),
    camera,
    route,
    each(0.0, 3.0),
    [],
    style,
    1000.0,
  )
  expect frame.pixels.all(pixel => pixel == style.route_remaining)
}

test "the longest route can go around the world again and again" {
  set_time_limit(120s)

  // Each leg is a tie, so this goes west 50,000 times, which is more units than an Int can count.
  route = Route(List.filled_by(100_000, i => Position.on_map(F64(i % 2) / 2.0, 0.5)))
  camera = Camera { position: Position(0.0, 77.0), heading: 0.0, tilt: 0.0 }
  var frame = Frame(1, 1)
  frame.draw_with_route(Tiles(1, [2]), camera, route, 99_000.5, look_ahead: 1000.0)
  expect frame.pixels == [0xff1a_73e8] and frame.fetch.size + frame.ahead.size == 4 * 3
}

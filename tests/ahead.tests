// The ahead list and the keep set.

import random
import ../tiltmap { Camera, Frame, Position, Route, TileId, Tiles, Zoom }
import ./fixtures { named, no_tiles, through, tilted }
import ./model { any_camera }
import ./plain_ahead
import ./scenes { Both, any_style, pins_in_view }

fn names(text: Str) -> List<Text> { text.words().map(word => "{word}") }

const one_tile_east = """
  16/32767/32767 16/32768/32767 16/32769/32767 16/32767/32768 16/32768/32768 16/32769/32768
  16/32767/32769 16/32768/32769 16/32769/32769
  17/65535/65535 17/65537/65535 17/65535/65536 17/65537/65536 17/65535/65537 17/65536/65537
  17/65537/65537
  17/65538/65535 17/65538/65536 17/65538/65537
  """

test "the ahead list has the needed tiles that aren't in the fetch list, soonest first" {
  var frame = Frame(201, 200)
  frame.draw_with_route(no_tiles(), tilted(0.0), through([(0, 0), (1000, 0)]), look_ahead: 1.0)
  expect named(frame.fetch) == ["17/65536/65536", "17/65536/65535"]
  expect named(frame.ahead) == names(one_tile_east)
}

test "a needed tile that's held is kept and not listed, until there's no route" {
  (world, needed) = (TileId { zoom: 0, x: 0, y: 0 }, TileId { zoom: 17, x: 65_538, y: 65_536 })
  var tiles = no_tiles(), frame = Frame(201, 200)
  for id in [world, needed, TileId { ..needed, x: 65_539 }] {
    tiles.put(id, List.filled(256 * 256, u32(0)))
  }

  frame.draw_with_route(tiles, tilted(0.0), through([(0, 0), (1000, 0)]), look_ahead: 1.0)
  expect named(frame.ahead) == names(one_tile_east).filter(name => name != "17/65538/65536")
  expect frame.drawn == Set.of([world]) and frame.keep == Set.of([world, needed])

  frame.draw(tiles, tilted(0.0))
  expect frame.ahead.is_empty() and frame.keep == Set.of([world])
}

test "the ahead list wraps at the date line" {
  camera = Camera { ..tilted(0.0), position: Position(0.001, 180.0) }
  route = Route([Position(0.001, 179.999), Position(0.001, -179.999)])
  var frame = Frame(201, 200)
  frame.draw_with_route(Tiles(256, [17]), camera, route)
  expect named(frame.fetch) == ["17/0/65535", "17/131071/65535"]
  expect named(frame.ahead) == names("""
    17/0/65534 17/131070/65534 17/131071/65534 17/131070/65535 17/0/65536 17/131070/65536
    17/131071/65536 17/1/65534 17/1/65535 17/1/65536
    """)
}

test "the look-ahead is 8 tiles unless it's given, and can be from 0 to 1,000" {
  (tiles, route) = (Tiles(256, [17]), through([(0, 0), (1_000_000, 0)]))
  var frame = Frame(1, 1)
  frame.draw_with_route(tiles, tilted(0.0), route)
  expect frame.ahead.last()?.x == 65_536 + 9

  count = each(0, 1000)
  frame.draw_with_route(tiles, tilted(0.0), route, look_ahead: F64(count))
  expect frame.fetch.size + frame.ahead.size == 3 * (count + 3)
}

// Half of these keep to a grid of half tiles, and so run along edges and through corners.
fn wander(from: Position, zoom: Zoom, edit rng: random.Rng) -> List<Position> {
  grain = if rng.chance(0.5) { 2 } else { 1 << 20 }
  across = grain << zoom
  var x = from.tile(zoom).x * grain, y = from.tile(zoom).y * grain, positions = List<Position>()
  for _ in 0..rng.between(2, 7) {
    if rng.chance(0.7) { x += rng.between(-3 * grain, 3 * grain) }
    if rng.chance(0.7) {
      y = (y + rng.between(-3 * grain, 3 * grain)).clamp(0, across - 1)
    }

    positions.push(Position.on_map(F64(x) / F64(across), F64(y) / F64(across)))
  }

  positions
}

test "any route's tiles are the plain version's, and only the kept ones matter" (seed: u32) {
  var rng = random.new(seed)

  // Tiles are 32 pixels wide, so the level that suits the car is 3 finer than its zoom.
  (camera, style) = (any_camera(edit rng, rng.float().powi(2) * 24.0), any_style(edit rng))
  near = camera.zoom.to_int_clamped(0, 24) + 3
  zooms = List.filled_by(rng.between(1, 5), _ => Zoom((near + rng.between(-5, 2)).clamp(0, 24)))
  level = zooms.sorted_by(zoom => (F64(zoom - 3) - camera.zoom).abs())[0]

  positions = wander(camera.position, level, edit rng)
  progress = F64(rng.between(0, 4 * (positions.size - 1))) / 4.0
  look_ahead = F64(rng.below(40)) / 4.0
  needed = plain_ahead.needed(positions, progress, look_ahead, zooms, level)

  var both = Both(32, zooms), frame = Frame(rng.between(1, 30), rng.between(1, 30))
  frame.draw(both.tiles, camera, style: style)
  some_tiles = frame.fetch.first_items(4) + needed.filter(_ => rng.chance(0.05))
  both.put_covers(some_tiles + [positions[0].tile(level)], edit rng)
  (route, pins) = (Route(positions), pins_in_view(camera, frame, 2, edit rng))
  frame.draw_with_route(both.tiles, camera, route, progress, pins, style, look_ahead)
  expect frame.ahead == needed.filter(id => not both.tiles.has(id) and not frame.fetch.has(id))
  expect frame.keep == frame.drawn.union(Set.of(needed.filter(id => both.tiles.has(id))))

  bare = tiltmap.render(both.tiles, camera, frame.width, frame.height, pins, style)
  expect (frame.fetch, frame.drawn, frame.pins) == (bare.fetch, bare.drawn, bare.pins)

  before = frame
  for id in both.tiles.ids() {
    if not frame.keep.has(id) { both.remove(id) }
  }

  frame.draw_with_route(both.tiles, camera, route, progress, pins, style, look_ahead)
  expect frame == before
}

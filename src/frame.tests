import random
import ../tests/model { any_camera }
import ../tests/plain
import ../tests/fixtures { no_tiles, through, tilted }
import ../tests/scenes { any_levels, any_style, pins_in_view }

test "a frame is the plain version's, however it's cut into bands and rounds" (seed: u32) {
  set_time_limit(120s)
  var rng = random.new(seed)
  (camera, style) = (any_camera(edit rng, rng.float() * 24.0), any_style(edit rng))
  var frame = Frame(rng.between(1, 40), rng.between(1, 50))
  var both = any_levels(camera, rng.below(7), edit rng)
  frame.draw(both.tiles, camera, style: style)
  both.put_covers(frame.fetch.first_items(12), edit rng)

  pins = pins_in_view(camera, frame, rng.below(4), edit rng)
  expected = plain.draw(both.atlas, camera, frame.width, frame.height, pins, style)
  view = Projection(camera, frame.width, frame.height)
  scene = Scene { tiles: both.tiles, view, style, pins, shown: expected.pins }
  covers = draw_bands(scene, rng.between(1, 9), rng.between(1, 25), edit frame.pixels)
  expect frame.pixels == expected.pixels
  expect fetch_list(covers.missing(both.tiles), camera.position) == expected.fetch
  expect covers.drawn(both.tiles).keys() == expected.drawn
}

test "a route's line is the same, however the frame is cut into bands and rounds" {
  (tiles, camera) = (no_tiles(), tilted(60.0))
  route = through([(0, -90), (0, 20), (-15, 25), (30, 80), (-40, 900)])
  var frame = Frame(40, 70), pixels = List.filled(40 * 70, u32(0))
  frame.draw_with_route(tiles, camera, route, 1.5)

  view = Projection(camera, 40, 70)
  line = RouteLine(route, route.progress(1.5), view, Style {})
  scene = Scene { tiles, view, style: Style {}, pins: [], shown: [], line }
  _ = draw_bands(scene, each(1, 7, 16, 22), each(5, 32, 70), edit pixels)
  expect pixels == frame.pixels
}

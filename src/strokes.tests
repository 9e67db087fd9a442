import ../tests/routes { through, tilted }
import ./camera { Camera }
import ./grid { Position }

fn ends(strokes: [Stroke]) -> List<(F64, F64, F64, F64)> {
  strokes.map(each => (each.near.right, each.near.ahead, each.far.right, each.far.ahead))
}

test "rows get the legs that come near them, split at the progress" {
  route = through([(0, -40), (0, 100), (200, 100), (200, -40)])
  view = Projection(tilted(0.0), 201, 200)
  at_car = Strokes(route, route.progress(0.25), view, 7.0, 140, 150)
  expect ends(at_car.driven) == [(0.0, -40.0, 0.0, -5.0)]
  expect ends(at_car.remaining) == [(0.0, -5.0, 0.0, 100.0)]
  expect Strokes(route, route.progress(0.25), view, 7.0, 0, 44).remaining.size == 2
  expect Strokes(route, route.progress(0.25), view, 7.0, 0, 42).remaining.is_empty()
}

test "a leg across the far side of the world is on both sides of the car" {
  route = Route([Position.on_map(0.875, 0.5), Position.on_map(0.125, 0.5)])
  camera = Camera { ..tilted(0.0), position: Position.on_map(0.5, 0.5), zoom: 0.0 }
  found = Strokes(route, route.progress(0.0), Projection(camera, 256, 8), 1.0, 0, 8)
  expect ends(found.remaining) == [(-160.0, 0.0, -96.0, 0.0), (96.0, 0.0, 160.0, 0.0)]
}

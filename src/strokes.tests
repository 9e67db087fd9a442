import random
import ../tests/fixtures { through, tilted }
import ../tests/model { any_camera, on_ground }
import ./camera { Camera }
import ./color
import ./grid { Position }
import ./patches { Patch }
import ./route_line { RouteLine }
import ./style { Style }

fn ends(strokes: [Stroke]) -> List<(F64, F64, F64, F64)> {
  strokes.map(each => (each.near.right, each.near.ahead, each.far.right, each.far.ahead))
}

test "rows get the legs that come near them, split at the progress" {
  route = through([(0, -40), (0, 100), (200, 100), (200, -40)])
  view = Projection(tilted(0.0), 201, 200)
  at_car = Strokes(route, route.progress(0.25), view, 7.0, 140, 150)
  expect ends(at_car.driven) == [(0.0, -40.0, 0.0, -5.0)]
  expect ends(at_car.remaining) == [(0.0, -5.0, 0.0, 100.0)]
  expect Strokes(route, route.progress(0.25), view, 7.0, 0, 44).remaining.size == 2
  expect Strokes(route, route.progress(0.25), view, 7.0, 0, 42).remaining.is_empty()
}

test "a leg across the far side of the world is on both sides of the car" {
  route = Route([Position.on_map(0.875, 0.5), Position.on_map(0.125, 0.5)])
  camera = Camera { ..tilted(0.0), position: Position.on_map(0.5, 0.5), zoom: 0.0 }
  found = Strokes(route, route.progress(0.0), Projection(camera, 256, 8), 1.0, 0, 8)
  expect ends(found.remaining) == [(-160.0, 0.0, -96.0, 0.0), (96.0, 0.0, 160.0, 0.0)]
}

// It starts at the car. Its legs are from a 64th of a pixel to 128 pixels, and bend by any amount.
fn winding(camera: Camera, edit rng: random.Rng) -> Route {
  step = (rng.float() * 13.0 - 6.0 - 8.0 - camera.zoom).exp2()
  bend = (-10.0 * rng.float()).exp2()
  var at = on_ground(camera.position), heading = rng.float() * 7.0
  Route(List.filled_by(rng.between(2, 150), _ => {
    heading += rng.normal() * if rng.chance(0.05) { 2.0 } else { bend }
    at.x += step * heading.sin()
    at.y = (at.y + step * heading.cos()).clamp(0.0, 1.0 - 1e-12)
    Position.on_map(at.x, at.y)
  }))
}

fn patches_in(line: RouteLine, row: Size) -> List<Patch> {
  var hazes = [color.whole; 16]
  hazes[0] = 0
  line.trace_rows(row, hazes)[0]
}

// How much of a pixel remains, and how much is covered at all.
fn shares_at(patches: [Patch], column: Int) -> (Int, Int) {
  patch = patches.first_where(each => each.left <= column < each.left + 16) else return (0, 0)
  shares = patch.shares(column - patch.left)
  (shares.remaining, shares.remaining + shares.driven)
}

test "skipping and joining spans gives the line that drawing every leg does" (seed: u32) {
  set_time_limit(120s)
  var rng = random.new(seed)
  camera = any_camera(edit rng, rng.float().powi(2) * 24.0)
  view = Projection(camera, rng.between(1, 40), rng.between(1, 30))
  (route, radius) = (winding(camera, edit rng), (rng.float() * 5.0 - 1.0).exp2())
  progress = route.progress(rng.float() * F64(route.leg_count()))

  everywhere = Window { ..Window(view, radius, 0, 1), near: -1e20, far: 1e20, aside: 1e20 }
  var all = Strokes { remaining: [], driven: [] }
  for index in 0..route.leg_count() {
    (leg, way) = (route.leg(index), (F64(progress.leg - index) + progress.way).clamp(0.0, 1.0))
    if index <= progress.leg {
      everywhere.add(everywhere.stroke_along(leg, 0.0, way), edit all.driven)
    }

    if index >= progress.leg {
      everywhere.add(everywhere.stroke_along(leg, way, 1.0), edit all.remaining)
    }
  }

  style = Style { route_width: 2.0 * radius }
  each_leg = RouteLine.along(all, view, style)
  in_frame = RouteLine.along(Strokes(route, progress, view, radius, 0, view.height), view, style)
  for row in 0..view.height {
    in_row = RouteLine.along(Strokes(route, progress, view, radius, row, row + 1), view, style)
    expected = patches_in(each_leg, row)
    for found in [patches_in(in_row, row), patches_in(in_frame, row)] {
      for column in 0..view.width {
        // Joining may change an eighth of a pixel.
        (a, b) = (shares_at(found, column), shares_at(expected, column))
        expect (a.0 - b.0).abs() <= 32 and (a.1 - b.1).abs() <= 32
      }
    }
  }
}

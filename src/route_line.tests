import math { pi }
import ../tests/fixtures { tilted }
import ./camera { Offset }
import ./patches { LineShares }
import ./strokes { Stroke }

fn stroke(left: F64, near: F64, right: F64, far: F64) -> Stroke {
  Stroke(Offset { right: left, ahead: near }, Offset { right, ahead: far })
}

// The car is at (100.5, 150).
fn rows(strokes: Strokes, radius: F64, tilt: F64 = 0.0) -> List<List<Patch>> {
  view = Projection(tilted(tilt), 201, 200)
  line = RouteLine.along(strokes, view, Style { route_width: 2.0 * radius })
  blocks = List.filled_by(13, block => line.trace_rows(16 * block, [0; 16]))
  copy blocks.flat_map(block => block)[..200]
}

fn pixels_of(patch: Patch) -> List<LineShares> { List.filled_by(lanes, k => patch.shares(k)) }

fn remaining_in(patch: Patch) -> Int { pixels_of(patch).sum(shares => Int(shares.remaining)) }

// In pixels.
fn area(strokes: List<Stroke>, radius: F64, tilt: F64 = 0.0) -> F64 {
  patches = rows(Strokes { remaining: strokes, driven: [] }, radius, tilt).flat_map(row => row)
  F64(patches.sum(remaining_in)) / 256.0
}

test "a row's patches have the share of each part, and what remains hides what's driven" {
  (remaining, driven) = (stroke(0.0, -9.0, 0.0, 9.0), stroke(3.0, -9.0, 3.0, 9.0))
  patches = rows(Strokes { remaining: [remaining], driven: [driven] }, 1.75)[150]
  expect patches.size == 1 and patches[0].left == 96
  all = pixels_of(patches[0])
  expect (all[..2] + all[10..]).all(shares => shares.remaining + shares.driven == 0)
  pixels = all[2..10]
  expect pixels.map(shares => Int(shares.remaining)) == [64, 256, 256, 256, 64, 0, 0, 0]
  expect pixels.map(shares => Int(shares.driven)) == [0, 0, 0, 0, 192, 256, 256, 64]
}

test "a stroke covers a rectangle and two half discs, however often it's repeated" {
  (right, far) =
    each((0.0, 0.0), (50.0, 0.0), (-50.0, 0.0), (0.0, 50.0), (-30.0, 40.0), (50.0, 0.1))
  found = area(List.filled(each(1, 3), stroke(0.0, 0.0, right, far)), 7.0)
  expect found.is_near(14.0 * right.hypot(far) + pi * 49.0, 0.1)
}

test "a leg that's far thinner than a row keeps its area, wherever it falls in the row" {
  for step in 0..50 {
    ahead = 2000.0 + F64(step) * 5.0
    nearness = 1.0 / (1.0 + ahead * 0.75.sqrt() / 200.0)
    expected = 201.0 * 14.0 * 0.5 * nearness * nearness
    expect area([stroke(-1e6, ahead, 1e6, ahead)], 7.0, 60.0).is_near(expected, 201.0 / 256.0)
  }
}

test "under haze, such a leg is still right to within a step of color" {
  (view, haze) = (Projection(tilted(60.0), 1, 200), Share(each(100, 128, 200, 230, 250)))
  for step in 0..50 {
    ahead = 2000.0 + F64(step) * 5.0
    strokes = Strokes { remaining: [stroke(-1e6, ahead, 1e6, ahead)], driven: [] }
    line = RouteLine.along(strokes, view, Style { route_width: 14.0 })
    [hazed, clear] = [[haze; 16], [Share(0); 16]]
    error = line.trace_rows(40, hazed).sum(row => row.sum(remaining_in))
      - line.trace_rows(40, clear).sum(row => row.sum(remaining_in))
    expect error.abs() * (256 - haze) <= 256
  }
}

test "a crowd of strokes covers just what one of each does" {
  few = [stroke(-90.0, 0.0, -80.0, 3.0), stroke(99.0, 0.0, 85.0, 2.0)]
  driven = [stroke(-88.0, 0.0, -70.0, 1.0)]
  crowd = List.filled_by(250, i => few[i % 2])
  [found, expected] = [crowd, copy few[..]].map(remaining => {
    patches = rows(Strokes { remaining, driven }, 0.6).flat_map(row => row)
    patches.flat_map(pixels_of).filter(shares => shares.remaining + shares.driven > 0)
  }) else panic("two were given")

  expect found == expected and not found.is_empty()
}

test "a stroke from far away covers what a short part of it does" {
  (right, ahead) = each((1.0, 0.0), (0.0, 1.0), (0.6, 0.8), (-0.999, 0.01))
  long = area([stroke(3.3 - 1e9 * right, -1e9 * ahead, 3.3 + 2e9 * right, 2e9 * ahead)], 0.5)
  short =
    area([stroke(3.3 - 500.0 * right, -500.0 * ahead, 3.3 + 500.0 * right, 500.0 * ahead)], 0.5)
  expect long.is_near(short, 0.1) and short >= 200.0
}

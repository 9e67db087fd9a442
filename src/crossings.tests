import random

// Ends are on a grid of quarter pixels, so that many touch.
const quarter = ticks_in_pixel / 4

fn any_crossing(edit rng: random.Rng) -> Crossing {
  var crossing = Crossing { starts: [most_ticks; lanes], ends: [0; lanes] }
  (left, spread) = (rng.below(64), 1 << rng.below(5))
  for k in rng.below(8)..rng.between(4, 16) {
    crossing.starts[k] = i32((left + rng.below(spread)) * quarter)
    crossing.ends[k] = crossing.starts[k] + i32(rng.between(1, spread) * quarter)
  }

  crossing
}

test "however crossings overlap, each place that's covered counts once" (seed: u32) {
  var rng = random.new(seed)
  given = List.filled_by(rng.below(40), _ => any_crossing(edit rng))
  var apart = copy given
  kept = join(edit apart, 0, 0)
  apart.truncate(kept)
  separate(edit apart)

  var expected = [0; lanes]
  for tick in 0..lanes * ticks_in_pixel by quarter {
    for k in 0..lanes {
      if given.any(each => each.starts[k] <= tick < each.ends[k]) {
        expected[tick / ticks_in_pixel] += quarter
      }
    }
  }

  found = apart.map(crossing => crossing.ticks_from(0))
  for pixel, ticks in expected { expect found.sum(each => Int(each[pixel])) == ticks }
  expect ticks_under_crowd(given, 24)[..lanes].map(ticks => Int(ticks)) == expected
}

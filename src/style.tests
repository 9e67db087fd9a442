import random

test "the haze only thickens with depth, from none at its start to all at its end" {
  style = Style { haze_start: 2.0, haze_end: 10.0 }
  expect [1.0, 0.5, 0.3, 0.1, 0.0, -3.0].map(nearness => style.haze_share(nearness))
    == [0, 0, 128, 256, 256, 256]

  expect List.filled_by(1000, i => style.haze_share(1.0 - F64(i) / 999.0)).is_sorted()
}

test "any haze thickens from its start, and doesn't hide the ground far short of its end" (
  seed: u32,
) {
  var rng = random.new(seed)
  haze_end = 100.0 * (-10.0 * rng.float()).exp2()
  haze_start = 0.999 * haze_end * (-20.0 * rng.float().powi(2)).exp2()
  style = Style { haze_start, haze_end }
  expect style.haze_share(1.0 / haze_start) == 0
  expect style.haze_share(7.0 / haze_end) < color.whole
  expect style.haze_share(1.0 / haze_end) == color.whole

  depths = List.filled_by(100, i => haze_start + (haze_end - haze_start) * (F64(i) / 99.0).powi(3))
  expect depths.map(depth => style.haze_share(1.0 / depth)).is_sorted()
}

test "the sky fades into the haze at the horizon" {
  style = Style {}
  expect style.backdrop(each(0.05, 0.0, -1e-6)) == style.haze
  expect style.backdrop(-5.0) == style.sky
}

test "the haze has to start before it ends, and end within reach" {
  expect Style { haze_end: 100.0 }.check() succeeds
  expect Style { haze_start: each(0.0, -1.0, 24.0, F64.nan()) }.check() fails :bad_haze
  expect Style { haze_end: each(1.0, 100.1, F64.nan()) }.check() fails :bad_haze
}

// How a frame looks. Every color is 0xAARRGGBB. The sky, the haze and blank ground are
// premultiplied by alpha, and a route's colors aren't.

import ./camera { max_depth, max_screen_size }
import ./color { Share, mix, share }
import ./problem { DrawProblem, RouteProblem }

pub data Style {
  // High in the sky. Toward the horizon it fades into the haze.
  sky: u32 = 0xff5f_a3e6,
  haze: u32 = 0xffe3_edf5,
  // The ground where no tile covers it.
  blank: u32 = 0xffe4_e1da,
  // The depths at which the haze begins and at which it hides the ground, where the car is at 1.
  // No tiles are wanted beyond its end, which can be up to 100.
  haze_start: F64 = 2.0,
  haze_end: F64 = 24.0,
  // In pixels, for a pin that's no farther off than the car.
  pin_height: Int = 64,
  // The part of a route that's still to be driven, and the part that has been. Each one's alpha is
  // how solid it is.
  route_remaining: u32 = 0xff1a_73e8,
  route_driven: u32 = 0xff9a_a0a6,
  // In pixels across the car's row, from 1 to 256.
  route_width: F64 = 14.0,
}

internal spec fn Style.makes_sense(self) -> Bool {
  0.0 < @haze_start < @haze_end <= 100.0 and 1 <= @pin_height <= 16_384
}

internal spec fn Style.is_premultiplied(self) -> Bool {
  color.is_premultiplied(@sky) and color.is_premultiplied(@haze) and color.is_premultiplied(@blank)
}

internal fn Style.check(self) fails DrawProblem {
  claim succeeds == @makes_sense()

  if not (0.0 < @haze_start < @haze_end <= max_depth) { fail :bad_haze }
  if not (1 <= @pin_height <= max_screen_size) { fail :bad_pin_height }
}

internal fn Style.check_route(self) fails RouteProblem {
  if not (1.0 <= @route_width <= 256.0) { fail :bad_route_width }
}

// How thick the haze is in a row. It thickens smoothly up the screen, so that it has no edge.
internal fn Style.haze_share(self, nearness: F64) -> Share {
  claim if @makes_sense() and nearness < 1.0 / max_depth { result == color.whole }
  claim if nearness <= 1.0 / @haze_end {
    result == color.whole
  } else if nearness >= 1.0 / @haze_start {
    result == 0
  }

  (clear, hidden) = (1.0 / @haze_start, 1.0 / @haze_end)
  prove if 0.0 < @haze_end <= max_depth { hidden >= 1.0 / max_depth }
  if nearness <= hidden { return color.whole }
  if nearness >= clear { return 0 }

  way = 1.0 - (leveled(nearness) - leveled(hidden)) / (leveled(clear) - leveled(hidden))
  share(way * way * (3.0 - 2.0 * way))
}

// Nearness is infinite at the lens, so haze that started there would do all its thickening below
// the screen. This is the nearness as far as the car, and then levels off toward 2.
fn leveled(nearness: F64) -> F64 {
  if nearness <= 1.0 { nearness } else { 2.0 - 1.0 / nearness }
}

// The color of a row in which no ground can be seen.
internal fn Style.backdrop(self, nearness: F64) -> u32 {
  if nearness >= 0.0 { @haze } else { mix(@sky, @haze, share((4.0 * nearness).exp())) }
}

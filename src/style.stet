// How a frame looks. Every color is 0xAARRGGBB.

import ./camera { max_depth }
import ./problem { DrawProblem }

pub data Style {
  sky: u32 = 0xff7f_b2e5,
  // The ground where no tile covers it.
  blank: u32 = 0xffe4_e1da,
  // How far the ground can be seen, up to 100. The car is at 1.
  haze_end: F64 = 8.0,
}

internal fn Style.check(self) fails DrawProblem {
  if not (0.0 < @haze_end <= max_depth) { fail :bad_haze }
}

// Why a pin's soft edge ends within its box.

part of pins

// Along one axis, on which the pin reaches this far `before` its tip and this far `after` it.
proof fn middle_is_outside(tip: F64, before: F64, after: F64, pixel: Int, size: ScreenSize) {
  spec middle = F64(pixel) + 0.5

  require tip.abs() <= 5e4, 0.0 <= before <= 2e4, 0.0 <= after <= 2e4, 0 <= pixel < size

  claim (middle - tip).abs() <= 1e5 and (tip - middle).abs() <= 1e5
  claim if pixel < (tip - before).floor().to_int_clamped(0, size) {
    tip - middle >= before + 0.4999 and (middle - tip).abs() >= before + 0.4999
  }

  claim if pixel >= (tip + after).ceil().to_int_clamped(0, size) {
    tip - middle <= -after - 0.499_99 and (middle - tip).abs() >= after + 0.4999
  }

  rounded_out(tip - before, tip + after, pixel, size)
}

proof fn rounded_out(low: F64, high: F64, pixel: Int, size: ScreenSize) {
  require low.abs() <= 1e5, high.abs() <= 1e5, 0 <= pixel < size

  claim if pixel < low.floor().to_int_clamped(0, size) { F64(pixel) + 0.5 <= low - 0.499_999 }
  claim if pixel >= high.ceil().to_int_clamped(0, size) { F64(pixel) + 0.5 >= high + 0.499_999 }
}

proof fn soft_edge_ends(height: F64, aside: F64, above: F64) {
  spec (x, up) = (F32(aside), F32(above))

  require 0.5 <= height <= 16_384.0, 0.0 <= aside <= 1e5, above.abs() <= 1e5
  require aside >= height * head_radius + 0.4999 or above >= height + 0.4999 or above <= -0.8888

  claim pin_shares(F32(height), x, up).covered <= 1

  spec above_center = up - F32(height) * F32(head_center)
  spec from_center = (x * x + above_center * above_center).sqrt()
  hypotenuse_is_longest(x, above_center)
  spec radius = height * head_radius
  prove if aside >= radius + 0.4999 { F64(x) >= radius + 0.499 }
  prove F64(F32(height) * F32(head_center)) <= height * head_center + 0.002
  prove if above >= height + 0.4999 { F64(up) >= height + 0.4988 }
  prove if above >= height + 0.4999 { F64(above_center) >= radius + 0.496 }
  prove if above <= -0.8888 { F64(above_center) <= -radius - 0.5 }
  prove F64(from_center) >= radius + 0.4945
  prove F64(F32(height) * F32(head_radius)) <= radius + 0.0012
  prove F32(height) * F32(head_radius) - from_center <= -0.493
  prove if not (x * F32(cone_sin) + above_center * F32(cone_cos) > 0.0) {
    up * F32(cone_sin) - x * F32(cone_cos) <= -0.493
  }
}

proof fn hypotenuse_is_longest(a: F32, b: F32) {
  spec length = F64((a * a + b * b).sqrt())

  require a.abs() <= 2e5, b.abs() <= 2e5

  claim length >= F64(a.abs()) * (1.0 - 2e-7) - 1e-6
  claim length >= F64(b.abs()) * (1.0 - 2e-7) - 1e-6
}

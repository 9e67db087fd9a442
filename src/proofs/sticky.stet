// Why a sticky pin that has settled fits if it can, and always has some pixel on the screen.

part of pins

spec fn ShownPin.makes_sense(self) -> Bool {
  not @x.is_nan() and not @y.is_nan() and 0.5 <= @height <= 16_384.0
}

proof fn settling_fits(standing: ShownPin, view: Projection) {
  spec settled = standing.settled(view)

  require standing.makes_sense()

  claim settled.fits_if_it_can(view)
  claim not settled.box(view).is_empty()

  crossed_limits_center(standing.height, F64(view.width))
  crossed_limits_center(standing.height, F64(view.height))
  fitted_pin_is_seen(settled, view)
}

proof fn fitted_pin_is_seen(pin: ShownPin, view: Projection) {
  require pin.makes_sense(), pin.fits_if_it_can(view)

  claim not pin.box(view).is_empty()

  spec radius = pin.height * head_radius
  prove 0.1 <= radius <= 1e4
  prove 0.0 <= pin.x <= F64(view.width)
  prove 0.0 < pin.y <= 2e4
  some_pixel_is_between(pin.x - radius, pin.x + radius, view.width)
  some_pixel_is_between(pin.y - pin.height, pin.y + tip_overhang, view.height)
}

proof fn crossed_limits_center(height: F64, size: F64) {
  spec radius = height * 0.36

  require 0.5 <= height <= 16_384.0, 1.0 <= size <= 16_384.0

  claim if radius > size - radius { size < height * 0.72 + 1e-9 }
  claim ((radius + (size - radius)) / 2.0 - size / 2.0).abs() <= 1e-9
  claim ((height + size) / 2.0 - height / 2.0 - size / 2.0).abs() <= 1e-9
}

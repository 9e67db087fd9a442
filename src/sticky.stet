// Where a sticky pin goes when it doesn't fit on the screen.

part of pins

// Where a sticky pin goes, if this is how it stands on its own place.
spec fn ShownPin.settled(self, view: Projection) -> ShownPin {
  x = settled_between(@x, @height * 0.36, F64(view.width) - @height * 0.36)
  y = settled_between(@y, @height, F64(view.height))
  ShownPin { ..self, x, y, is_moved: not (x == @x and y == @y) }
}

spec fn settled_between(tip: F64, low: F64, high: F64) -> F64 {
  if low > high { return (low + high) / 2.0 }
  if tip < low { low } else if tip > high { high } else { tip }
}

// This repeats `settled` on purpose. If they shared their code, one slip would change both.
fn ShownPin.moved_to_fit(self, view: Projection) -> ShownPin {
  claim if @makes_sense() { identical(result, @settled(view)) }

  radius = @height * head_radius
  x = kept_between(@x, radius, F64(view.width) - radius)
  y = kept_between(@y, @height, F64(view.height))
  ShownPin { ..self, x, y, is_moved: x != @x or y != @y }
}

// The limits cross on a screen that's too small for the pin, and halfway between them centers it.
fn kept_between(tip: F64, low: F64, high: F64) -> F64 {
  if low <= high { tip.clamp(low, high) } else { (low + high) / 2.0 }
}

spec fn ShownPin.fits_across(self, view: Projection) -> Bool {
  @height * 0.36 <= @x <= F64(view.width) - @height * 0.36
}

spec fn ShownPin.fits_down(self, view: Projection) -> Bool { @height <= @y <= F64(view.height) }

// In each direction it fits, or else the screen is too small and it's centered. Rounding is allowed
// a billionth of a pixel.
spec fn ShownPin.fits_if_it_can(self, view: Projection) -> Bool {
  (wide, tall) = (F64(view.width), F64(view.height))
  (@fits_across(view) or (wide < @height * 0.72 + 1e-9 and (@x - wide / 2.0).abs() <= 1e-9))
    and (@fits_down(view) or (tall < @height and (@y - @height / 2.0 - tall / 2.0).abs() <= 1e-9))
}

// The driver never loses a sticky pin that's in front of the camera, however far off it is.
pub proof fn sticky_pin_is_on_screen(
  shown: [ShownPin],
  pins: [Pin],
  view: Projection,
  full_height: ScreenSize,
  index: Size,
) {
  require are_placed(shown, pins, view, full_height)
  require index < pins.size, pins[index].is_sticky, view.depth(pins[index].position) > 0.0

  claim any each in shown { each.index == index and each.fits_if_it_can(view) }

  if view.project(pins[index].position) is some(tip) {
    settling_fits(standing_at(tip, index, full_height), view)
  }
}

// A pin is only off its own place if it's sticky and didn't fit there, and then it says so.
pub proof fn pin_is_only_moved_if_need_be(
  shown: ShownPin,
  pins: [Pin],
  view: Projection,
  full_height: ScreenSize,
) {
  require shown.stands_for(pins, view, full_height)

  claim if view.project(pins[shown.index].position) is some(tip) {
    own = standing_at(tip, shown.index, full_height)
    stays = not pins[shown.index].is_sticky or (own.fits_across(view) and own.fits_down(view))
    (if stays { identical(shown, own) })
      and shown.is_moved == (shown.x != tip.x or shown.y != tip.y)
      and identical((shown.height, shown.depth), (own.height, own.depth))
  }
}

// A pin is shown the same way whatever is done to the others, such as making one sticky.
pub proof fn other_pins_have_no_bearing(
  before: [ShownPin],
  after: [ShownPin],
  pins: [Pin],
  changed: [Pin],
  view: Projection,
  full_height: ScreenSize,
) {
  require pins.size == changed.size
  require are_placed(before, pins, view, full_height), are_placed(after, changed, view, full_height)

  claim every was in before {
    if identical(changed[was.index], pins[was.index]) {
      any now in after { identical(now, was) }
    }
  }
}

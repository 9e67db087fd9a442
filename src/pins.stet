// Pickup pins: which are on screen, where, and in what order.
//
// sticky.stet moves those that have to stay on screen, pin_shape.stet says what a pin covers, and
// pin_paint.stet paints it.

import cpu/simd512
import ./camera { Projection, ScreenPoint, ScreenSize, farther_ahead_is_no_nearer }
import ./color {
  Share, alpha, channel, faded, faded_share_goes_part_way, is_premultiplied, lanes, mix_lanes,
  mix_stays_premultiplied, mixed, solid,
}
import ./grid { Position }
import ./groups { repaint_group }

part sticky, pin_shape, pin_paint, proofs/outline, proofs/painting, proofs/sticky

pub data Pin {
  position: Position,
  // Its alpha is how solid the whole pin is, with its white rim and dot. It isn't premultiplied.
  color: u32 = 0xffe5_3935,
  // A sticky pin is moved just enough to fit on the screen, unless it's behind the camera.
  is_sticky: Bool = false,
}

// A pin that's on screen, for labels and taps. Its tip is at x and y, in pixels from the top left.
pub data ShownPin {
  // Which of the pins that were given it is.
  index: Size,
  x: F64,
  y: F64,
  height: F64,
  // How far its own place is from the camera, where the car is at 1.
  depth: F64,
  // Whether its tip is off its own place, which only a sticky pin's can be.
  is_moved: Bool = false,
}

// Distant pins shrink only this far, so that a pickup on the horizon can still be seen.
const smallest_scale = 0.5

// The pins that are at least partly on screen, farthest first, which is the order to paint them in.
pub fn place_pins(pins: [Pin], view: Projection, full_height: ScreenSize) -> List<ShownPin> {
  claim are_placed(result, pins, view, full_height)

  var on_screen = List<ShownPin>()
  for index, pin in pins {
    invariant every shown in on_screen {
      shown.index < index and shown.stands_for(pins, view, full_height)
    }

    invariant every j in 0..on_screen.size {
      every i in 0..j { on_screen[i].index < on_screen[j].index }
    }

    invariant every i in 0..index {
      if is_in_view(pins[i], i, view, full_height) {
        any shown in on_screen { shown.index == i }
      }
    }

    tip = view.project(pin.position) else continue
    height = F64(full_height) * (1.0 / tip.depth).clamp(smallest_scale, 1.0)
    prove 0.5 <= (1.0 / tip.depth).clamp(smallest_scale, 1.0) <= 1.0
    standing = ShownPin { index, x: tip.x, y: tip.y, height, depth: tip.depth }
    proof settling_fits(standing, view)
    shown = if pin.is_sticky { standing.moved_to_fit(view) } else { standing }
    if not shown.box(view).is_empty() { on_screen.push(shown) }
  }

  // This also sorts them by depth, which can't tell them apart from straight above.
  on_screen.sort_by(shown => -view.ahead(pins[shown.index].position))
  prove every far in on_screen {
    every near in on_screen {
      if goes_under(pins, far.index, near.index, view) { far.depth >= near.depth }
    }
  } by {
    farther_ahead_is_no_nearer(view, pins[far.index].position, pins[near.index].position)
  }

  on_screen
}

// Whether the list has each pin that's in view, and has each just once, farthest first.
pub spec fn are_placed(
  shown: [ShownPin],
  pins: [Pin],
  view: Projection,
  full_height: ScreenSize,
) -> Bool {
  (every each in shown { each.stands_for(pins, view, full_height) })
    and (every index, pin in pins {
      if is_in_view(pin, index, view, full_height) {
        any each in shown { each.index == index }
      }
    })
    and every j in 0..shown.size {
      every i in 0..j {
        shown[i].index != shown[j].index
          and shown[i].depth >= shown[j].depth
          and goes_under(pins, shown[i].index, shown[j].index, view)
      }
    }
}

// Whether one pin's own place is farther ahead than another's, or they're level and it was given
// first.
spec fn goes_under(pins: [Pin], one: Size, other: Size, view: Projection) -> Bool {
  one < pins.size and other < pins.size and {
    (its, others) = (view.ahead(pins[one].position), view.ahead(pins[other].position))
    its > others or (its == others and one < other)
  }
}

// Whether its pin is in front of the camera, and it's shown as that pin should be.
spec fn ShownPin.stands_for(self, pins: [Pin], view: Projection, full_height: ScreenSize) -> Bool {
  @index < pins.size
    and view.depth(pins[@index].position) > 0.0
    and view.project(pins[@index].position) is some(tip)
    and identical(self, pins[@index].shown_as(standing_at(tip, @index, full_height), view))
    and not @box(view).is_empty()
}

spec fn standing_at(tip: ScreenPoint, index: Size, full_height: ScreenSize) -> ShownPin {
  height = F64(full_height) * (1.0 / tip.depth).clamp(0.5, 1.0)
  ShownPin { index, x: tip.x, y: tip.y, height, depth: tip.depth, is_moved: false }
}

spec fn Pin.shown_as(self, standing: ShownPin, view: Projection) -> ShownPin {
  if @is_sticky { standing.settled(view) } else { standing }
}

// Whether a pin is in front of the camera, and either is sticky or has its tip or any of its box on
// the screen.
spec fn is_in_view(pin: Pin, index: Size, view: Projection, full_height: ScreenSize) -> Bool {
  view.project(pin.position) is some(tip)
    and (pin.is_sticky
      or is_on(tip.x, tip.y, view)
      or not standing_at(tip, index, full_height).box(view).is_empty())
}

spec fn is_on(x: F64, y: F64, view: Projection) -> Bool {
  0.0 <= x <= F64(view.width) and 0.0 < y <= F64(view.height)
}

// A far leg's strength is what its area on screen gives, so it doesn't blink.

import ../tiltmap { Camera, Frame, Style }
import ./routes { no_tiles, through, tilted }

// The red that a leg to one side of the car takes from a frame, at each of these headings.
fn red_taken(east: Int, near: Int, far: Int, width: Int, headings: [F64]) -> List<Int> {
  (route, style) =
    (through([(east, near), (east, far)]), Style { route_width: 1.0, haze_start: 20.0 })
  var frame = tiltmap.render(no_tiles(), tilted(60.0), width, 1600, style: style)
  bare = red_in(frame)
  headings.map(heading => {
    frame.draw_with_route(no_tiles(), Camera { ..tilted(60.0), heading }, route, style: style)
    bare - red_in(frame)
  })
}

fn red_in(frame: Frame) -> Int { frame.pixels.sum(pixel => Int((pixel >> 16) & 0xff)) }

test "a thin far leg is steady as the car turns, on either side" {
  set_time_limit(120s)
  east = each(-58, 58)
  (near, far, least, most) = each((30_000, 35_000, 50, 115), (10_000, 20_000, 1450, 1780))

  // The leg is in the middle 24 columns, so most headings are tried on those alone.
  headings = List.filled_by(101, step => F64(step - 50) / 1000.0)
  whole = red_taken(east, near, far, 720, [0.001, 0.024, 0.030])
  for red in whole + red_taken(east, near, far, 24, headings) { expect least <= red <= most }
}

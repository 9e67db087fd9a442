// A route's line: which pixels of some rows it covers, and how it's painted over them.

import ./camera { Projection, max_screen_size }
import ./color { Haze, Share, alpha, faded, mix, mixed, solid }
import ./route { Progress, Route }
import ./samples { LineShares, Run, Samples, are_in_order }
import ./strokes { Strokes }
import ./style { Style }

pub data RouteLine { route: read Route, progress: Progress } where progress.leg < route.leg_count()

// The route is searched once for each block of this many rows.
pub const rows_in_block = 16

// The runs in each row of a block, counting blocks from the top of the screen.
pub fn RouteLine.trace(self, view: Projection, style: Style, block: Int) -> List<List<Run>> {
  require 0 <= block < max_screen_size
  claim never panics
  claim terminates
  claim result.size == rows_in_block and every runs in result { are_in_order(runs, view.width) }

  (top, radius) = (block * rows_in_block, style.route_width / 2.0)
  var rows = List.filled(rows_in_block, List<Run>()), hidden = 0
  while hidden < rows_in_block and style.haze_share(view.nearness(top + hidden)) == color.whole {
    hidden += 1
  }

  strokes = Strokes(@route, @progress, view, radius, top + hidden, top + rows_in_block)
  if strokes.remaining.is_empty() and strokes.driven.is_empty() { return rows }
  var samples = Samples(view.width)
  for down in hidden..min(rows_in_block, view.height - top) {
    rows[down] = samples.runs(strokes, radius, view, top + down)
  }

  rows
}

// What a pixel of a row's ground becomes when the line is painted over it.
pub spec fn line_over(runs: [Run], style: Style, haze: Haze, column: Int, under: u32) -> u32 {
  opaque
  run = runs.first_where(each => each.left <= column < each.right) else return under
  tint = Tint(run.shares, style, haze)
  mixed(under, tint.color, tint.share)
}

// Paints the line over a row of ground.
pub simd fn paint_runs(runs: [Run], style: Style, haze: Haze, edit out: [u32]) {
  proved require are_in_order(runs, out.size)
  claim every i in 0..out.size { out[i] == line_over(runs, style, haze, i, (old out)[i]) }

  for run in runs {
    tint = Tint(run.shares, style, haze)
    for edit pixel in out[run.left..run.right] { pixel = mix(pixel, tint.color, tint.share) }
  }
}

// The one color that's mixed into a pixel for both parts of the line.
data Tint { color: u32, share: Share }

// The ground already has its haze, so giving the line the same puts it under the haze too.
inline fn Tint.new(shares: LineShares, style: Style, haze: Haze) -> Tint {
  remaining = faded(shares.remaining, alpha(style.route_remaining))
  driven = faded(shares.driven, alpha(style.route_driven))
  of_remaining = if driven == 0 {
    color.whole
  } else {
    remaining * color.whole / (remaining + driven)
  }

  both = mix(solid(style.route_driven), solid(style.route_remaining), of_remaining)
  Tint { color: mix(both, haze.color, haze.share), share: remaining + driven }
}

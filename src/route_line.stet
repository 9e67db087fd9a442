// A route's line: which pixels of some rows it covers, and how it's painted over them.

import ./camera { Projection, max_screen_size }
import ./color {
  Alpha, Haze, Share, alpha, channel, faded, faded_share_goes_part_way, is_premultiplied, mix,
  mix_stays_premultiplied, mixed, solid, solid_is_premultiplied,
}
import ./route { Progress, Route }
import ./scans { LineShares, Run, Scanner, are_in_order }
import ./strokes { Strokes }
import ./style { Style }

pub data RouteLine { route: read Route, progress: Progress } where progress.leg < route.leg_count()

// The route is searched once for each block of this many rows.
pub const rows_in_block = 16

// The runs in each row of a block, counting blocks from the top of the screen.
pub fn RouteLine.trace(self, view: Projection, style: Style, block: Int) -> List<List<Run>> {
  require 0 <= block < max_screen_size
  claim never panics
  claim terminates
  claim result.size == rows_in_block and every runs in result { are_in_order(runs, view.width) }

  (top, radius) = (block * rows_in_block, style.route_width / 2.0)
  var rows = List.filled(rows_in_block, List<Run>()), hidden = 0
  while hidden < rows_in_block and style.haze_share(view.nearness(top + hidden)) == color.whole {
    hidden += 1
  }

  if hidden == rows_in_block { return rows }
  strokes = Strokes(@route, @progress, view, radius, top + hidden, top + rows_in_block)
  if strokes.remaining.is_empty() and strokes.driven.is_empty() { return rows }
  var scanner = Scanner(view.width)
  for down in hidden..min(rows_in_block, view.height - top) {
    haze = style.haze_share(view.nearness(top + down))
    rows[down] = scanner.runs(strokes, radius, view, top + down, haze)
  }

  rows
}

// What a pixel of a row's ground becomes when the line is painted over it.
pub spec fn line_over(runs: [Run], paints: Paints, column: Int, under: u32) -> u32 {
  opaque
  run = runs.first_where(each => each.left <= column < each.right) else return under
  paints.tint(run.shares).over(under)
}

// What the line's alphas do to a pixel that has these shares of it.
pub proof fn alpha_fades_the_line(style: Style, haze: Haze, shares: LineShares, under: u32) {
  spec painted = Paints(style, haze).tint(shares).over(under)
  spec (remaining, driven) = (style.route_remaining, style.route_driven)

  // It never cuts a hole in the picture, and a clear line leaves no trace.
  claim if alpha(under) == 255 and (haze.share == 0 or alpha(haze.color) == 255) {
    alpha(painted) == 255
  }

  claim if alpha(remaining) == 0 and alpha(driven) == 0 { painted == under }

  // Where there's just one part, each channel goes alpha/255 of the way that a solid line would
  // take it, to within 2.
  spec own = if shares.driven == 0 { remaining } else { driven }
  spec hazed = mixed(solid(own), haze.color, haze.share)
  spec share = Share(shares.remaining + shares.driven)
  claim every k in 0..4 {
    gone = channel(painted, k) - channel(under, k)
    whole_way = channel(mixed(under, hazed, share), k) - channel(under, k)
    if shares.remaining == 0 or shares.driven == 0 {
      (255 * gone - alpha(own) * whole_way).abs() <= 2 * 255
    }
  } by {
    faded_share_goes_part_way(under, hazed, share, alpha(own), k)
  }
}

pub proof fn line_keeps_a_pixel_premultiplied(
  runs: [Run],
  style: Style,
  haze: Haze,
  column: Int,
  under: u32,
) {
  spec paints = Paints(style, haze)

  require is_premultiplied(under), is_premultiplied(haze.color)

  claim is_premultiplied(line_over(runs, paints, column, under))

  prove every own: u32 { is_premultiplied(Paint(own, haze).if_solid) } by {
    solid_is_premultiplied(own)
    mix_stays_premultiplied(solid(own), haze.color, haze.share)
  }

  spec (driven, remaining) = (paints.driven.if_solid, paints.remaining.if_solid)
  prove every share: Share { is_premultiplied(mixed(driven, remaining, share)) } by {
    mix_stays_premultiplied(driven, remaining, share)
  }

  prove every shares: LineShares { is_premultiplied(paints.tint(shares).over(under)) } by {
    mix_stays_premultiplied(under, paints.tint(shares).color, paints.tint(shares).share)
  }
}

pub simd fn paint_runs(runs: [Run], paints: Paints, edit row: [u32]) {
  proved require are_in_order(runs, row.size)
  claim every i in 0..row.size { row[i] == line_over(runs, paints, i, (old row)[i]) }

  for run in runs {
    tint = paints.tint(run.shares)

    // Most runs are one pixel of an edge, which isn't worth starting a vector loop for.
    if run.right - run.left == 1 {
      row[run.left] = tint.over(row[run.left])
    } else {
      for edit pixel in row[run.left..run.right] { pixel = tint.over(pixel) }
    }
  }
}

// What one part of the line is painted with, in one row.
data Paint { if_solid: u32, alpha: Alpha }

// The ground already has its haze, so giving the line the same puts it under the haze too.
inline fn Paint.new(color: u32, haze: Haze) -> Paint {
  Paint { if_solid: mix(solid(color), haze.color, haze.share), alpha: alpha(color) }
}

pub type Paints { remaining: Paint, driven: Paint }

pub fn Paints.new(style: Style, haze: Haze) -> Paints {
  Paints { remaining: Paint(style.route_remaining, haze), driven: Paint(style.route_driven, haze) }
}

// The one color that's mixed into a pixel for both parts of the line.
data Tint { color: u32, share: Share }

inline fn Tint.over(self, under: u32) -> u32 { mix(under, @color, @share) }

inline fn Paints.tint(self, shares: LineShares) -> Tint {
  remaining = faded(shares.remaining, @remaining.alpha)
  driven = faded(shares.driven, @driven.alpha)
  if driven == 0 { return Tint { color: @remaining.if_solid, share: remaining } }
  if remaining == 0 { return Tint { color: @driven.if_solid, share: driven } }
  share = remaining + driven
  Tint { color: mix(@driven.if_solid, @remaining.if_solid, remaining * color.whole / share), share }
}

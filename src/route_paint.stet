// Paints a row's patches of a route's line over its ground. It's step 6 in route_line.stet.

import cpu/simd512
import ./color {
  Alpha, Haze, Share, alpha, channel, faded, faded_share_goes_part_way, is_premultiplied, lanes,
  mix, mix_lanes, mix_stays_premultiplied, mixed, solid,
}
import ./groups { repaint_group }
import ./patches { LineShares, Patch, are_in_order }
import ./style { Style }

part proofs/route_paint

// The colors of the line's two parts in one row, each as it would be if it were solid, and their
// alphas.
pub type LineColors { remaining: u32, driven: u32, remaining_alpha: Alpha, driven_alpha: Alpha }

pub fn LineColors.new(style: Style, haze: Haze) -> LineColors {
  LineColors {
    remaining: solid_under(haze, style.route_remaining),
    driven: solid_under(haze, style.route_driven),
    remaining_alpha: alpha(style.route_remaining),
    driven_alpha: alpha(style.route_driven),
  }
}

// The ground already has its haze, so giving the line the same puts it under the haze too.
inline fn solid_under(haze: Haze, color: u32) -> u32 { mix(solid(color), haze.color, haze.share) }

// A pixel is mixed just once, with one color for both parts. This says how much of that color is
// from what remains, and how much of it the pixel takes.
data MixShares { of_remaining: Share, of_line: Share }

inline fn LineColors.mix_shares(self, shares: LineShares) -> MixShares {
  remaining = faded(shares.remaining, @remaining_alpha)
  driven = faded(shares.driven, @driven_alpha)
  share = remaining + driven

  // Vectors can only divide floats.
  ratio = u32((F32(i32(remaining * color.whole)) / F32(i32(share))).to_int_clamped(0, 256))
  MixShares {
    of_remaining: if driven == 0 { color.whole } else if remaining == 0 { 0 } else { ratio },
    of_line: share,
  }
}

// What a pixel becomes if the line's parts cover these shares of it.
spec fn LineColors.over(self, shares: LineShares, under: u32) -> u32 {
  mixes = @mix_shares(shares)
  mixed(under, mixed(@driven, @remaining, mixes.of_remaining), mixes.of_line)
}

// What a pixel of a row's ground becomes when the line is painted over it.
pub spec fn line_over(patches: [Patch], colors: LineColors, column: Int, under: u32) -> u32 {
  opaque
  patch = patches.first_where(each => each.left <= column < each.left + lanes) else return under
  colors.over(patch.shares(column - patch.left), under)
}

// What the line's alphas do to a pixel that has these shares of it.
pub proof fn alpha_fades_the_line(style: Style, haze: Haze, shares: LineShares, under: u32) {
  spec painted = LineColors(style, haze).over(shares, under)
  spec (remaining, driven) = (style.route_remaining, style.route_driven)

  // It never cuts a hole in the picture, and a clear line leaves no trace.
  claim if alpha(under) == 255 and (haze.share == 0 or alpha(haze.color) == 255) {
    alpha(painted) == 255
  }

  claim if alpha(remaining) == 0 and alpha(driven) == 0 { painted == under }

  // Where there's just one part, each channel goes alpha/255 of the way that a solid line would
  // take it, to within 2.
  spec own = if shares.driven == 0 { remaining } else { driven }
  spec hazed = mixed(solid(own), haze.color, haze.share)
  spec share = Share(shares.remaining + shares.driven)
  claim every k in 0..4 {
    gone = channel(painted, k) - channel(under, k)
    whole_way = channel(mixed(under, hazed, share), k) - channel(under, k)
    if shares.remaining == 0 or shares.driven == 0 {
      (255 * gone - alpha(own) * whole_way).abs() <= 2 * 255
    }
  } by {
    faded_share_goes_part_way(under, hazed, share, alpha(own), k)
  }
}

pub simd fn paint_patches(patches: [Patch], colors: LineColors, edit row: [u32]) {
  proved require are_in_order(patches, row.size)
  claim every i in 0..row.size { row[i] == line_over(patches, colors, i, (old row)[i]) }

  simd512.enable()
  for at, patch in patches {
    // The row is painted as far as this patch, and untouched from there.
    invariant every i in 0..row.size {
      row[i]
        == if at < patches.size and i >= patches[at].left {
          (old row)[i]
        } else {
          line_over(patches, colors, i, (old row)[i])
        }
    }

    colors.paint(patch, edit row[patch.left..])
  }
}

// `out` is the rest of the row, from the patch's left.
inline fn LineColors.paint(self, patch: Patch, edit out: [u32]) {
  claim every k in 0..min(lanes, out.size) { out[k] == @over(patch.shares(k), (old out)[k]) }
  claim every k in lanes..out.size { out[k] == (old out)[k] }

  repaint_group(edit out, under => @over_group(patch, under))
}

inline fn LineColors.over_group(self, patch: Patch, under: [u32; lanes]) -> [u32; lanes] {
  claim every k in 0..lanes { result[k] == @over(patch.shares(k), under[k]) }

  var of_remaining = [u32(0); lanes], of_line = [u32(0); lanes]
  for k in 0..lanes {
    mixes = @mix_shares(patch.shares(k))
    of_remaining[k] = mixes.of_remaining
    of_line[k] = mixes.of_line
  }

  colors = mix_lanes([@driven; lanes], [@remaining; lanes], of_remaining)
  mix_lanes(under, colors, of_line)
}

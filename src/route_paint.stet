// Paints a row's patches of a route's line over its ground. It's step 6 in route_line.stet.

import cpu/simd512
import ./color {
  Alpha, Haze, Share, alpha, channel, faded, faded_share_goes_part_way, is_premultiplied, lanes,
  mix, mix_lanes, mix_stays_premultiplied, mixed, solid,
}
import ./groups { repaint_group }
import ./patches { LineShares, Patch, are_in_order }
import ./style { Style }

part proofs/route_paint

// What a pixel of a row's ground becomes when the line is painted over it.
pub spec fn line_over(patches: [Patch], paints: Paints, column: Int, under: u32) -> u32 {
  opaque
  patch = patches.first_where(each => each.left <= column < each.left + lanes) else return under
  paints.tint(patch.shares(column - patch.left)).over(under)
}

// What the line's alphas do to a pixel that has these shares of it.
pub proof fn alpha_fades_the_line(style: Style, haze: Haze, shares: LineShares, under: u32) {
  spec painted = Paints(style, haze).tint(shares).over(under)
  spec (remaining, driven) = (style.route_remaining, style.route_driven)

  // It never cuts a hole in the picture, and a clear line leaves no trace.
  claim if alpha(under) == 255 and (haze.share == 0 or alpha(haze.color) == 255) {
    alpha(painted) == 255
  }

  claim if alpha(remaining) == 0 and alpha(driven) == 0 { painted == under }

  // Where there's just one part, each channel goes alpha/255 of the way that a solid line would
  // take it, to within 2.
  spec own = if shares.driven == 0 { remaining } else { driven }
  spec hazed = mixed(solid(own), haze.color, haze.share)
  spec share = Share(shares.remaining + shares.driven)
  claim every k in 0..4 {
    gone = channel(painted, k) - channel(under, k)
    whole_way = channel(mixed(under, hazed, share), k) - channel(under, k)
    if shares.remaining == 0 or shares.driven == 0 {
      (255 * gone - alpha(own) * whole_way).abs() <= 2 * 255
    }
  } by {
    faded_share_goes_part_way(under, hazed, share, alpha(own), k)
  }
}

pub simd fn paint_patches(patches: [Patch], paints: Paints, edit row: [u32]) {
  proved require are_in_order(patches, row.size)
  claim every i in 0..row.size { row[i] == line_over(patches, paints, i, (old row)[i]) }

  simd512.enable()
  for at, patch in patches {
    // The row is painted as far as this patch, and untouched from there.
    invariant every i in 0..row.size {
      row[i]
        == if at < patches.size and i >= patches[at].left {
          (old row)[i]
        } else {
          line_over(patches, paints, i, (old row)[i])
        }
    }

    paints.paint(patch, edit row[patch.left..])
  }
}

// `out` is the rest of the row, from the patch's left.
inline fn Paints.paint(self, patch: Patch, edit out: [u32]) {
  claim every k in 0..min(lanes, out.size) { out[k] == @tint(patch.shares(k)).over((old out)[k]) }
  claim every k in lanes..out.size { out[k] == (old out)[k] }

  repaint_group(edit out, under => @over(patch, under))
}

inline fn Paints.over(self, patch: Patch, under: [u32; lanes]) -> [u32; lanes] {
  claim every k in 0..lanes { result[k] == @tint(patch.shares(k)).over(under[k]) }

  var remaining = [u32(0); lanes], shares = [u32(0); lanes]
  for k in 0..lanes {
    blend = @blend(patch.shares(k))
    remaining[k] = blend.remaining
    shares[k] = blend.share
  }

  colors = mix_lanes([@driven.if_solid; lanes], [@remaining.if_solid; lanes], remaining)
  mix_lanes(under, colors, shares)
}

// What one part of the line is painted with, in one row.
data Paint { if_solid: u32, alpha: Alpha }

// The ground already has its haze, so giving the line the same puts it under the haze too.
inline fn Paint.new(color: u32, haze: Haze) -> Paint {
  Paint { if_solid: mix(solid(color), haze.color, haze.share), alpha: alpha(color) }
}

pub type Paints { remaining: Paint, driven: Paint }

pub fn Paints.new(style: Style, haze: Haze) -> Paints {
  Paints { remaining: Paint(style.route_remaining, haze), driven: Paint(style.route_driven, haze) }
}

// The one color that's mixed into a pixel for both parts of the line.
data Tint { color: u32, share: Share }

spec fn Tint.over(self, under: u32) -> u32 { mixed(under, @color, @share) }

spec fn Paints.tint(self, shares: LineShares) -> Tint {
  blend = @blend(shares)
  Tint { color: mixed(@driven.if_solid, @remaining.if_solid, blend.remaining), share: blend.share }
}

// How much of the line's color a pixel takes, and how much of that is from what remains.
data Blend { share: Share, remaining: Share }

inline fn Paints.blend(self, shares: LineShares) -> Blend {
  remaining = faded(shares.remaining, @remaining.alpha)
  driven = faded(shares.driven, @driven.alpha)
  share = remaining + driven

  // Vectors can only divide floats.
  ratio = u32((F32(i32(remaining * color.whole)) / F32(i32(share))).to_int_clamped(0, 256))
  Blend {
    share,
    remaining: if driven == 0 { color.whole } else if remaining == 0 { 0 } else { ratio },
  }
}

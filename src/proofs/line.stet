// Why a pixel is painted by just its own patch, and stays premultiplied.

part of route_line

proof fn patch_is_alone(patches: [Patch], at: Int, width: Int, paints: Paints) {
  require are_in_order(patches, width), 0 <= at < patches.size

  spec left = patches[at].left
  claim every column in left..left + lanes {
    every under: u32 {
      line_over(patches, paints, column, under)
        == paints.tint(patches[at].shares(column - left)).over(under)
    }
  }
}

pub proof fn line_keeps_a_pixel_premultiplied(
  patches: [Patch],
  style: Style,
  haze: Haze,
  column: Int,
  under: u32,
) {
  spec paints = Paints(style, haze)

  require is_premultiplied(under), is_premultiplied(haze.color)

  claim is_premultiplied(line_over(patches, paints, column, under))

  prove every own: u32 { is_premultiplied(Paint(own, haze).if_solid) } by {
    solid_is_premultiplied(own)
    mix_stays_premultiplied(solid(own), haze.color, haze.share)
  }

  spec (driven, remaining) = (paints.driven.if_solid, paints.remaining.if_solid)
  prove every share: Share { is_premultiplied(mixed(driven, remaining, share)) } by {
    mix_stays_premultiplied(driven, remaining, share)
  }

  prove every shares: LineShares { is_premultiplied(paints.tint(shares).over(under)) } by {
    mix_stays_premultiplied(under, paints.tint(shares).color, paints.tint(shares).share)
  }
}

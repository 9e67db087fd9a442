// Why the line keeps a pixel premultiplied: it's only ever mixed with solid colors and the haze.

part of route_paint

pub proof fn line_keeps_a_pixel_premultiplied(
  patches: [Patch],
  style: Style,
  haze: Haze,
  column: Int,
  under: u32,
) {
  spec colors = LineColors(style, haze)

  require is_premultiplied(under), is_premultiplied(haze.color)

  claim is_premultiplied(line_over(patches, colors, column, under))

  prove every own: u32 { is_premultiplied(solid_under(haze, own)) } by {
    mix_stays_premultiplied(solid(own), haze.color, haze.share)
  }

  prove every shares: LineShares { is_premultiplied(colors.over(shares, under)) }
}

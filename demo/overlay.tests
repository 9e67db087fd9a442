import random
import tiltmap { Frame, Route, Style, TileId, Tiles }
import ../tests/fixtures { drawn, pin }
import ../tests/model { any_camera }
import ../tests/pixels { gap, pixel_at }
import ../tests/scenes { any_style, pins_in_view }

const readme: [u8] = embed "../README.md"
const source: [u8] = embed "overlay.stet"

test "the README's helpers are these" {
  code = source.utf8_lossy().cut_text("\n\n").1 else panic("no code")
  expect readme.contains("```stet\n{code}```")
}

expect premultiplied(0x80ff_4000) == 0x8080_2000
expect premultiplied(0x00ff_ffff) == 0 and premultiplied(0xff12_3456) == 0xff12_3456

fn half_clear_red_over(blank: u32) -> u32 {
  pixel_at(drawn([pin(0, 0, 0x80ff_0000)], style: Style { blank }), 100, 125)
}

test "a half-clear red pin is premultiplied, and is pink when it's laid over white" {
  expect gap(half_clear_red_over(0), 0x8080_0000) <= 2
  expect gap(laid_over(half_clear_red_over(0), 0xffff_ffff), 0xffff_7f7f) <= 2
  expect gap(half_clear_red_over(0x8000_0080), 0xbf80_003f) <= 2
}

test "a see-through frame over a picture looks as if its map had been laid there first" (
  seed: u32,
  texels: [u32; 4],
  colors: [u32; 3],
) {
  set_time_limit(120s)
  var rng = random.new(seed), frame = Frame(20, 30), frames = List<List<u32>>()
  (camera, style) = (any_camera(edit rng, rng.float() * 24.0), any_style(edit rng))
  pins = pins_in_view(camera, frame, 3, edit rng)
  route = Route(pins.map(each => each.position) + [camera.position, camera.position])
  [picture, route_remaining, route_driven] = colors
  for under in [0, picture | 0xff00_0000] {
    var tiles = Tiles(2, [1])
    tiles.put(TileId { zoom: 1, x: 0, y: 0 }, texels.map(texel => png_over(texel, under)))
    converted = Style {
      ..style,
      sky: png_over(style.sky, under),
      haze: png_over(style.haze, under),
      blank: png_over(style.blank, under),
      route_remaining,
      route_driven,
    }

    frame.draw_with_route(tiles, camera, route, 0.5, pins, converted)
    frames.push(frame.pixels)
  }

  for i, pixel in frames[0] {
    expect pixel.le_bytes().all(byte => byte <= pixel >> 24)

    // The conversion rounds, and so do the haze, the route and each pin.
    expect gap(laid_over(pixel, picture | 0xff00_0000), frames[1][i]) <= 6
  }
}

fn png_over(pixel: u32, under: u32) -> u32 { laid_over(premultiplied(pixel), under) }

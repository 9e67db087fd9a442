// Prints a hash of the largest frame, drawn from opaque tiles, translucent ones and stand-ins,
// another with the longest route and look-ahead, and a third with the tallest sticky pins.
// test/largest.sh builds it in two ways, and has the answers.

import tiltmap { Camera, Frame, Pin, Position, Route, Style, TileId, Tiles }
import ./frame_hash { hash_of }

fn picture(id: TileId) -> List<u32> {
  alpha: u32 = if id.x % 3 == 0 { 0 } else { 0xff00_0000 }
  List.filled_by(256 * 256, i => (u32.wrap(i + 7 * id.x + 11 * id.y) *% 0x9e37_79b1) | alpha)
}

fn main() {
  camera = Camera { position: Position(51.5074, -0.1278), heading: 37.0 }
  pins = List.filled_by(1000, i => Pin {
    position: Position(51.49 + F64(i / 25) * 2e-3, -0.15 + F64(i % 25) * 3e-3),
  })

  var tiles = Tiles(256, [10, 11, 12, 13, 14, 15, 16, 17, 18]), frame = Frame(16_384, 16_384)
  frame.draw(tiles, camera)
  for i, id in frame.fetch {
    if i % 40 > 0 { continue }
    for held in [id, id.ancestor(id.zoom - 5)] { tiles.put(held, picture(held)) }
  }

  frame.draw(tiles, camera, pins)
  Console.print("{frame.drawn.size} tiles, {frame.pins.size} pins, hash {hash_of(frame, 0)}")

  spiral = Route(List.filled_by(100_000, i => {
    (angle, reach) = (F64(i) / 1000.0, F64(i) * 2e-6)
    Position(51.5074 + reach * angle.cos(), -0.1278 + 1.6 * reach * angle.sin())
  }))

  style = Style { route_width: 256.0, route_remaining: 0xc01a_73e8 }
  frame.draw_with_route(tiles, camera, spiral, 20_000.5, pins, style, 1000.0)
  Console.print("{frame.ahead.size} ahead, {frame.keep.size} to keep, hash {hash_of(frame, 0)}")

  far_off = [Position(85.0, 179.0), Position(0.0, -179.0)]
  sticky = far_off.map(position => Pin { position, color: 0xc0e5_3935, is_sticky: true })
  frame.draw(tiles, Camera { ..camera, tilt: 0.0 }, sticky, Style { pin_height: 16_384 })
  tips = frame.pins.map(pin => "({pin.x.to_fixed(2)}, {pin.y})").join(" and ")
  Console.print("moved to {tips}, hash {hash_of(frame, 0)}")
}

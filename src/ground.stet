// Draws one row of the ground, a tile at a time.

import ./camera { max_screen_size }
import ./color { Haze }
import ./covers { Covers, tile_key }
import ./grid { TileId, Zoom, tile_at, tile_bits, world_size, wrap }
import ./texture { Line, steps_fit }
import ./tiles { Slot, Tiles }

// Fills the first `width` of `out` with the map along a line, at one zoom level, and may spoil up
// to 15 more. Where there's no tile it's `blank`.
pub simd fn draw_row(
  tiles: Tiles,
  line: Line,
  zoom: Zoom,
  haze: Haze,
  blank: u32,
  width: Size,
  edit covers: Covers,
  edit out: [u32],
) {
  proved require width <= max_screen_size, line.starts_within(1 << 62)

  tile_width = 1 << tile_bits(zoom)
  var done: Size = 0
  while done < width {
    decreases width - done

    proof steps_fit(line, done)
    rest = line.after(done)
    across = pixels_within(tile_width, rest.x & (tile_width - 1), rest.step_x, width - done)
    count = pixels_within(tile_width, rest.y & (tile_width - 1), rest.step_y, across)
    if cover_at(tiles, rest, zoom, edit covers) is some(slot) {
      // The line is in the whole map's coordinates, so a stand-in only differs in its texels' size.
      span_bits = tile_bits(tiles.id_at(slot).zoom)
      tiles.texture_at(slot).sample(span_bits, rest, haze, count, edit out[done..])
    } else {
      out[done..done + count].fill(blank)
    }

    done += count
  }
}

// How many pixels stay within a tile along one axis, if the first is `offset` into it.
fn pixels_within(tile_width: Int, offset: Int, step: Int, at_most: Int) -> Int {
  require 0 <= offset < tile_width, at_most >= 1
  claim 1 <= result <= at_most
  claim every i in 0..result { 0 <= offset + i * step < tile_width }
  claim result == at_most or not (0 <= offset + result * step < tile_width)

  if step == 0 { return at_most }
  room = if step > 0 { tile_width - 1 - offset } else { offset }
  min(room / step.abs() + 1, at_most)
}

// The tile to draw at the start of a line. Past the map's edges there's none, and none is wanted.
inline fn cover_at(tiles: Tiles, line: Line, zoom: Zoom, edit covers: Covers) -> Slot? {
  if not (0 <= line.y < world_size) { return none }
  covers.want(tile_key(tile_at(zoom, wrap(line.x), line.y)), tiles)
}

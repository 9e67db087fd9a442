// Draws one row of the ground, a tile at a time.

import ./camera { Line, max_screen_size, steps_fit }
import ./color { Haze, is_premultiplied, mix_stays_premultiplied, mixed }
import ./covers { Covers, are_best, names, tile_key }
import ./grid { TileId, Zoom, tile_at, tile_bits, world_size, wrap }
import ./tiles { Slot, Tiles }

part proofs/ground

// The tile that one of a line's pixels is in. North and south of the map there's none.
pub spec fn tile_under(line: Line, zoom: Zoom, pixel: Int) -> TileId? {
  opaque
  (x, y) = (line.x_at(pixel), line.y_at(pixel))
  if 0 <= y < world_size { tile_at(zoom, x.floor_mod(world_size), y) } else { none }
}

pub spec fn crosses(line: Line, zoom: Zoom, pixels: Int, id: TileId) -> Bool {
  any pixel in 0..pixels { tile_under(line, zoom, pixel) == id }
}

// What one of a line's pixels should be: the color that the best cover has at that very place.
pub spec fn ground_color(
  tiles: Tiles,
  line: Line,
  zoom: Zoom,
  haze: Haze,
  blank: u32,
  pixel: Int,
) -> u32 {
  opaque
  wanted = tile_under(line, zoom, pixel) else return blank
  cover = tiles.best_cover(wanted) else return blank
  color = tiles.color_at(cover, line.x_at(pixel), line.y_at(pixel)) else never
  mixed(color, haze.color, haze.share)
}

// Fills the first `width` of `out` with the map along a line, at one zoom level, and may spoil up
// to 15 more. Where there's no tile it's `blank`.
pub simd fn draw_row(
  tiles: Tiles,
  line: Line,
  zoom: Zoom,
  haze: Haze,
  blank: u32,
  width: Size,
  edit covers: Covers,
  edit out: [u32],
) {
  proved require width <= max_screen_size, width <= out.size, line.starts_within(1 << 62)
  proved require are_best(covers.found, tiles)
  claim every i in 0..width { out[i] == ground_color(tiles, line, zoom, haze, blank, i) }
  claim are_best(covers.found, tiles)
  claim every id: TileId {
    names(covers.found, id) == (names(old covers.found, id) or crosses(line, zoom, width, id))
  }

  tile_width = 1 << tile_bits(zoom)
  var done: Size = 0
  while done < width {
    decreases width - done

    // The pixels so far are right, and just their tiles have been noted.
    invariant every i in 0..done { out[i] == ground_color(tiles, line, zoom, haze, blank, i) }
    invariant every id: TileId {
      names(covers.found, id) == (names(old covers.found, id) or crosses(line, zoom, done, id))
    }

    rest = line.after(done)
    across = pixels_within(tile_width, rest.x & (tile_width - 1), rest.step_x, width - done)
    count = pixels_within(tile_width, rest.y & (tile_width - 1), rest.step_y, across)
    proof run_is_in_one_tile(line, zoom, done, count)
    if cover_at(tiles, rest, zoom, edit covers) is some(slot) {
      // The line is in the whole map's coordinates, so a stand-in only differs in its texels' size.
      span_bits = tile_bits(tiles.id_at(slot).zoom)
      tiles.texture_at(slot).sample(span_bits, rest, haze, count, edit out[done..])
      proof run_shows_its_cover(tiles, line, zoom, haze, blank, done, count, slot)
    } else {
      out[done..done + count].fill(blank)
      proof run_is_blank(tiles, line, zoom, haze, blank, done, count)
    }

    done += count
  }
}

spec fn stays_within(tile_width: Int, offset: Int, step: Int, pixels: Int) -> Bool {
  every i in 0..pixels { 0 <= offset + i * step < tile_width }
}

// How many pixels stay within a tile along one axis, if the first is `offset` into it.
fn pixels_within(tile_width: Int, offset: Int, step: Int, at_most: Int) -> Int {
  require 0 <= offset < tile_width, at_most >= 1
  proved require step > Int.min_value()
  claim 1 <= result <= at_most
  claim stays_within(tile_width, offset, step, result)
  claim result == at_most or not (0 <= offset + result * step < tile_width)

  if step == 0 { return at_most }
  room = if step > 0 { tile_width - 1 - offset } else { offset }
  min(room / step.abs() + 1, at_most)
}

// The tile to draw at the start of a line. Past the map's edges there's none, and none is wanted.
inline fn cover_at(tiles: Tiles, line: Line, zoom: Zoom, edit covers: Covers) -> Slot? {
  spec under = tile_under(line, zoom, 0)
  proved require are_best(covers.found, tiles)
  claim result == if under is some(id) { tiles.best_slot(id) } else { none }
  claim are_best(covers.found, tiles)
  claim every id: TileId {
    names(covers.found, id) == (names(old covers.found, id) or under == id)
  }

  if not (0 <= line.y < world_size) { return none }
  covers.want(tile_key(tile_at(zoom, wrap(line.x), line.y)), tiles)
}

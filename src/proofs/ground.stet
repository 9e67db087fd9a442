// Why a run of pixels can be drawn from the one tile that was looked up for its first, and why
// it's premultiplied if the tiles are.

part of ground

// Whether all of a run is in the same tile as its first pixel.
spec fn is_one_run(line: Line, zoom: Zoom, done: Int, count: Int) -> Bool {
  line.starts_within(1 << 62) and 0 <= done <= max_screen_size and every i in done..done + count {
    tile_under(line, zoom, i) == tile_under(line.after(done), zoom, 0)
  }
}

proof fn run_is_in_one_tile(line: Line, zoom: Zoom, done: Int, count: Int) {
  spec width = 1 << tile_bits(zoom)
  spec rest = line.after(done)

  require line.starts_within(1 << 62), 0 <= done <= max_screen_size, count >= 1
  require stays_within(width, rest.x & (width - 1), rest.step_x, count)
  require stays_within(width, rest.y & (width - 1), rest.step_y, count)

  claim is_one_run(line, zoom, done, count)
  claim every id: TileId {
    crosses(line, zoom, done + count, id)
      == (crosses(line, zoom, done, id) or tile_under(rest, zoom, 0) == id)
  }

  prove every i in done..done + count {
    tile_under(line, zoom, i) == tile_under(rest, zoom, 0)
  } by {
    pixel_stays_within(width, rest.x & (width - 1), rest.step_x, count, i - done)
    pixel_stays_within(width, rest.y & (width - 1), rest.step_y, count, i - done)
    stays_in_the_tile(line, zoom, done, i - done)
  }
}

proof fn pixel_stays_within(tile_width: Int, offset: Int, step: Int, count: Int, pixel: Int) {
  require stays_within(tile_width, offset, step, count), 0 <= pixel < count
  claim 0 <= offset + pixel * step < tile_width
}

proof fn stays_in_the_tile(line: Line, zoom: Zoom, done: Int, more: Int) {
  spec width = 1 << tile_bits(zoom)
  spec rest = line.after(done)

  require line.starts_within(1 << 62), 0 <= done <= max_screen_size
  require 0 <= (rest.x & (width - 1)) + more * line.step_x < width
  require 0 <= (rest.y & (width - 1)) + more * line.step_y < width

  claim tile_under(line, zoom, done + more) == tile_under(rest, zoom, 0)

  stays_along_an_axis(zoom, rest.x, more * line.step_x)
  stays_along_an_axis(zoom, rest.y, more * line.step_y)
}

proof fn stays_along_an_axis(zoom: Zoom, start: Int, moved: Int) {
  spec bits = tile_bits(zoom)

  require 0 <= (start & ((1 << bits) - 1)) + moved < 1 << bits

  claim (0 <= start + moved < world_size) == (0 <= start < world_size)
  claim (start + moved).floor_mod(world_size) >> bits == start.floor_mod(world_size) >> bits
}

proof fn run_shows_its_cover(
  tiles: Tiles,
  line: Line,
  zoom: Zoom,
  haze: Haze,
  blank: u32,
  done: Int,
  count: Int,
  slot: Slot,
) {
  spec rest = line.after(done)
  spec span_bits = tile_bits(tiles.id_at(slot).zoom)

  require is_one_run(line, zoom, done, count)
  require tile_under(rest, zoom, 0) is some(id) and tiles.best_slot(id) == slot

  claim every i in done..done + count {
    ground_color(tiles, line, zoom, haze, blank, i)
      == tiles.texture_at(slot).seen(span_bits, rest, haze, i - done)
  }
}

proof fn run_is_blank(
  tiles: Tiles,
  line: Line,
  zoom: Zoom,
  haze: Haze,
  blank: u32,
  done: Int,
  count: Int,
) {
  require is_one_run(line, zoom, done, count)
  require if tile_under(line.after(done), zoom, 0) is some(id) { tiles.best_slot(id) is none }
  claim every i in done..done + count { ground_color(tiles, line, zoom, haze, blank, i) == blank }
}

pub proof fn ground_is_premultiplied(
  tiles: Tiles,
  line: Line,
  zoom: Zoom,
  haze: Haze,
  blank: u32,
  pixel: Int,
) {
  require line.starts_within(1 << 62), 0 <= pixel < max_screen_size
  require tiles.are_premultiplied(), is_premultiplied(haze.color), is_premultiplied(blank)
  claim is_premultiplied(ground_color(tiles, line, zoom, haze, blank, pixel))

  if tile_under(line, zoom, pixel) is some(wanted) and tiles.best_cover(wanted) is some(cover) {
    spec texel = tiles.color_at(cover, line.x_at(pixel), line.y_at(pixel)) else never
    steps_fit(line, pixel)
    mix_stays_premultiplied(texel, haze.color, haze.share)
  }
}

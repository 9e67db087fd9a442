// Draws a band of the screen's rows. Bands share nothing that changes, so each can have a core.
//
// A band has three layers: the map and the sky, then the route's line, and then the pins.

import ./camera { Projection, max_depth, max_screen_size }
import ./color { Haze, is_premultiplied, mix_stays_premultiplied, mixed }
import ./covers { Cover, Covers, are_best, names }
import ./grid { TileId, Zoom }
import ./ground { crosses, ground_color, ground_is_premultiplied, tile_under }
import ./patches { Patch }
import ./pins { Pin, ShownPin, paint_pin, pin_keeps_a_pixel_premultiplied }
import ./route_line { RouteLine, rows_in_block }
import ./route_paint { LineColors, line_keeps_a_pixel_premultiplied, line_over, paint_patches }
import ./style { Style }
import ./tiles { Tiles }

part proofs/band

// Shorter bands would read the texels along their edges twice, and taller ones would leave cores
// idle at the end of a frame. A small frame is a single band, and so wakes no other core.
const least_rows = 16
pub const pixels_in_band = 16_384

pub const most_pixels = max_screen_size * max_screen_size

// All that a frame's pixels depend on.
pub data Scene {
  tiles: read Tiles,
  view: Projection,
  style: Style,
  pins: [Pin],
  shown: [ShownPin],
  line: RouteLine? = none,
}

pub spec fn Scene.makes_sense(self) -> Bool {
  @style.makes_sense()
    and (if @line is some(line) { line.view.width == @view.width })
    and every pin in @shown { pin.index < @pins.size }
}

// How many rows to draw together, to make about this many pixels. A route's line is traced a block
// at a time, so they're then whole blocks, or two bands would trace the same one.
pub fn Scene.rows_for(self, pixels: Size) -> Size {
  claim least_rows <= result <= max(least_rows, pixels)

  rows = max(least_rows, pixels / @view.width)
  if @line is none { rows } else { rows - rows % rows_in_block }
}

// Whether some ground can be seen through the haze.
pub spec fn Scene.is_ground(self, row: Int) -> Bool {
  0 <= row < @view.height
    and @view.nearness(row) >= 1.0 / max_depth
    and @style.haze_share(@view.nearness(row)) != color.whole
}

// Whether a pixel in this row is in the tile, at the row's own zoom level.
pub spec fn Scene.row_wants(self, row: Int, id: TileId) -> Bool {
  opaque
  @is_ground(row) and crosses(@view.line(row), @zoom_in(row), @view.width, id)
}

pub spec fn Scene.wants(self, id: TileId, top: Int, bottom: Int) -> Bool {
  any row in top..bottom { @row_wants(row, id) }
}

// Where the route's line is in a row, if there's a route.
spec fn Scene.patches_in(self, row: Int) -> [Patch] {
  require 0 <= row < @view.height

  line = @line else return []
  line.trace(row / rows_in_block).get(row % rows_in_block) else []
}

// What a pixel should be with just the map and the sky. `at` counts row by row from the top left.
spec fn Scene.map_pixel(self, at: Int) -> u32 {
  opaque

  require 0 <= at < most_pixels

  (row, column) = (at / @view.width, at % @view.width)
  if not @is_ground(row) { return @style.backdrop(@view.nearness(row)) }
  haze = Haze { color: @style.haze, share: @style.haze_share(@view.nearness(row)) }
  blank = mixed(@style.blank, haze.color, haze.share)
  ground_color(@tiles, @view.line(row), @zoom_in(row), haze, blank, column)
}

// What it should be with the route's line too, before any pins are painted.
spec fn Scene.background(self, at: Int) -> u32 {
  opaque

  require 0 <= at < most_pixels

  (row, column) = (at / @view.width, at % @view.width)
  if not @is_ground(row) { return @map_pixel(at) }
  haze = Haze { color: @style.haze, share: @style.haze_share(@view.nearness(row)) }
  line_over(@patches_in(row), LineColors(@style, haze), column, @map_pixel(at))
}

// What it should be once the first `count` of the shown pins are painted.
pub spec fn Scene.pixel(self, at: Int, count: Int) -> u32 {
  require 0 <= at < most_pixels, 0 <= count <= @shown.size

  if count == 0 { return @background(at) }
  pin = @shown[count - 1]
  pin.over(@pins.get(pin.index)?.color else 0, @view, at, @pixel(at, count - 1))
}

// A route changes no pixel of the sky, or of ground that the haze hides, wherever its legs go.
pub proof fn the_line_is_only_on_the_ground(scene: Scene, at: Int, count: Int) {
  require 0 <= at < most_pixels, 0 <= count <= scene.shown.size
  require not scene.is_ground(at / scene.view.width)
  claim scene.pixel(at, count) == Scene { ..scene, line: none }.pixel(at, count)

  if count > 0 { the_line_is_only_on_the_ground(scene, at, count - 1) }
}

// It asks nothing of the pins' colors or the route's.
pub proof fn the_frame_is_premultiplied(scene: Scene, at: Int, count: Int) {
  require 0 <= at < most_pixels, 0 <= count <= scene.shown.size
  require scene.tiles.are_premultiplied(), scene.style.is_premultiplied()
  claim is_premultiplied(scene.pixel(at, count))

  if count == 0 {
    background_is_premultiplied(scene, at)
  } else {
    the_frame_is_premultiplied(scene, at, count - 1)
    spec pin = scene.shown[count - 1]
    spec own = scene.pins.get(pin.index)?.color else 0
    pin_keeps_a_pixel_premultiplied(pin, own, scene.view, at, scene.pixel(at, count - 1))
  }
}

// Whether `found` names the tiles that these rows want, and no others.
pub spec fn Scene.is_listed(self, found: [Cover], top: Int, bottom: Int) -> Bool {
  every id: TileId { names(found, id) == @wants(id, top, bottom) }
}

// Whether the first `count` of `pixels` are finished, if they start with the screen's pixel
// `first`.
pub spec fn Scene.is_drawn(self, pixels: [u32], first: Int, count: Int) -> Bool {
  0 <= first
    and first + count <= most_pixels
    and count <= pixels.size
    and every i in 0..count { pixels[i] == @pixel(first + i, @shown.size) }
}

// Fills `out`, which is whole rows from `top` down, and returns the tiles that they wanted.
pub fn Scene.draw_band(self, top: Int, edit out: [u32]) -> List<Cover> {
  spec end = top + (old out).size / @view.width
  proved require 0 <= top and end <= @view.height and out.size % @view.width == 0
  proved require @makes_sense()
  claim @is_drawn(out, top * @view.width, out.size)
  claim are_best(result, @tiles) and @is_listed(result, top, end)

  bottom = top + out.size / @view.width
  found = @draw_map(top, bottom, edit out)
  @paint_line(top, bottom, edit out)
  for painted, pin in @shown {
    invariant every i in 0..out.size { out[i] == @pixel(top * @view.width + i, painted) }

    paint_pin(pin, @pins[pin.index].color, @view, top, bottom, edit out)
  }

  found
}

// Draws the ground and the sky in the rows from `top` up to `bottom`.
fn Scene.draw_map(self, top: Int, bottom: Int, edit out: [u32]) -> List<Cover> {
  spec first = top * @view.width
  proved require 0 <= top <= bottom <= @view.height, out.size == (bottom - top) * @view.width
  proved require @makes_sense()
  claim every i in 0..out.size { out[i] == @map_pixel(first + i) }
  claim are_best(result, @tiles) and @is_listed(result, top, bottom)

  (width, style) = (@view.width, @style)
  var covers = Covers()
  for row in top..bottom {
    invariant are_best(covers.found, @tiles) and @is_listed(covers.found, top, row)
    invariant every i in 0..(row - top) * width { out[i] == @map_pixel(first + i) }

    start = (row - top) * width
    nearness = @view.nearness(row)
    share = style.haze_share(nearness)
    if share == color.whole {
      out[start..start + width].fill(style.backdrop(nearness))
      proof row_is_hidden(self, row)
      continue
    }

    (haze, blank) = (Haze { color: style.haze, share }, color.mix(style.blank, style.haze, share))
    proof row_is_ground(self, row, haze, blank)
    ground.draw_row(
      @tiles,
      @view.line(row),
      @zoom_in(row),
      haze,
      blank,
      width,
      edit covers,
      edit out[start..],
    )
  }

  covers.into_found()
}

// Paints the route's line over those rows, if there's a route.
fn Scene.paint_line(self, top: Int, bottom: Int, edit out: [u32]) {
  spec first = top * @view.width
  proved require 0 <= top <= bottom <= @view.height, out.size == (bottom - top) * @view.width
  proved require @makes_sense(), every i in 0..out.size { out[i] == @map_pixel(first + i) }
  claim every i in 0..out.size { out[i] == @background(first + i) }

  line = @line else return
  for block in top / rows_in_block..bottom.ceil_div(rows_in_block) {
    invariant @has_line_above((block * rows_in_block).clamp(top, bottom), top, out)

    traced = line.trace(block)
    for row in max(block * rows_in_block, top)..min((block + 1) * rows_in_block, bottom) {
      invariant @has_line_above(row, top, out)

      proof line_in_row(self, row)
      patches = traced[row % rows_in_block]
      if patches.is_empty() { continue }
      (haze, start) = (@haze_in(row), (row - top) * @view.width)
      if haze.share == color.whole { continue }
      paint_patches(patches, LineColors(@style, haze), edit out[start..start + @view.width])
    }
  }
}

inline fn Scene.haze_in(self, row: Int) -> Haze {
  Haze { color: @style.haze, share: @style.haze_share(@view.nearness(row)) }
}

fn Scene.zoom_in(self, row: Int) -> Zoom {
  claim @tiles.offers(result) and @tiles.none_is_nearer(result, @view.map_bits(row))

  @tiles.nearest_zoom(@view.map_bits(row))
}

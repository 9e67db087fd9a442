// A whole frame: its picture, and what drawing it found out about the tiles.

import parallel
import ./ahead { is_needed, needed_tiles }
import ./band { Scene, line_wants_no_tiles, most_pixels, only_covers_matter, pixels_in_band }
import ./camera { Camera, Projection, ScreenSize, checked }
import ./covers { Cover, Covers, are_best }
import ./fetch { fetch_list, has_no_repeats, is_nearest_first }
import ./grid { TileId }
import ./pins { Pin, ShownPin, are_placed, place_pins }
import ./problem { DrawProblem, RouteProblem }
import ./route { Route }
import ./route_line { RouteLine }
import ./stretch { max_look_ahead, tiles_along }
import ./style { Style }
import ./tiles { Tiles }

part proofs/frame

pub type Frame {
  pub readonly width: ScreenSize,
  pub readonly height: ScreenSize,
  // 0xAARRGGBB and premultiplied by alpha, row by row from the top left.
  pub readonly pixels: List<u32>,
  // Each tile that the picture wanted and didn't have, once, nearest to the car first.
  pub readonly fetch: List<TileId> = [],
  // Each other missing tile that the route is about to need, once, soonest first.
  pub readonly ahead: List<TileId> = [],
  // The tiles that the picture was taken from, stand-ins included. The rest can be removed without
  // changing it.
  pub readonly drawn: Set<TileId> = Set(),
  // The drawn tiles, and the held ones that the route is about to need. The rest can be removed
  // without changing the picture or the lists.
  pub readonly keep: Set<TileId> = Set(),
  // The pins that are on screen, even clear ones, in the order of painting, which is farthest
  // ahead first. Those that are level are in the order that they were given.
  pub readonly pins: List<ShownPin> = [],
} where pixels.size == width * height

// Makes an empty frame. Keep it and draw into it again and again, so that its memory is reused.
pub fn Frame.new(width: Int, height: Int) -> Frame fails DrawProblem {
  claim never panics
  claim succeeds == (1 <= width <= 16_384 and 1 <= height <= 16_384)
  claim if succeeds { result.width == width and result.height == height }

  columns = ScreenSize.of(width) else fail :bad_screen_size
  rows = ScreenSize.of(height) else fail :bad_screen_size
  Frame { width: columns, height: rows, pixels: List.filled(columns * rows, u32(0)) }
}

// What `draw` and `draw_with_route` both promise. With no route, there's no line and no stretch.
spec fn Frame.shows(
  self,
  tiles: Tiles,
  view: Projection,
  pins: [Pin],
  style: Style,
  line: RouteLine?,
  stretch: [TileId],
) -> Bool {
  require style.makes_sense()

  bare = Scene { tiles, view, style, pins, shown: @pins }

  // The first four say nothing of the route, so it has no bearing on them.
  @lists_the_tiles_of(bare)
    and has_no_repeats(@fetch)
    and is_nearest_first(@fetch, view.car)
    and are_placed(@pins, pins, view, ScreenSize(style.pin_height))
    and @is_the_picture_of(Scene { ..bare, line })
    and @lists_the_tiles_along(stretch, tiles)
}

// `fetch` has just the wanted tiles that are missing, and `drawn` has just the wanted ones' covers.
spec fn Frame.lists_the_tiles_of(self, scene: Scene) -> Bool {
  every id: TileId {
    @fetch.has(id) == (scene.wants(id, 0, @height) and not scene.tiles.has(id))
      and @drawn.has(id) == any wanted: TileId {
        scene.wants(wanted, 0, @height) and scene.tiles.best_cover(wanted) == id
      }
  }
}

// Each pixel is the map at its own place, under any line, and under the shown pins and no others.
spec fn Frame.is_the_picture_of(self, scene: Scene) -> Bool {
  @pixels.size <= most_pixels
    and every at, pixel in @pixels { pixel == scene.pixel(at, scene.shown.size) }
}

// `ahead` has just the needed tiles that are missing and aren't in `fetch`, each once. `keep` has
// just the drawn tiles and the needed ones that are held.
spec fn Frame.lists_the_tiles_along(self, stretch: [TileId], tiles: Tiles) -> Bool {
  has_no_repeats(@ahead) and every id: TileId {
    @ahead.has(id) == (is_needed(id, stretch, tiles) and not tiles.has(id) and not @fetch.has(id))
      and @keep.has(id) == (@drawn.has(id) or (is_needed(id, stretch, tiles) and tiles.has(id)))
  }
}

// Once tiles outside `keep` are removed, the same picture and the same tiles in each list are still
// the right ones, so drawing it again gives them.
pub proof fn only_the_keep_set_matters(
  frame: Frame,
  scene: Scene,
  stretch: [TileId],
  fewer: Tiles,
) {
  spec again = Scene { ..scene, tiles: fewer }

  require frame.height == scene.view.height, frame.is_the_picture_of(scene)
  require frame.lists_the_tiles_of(scene), frame.lists_the_tiles_along(stretch, scene.tiles)
  require fewer.is_part_of(scene.tiles), every id in frame.keep { fewer.has(id) }

  claim frame.is_the_picture_of(again)
  claim frame.lists_the_tiles_of(again) and frame.lists_the_tiles_along(stretch, fewer)

  only_covers_matter(scene, fewer)
}

// Replaces everything in the frame with the view from this camera.
pub fn Frame.draw(
  edit self,
  tiles: Tiles,
  camera: Camera,
  pins: [Pin] = [],
  style: Style = Style {},
) fails DrawProblem {
  claim never panics except [checked]
  claim terminates
  claim succeeds == (camera.makes_sense() and style.makes_sense())
  claim @width == old @width and @height == old @height
  claim if fails { identical(self, old self) }
  claim if succeeds {
    @shows(tiles, Projection(camera, @width, @height), pins, style, none, [])
  }

  claim if succeeds { @ahead.is_empty() and @keep == @drawn }

  view = Projection(camera, @width, @height)
  style.check()
  @show(tiles, view, pins, style, none, [])
}

// Does what `draw` does, and also shows a route and lists the tiles along it.
//
// `progress` counts the legs that have been driven, so 2.25 is a quarter along the third.
// `look_ahead` is from 0 to 1,000 tiles' widths, at the level that a row at the car's depth takes.
pub fn Frame.draw_with_route(
  edit self,
  tiles: Tiles,
  camera: Camera,
  route: Route,
  progress: F64 = 0.0,
  pins: [Pin] = [],
  style: Style = Style {},
  look_ahead: F64 = 8.0,
) fails DrawProblem | RouteProblem {
  claim never panics except [checked]
  claim terminates
  claim succeeds
    == (camera.makes_sense()
      and style.makes_sense()
      and 1.0 <= style.route_width <= 256.0
      and 0.0 <= progress <= F64(route.leg_count())
      and 0.0 <= look_ahead <= 1000.0)
  claim @width == old @width and @height == old @height
  claim if fails { identical(self, old self) }
  claim if succeeds {
    (its_view, its_progress) = (Projection(camera, @width, @height), route.progress(progress))
    level = tiles.nearest_zoom(its_view.map_bits_at_car())
    its_line = RouteLine(route, its_progress, its_view, style)
    its_stretch = tiles_along(route, its_progress, look_ahead, level)
    @shows(tiles, its_view, pins, style, its_line, its_stretch)
  }

  view = Projection(camera, @width, @height)
  style.check()
  style.check_route()
  reached = route.progress(progress)
  if not (0.0 <= look_ahead <= max_look_ahead) { fail RouteProblem.bad_look_ahead }

  stretch = tiles_along(route, reached, look_ahead, tiles.nearest_zoom(view.map_bits_at_car()))
  @show(tiles, view, pins, style, RouteLine(route, reached, view, style), stretch)
}

// Replaces everything in the frame, once the input has been checked.
fn Frame.show(
  edit self,
  tiles: Tiles,
  view: Projection,
  pins: [Pin],
  style: Style,
  take line: RouteLine?,
  stretch: [TileId],
) {
  proved require style.makes_sense(), view.width == @width, view.height == @height
  proved require if line is some(given) { given.view.width == @width }
  claim @width == old @width and @height == old @height
  claim @shows(tiles, view, pins, style, old line, stretch)

  shown = place_pins(pins, view, ScreenSize(style.pin_height))
  scene = Scene { tiles, view, style, pins, shown, line }
  proof line_wants_no_tiles(scene)
  (rows, rows_in_round) = (scene.rows_for(pixels_in_band), scene.rows_for(pixels_in_round))
  covers = draw_bands(scene, rows, rows_in_round, edit @pixels)
  @list_tiles(scene, covers, stretch)
  @pins = shown
}

// Replaces all that's said about tiles.
fn Frame.list_tiles(edit self, scene: Scene, covers: Covers, stretch: [TileId]) {
  proved require are_best(covers.found, scene.tiles), scene.is_listed(covers.found, 0, @height)
  claim @width == old @width and @height == old @height and @pixels == old @pixels
  claim has_no_repeats(@fetch) and is_nearest_first(@fetch, scene.view.car)
  claim @lists_the_tiles_of(scene)
  claim @lists_the_tiles_along(stretch, scene.tiles)

  tiles = scene.tiles
  (missing, needed) = (covers.missing(tiles), needed_tiles(stretch, tiles).into_list())
  @fetch = fetch_list(missing, scene.view.car)
  @ahead = needed.filter(id => not tiles.has(id) and not missing.has(id))
  @drawn = covers.drawn(tiles)
  @keep = @drawn
  @keep.extend(needed.filter(id => tiles.has(id)))
}

// Bands may all list the same tiles, so a huge frame is drawn in rounds, with their lists merged
// after each one.
const pixels_in_round = 1 << 23

type RoundRows = Int where 1 <= it <= pixels_in_round

// Each band has this many `rows`, except the last one in a round.
fn draw_bands(
  scene: Scene,
  rows: ScreenSize,
  rows_in_round: RoundRows,
  edit pixels: [u32],
) -> Covers {
  proved require pixels.size == scene.view.width * scene.view.height
  proved require scene.makes_sense()
  claim scene.is_drawn(pixels, 0, pixels.size)
  claim are_best(result.found, scene.tiles) and scene.is_listed(result.found, 0, scene.view.height)

  (width, height) = (scene.view.width, scene.view.height)
  var covers = Covers(), top = 0
  while top < height {
    // The rows above `top` are finished, and just their tiles have been merged.
    invariant scene.is_drawn(pixels, 0, top * width) and scene.is_listed(covers.found, 0, top)

    bottom = min(top + rows_in_round, height)
    bands = draw_round(scene, top, bottom, rows, edit pixels[top * width..bottom * width])
    for k, band in bands {
      invariant are_best(covers.found, scene.tiles)
      invariant scene.is_listed(covers.found, 0, band_top(top, bottom, rows, k))

      covers.extend(band)
    }

    top = bottom
  }

  covers
}

spec fn band_top(top: Int, bottom: Int, rows: Int, k: Int) -> Int { min(top + k * rows, bottom) }

// Draws the rows from `top` up to `bottom` on all the cores, and returns what each band wanted.
fn draw_round(
  scene: Scene,
  top: Int,
  bottom: Int,
  rows: ScreenSize,
  edit round: [u32],
) -> List<List<Cover>> {
  proved require 0 <= top < bottom <= scene.view.height,
    round.size == (bottom - top) * scene.view.width
  proved require scene.makes_sense()
  claim scene.is_drawn(round, top * scene.view.width, round.size)
  claim band_top(top, bottom, rows, result.size) == bottom
  claim every k, band in result {
    are_best(band, scene.tiles)
      and scene.is_listed(band, band_top(top, bottom, rows, k), band_top(top, bottom, rows, k + 1))
  }

  band_size = rows * scene.view.width
  var found = List.filled((bottom - top).ceil_div(rows), List<Cover>())
  parallel.each_index(found.size, k => {
    proof band_is_whole_rows(bottom - top, scene.view.width, rows, k)
    found[k] = scene.draw_band(top + k * rows, edit round.chunk_up_to(k, band_size))
  })

  found
}

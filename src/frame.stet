// A whole frame: its picture, and what drawing it found out about the tiles.

import parallel
import ./band { Scene, rows_in_band }
import ./camera { Camera, Projection, ScreenSize }
import ./fetch { fetch_list, has_no_repeats, is_nearest_first }
import ./grid { TileId }
import ./covers { Cover, Covers }
import ./markers { Pin, ShownPin }
import ./problem { DrawProblem }
import ./style { Style }
import ./tiles { Tiles }

pub type Frame {
  pub readonly width: ScreenSize,
  pub readonly height: ScreenSize,
  // 0xAARRGGBB, row by row from the top left.
  pub readonly pixels: List<u32>,
  // Each tile that the picture wanted and didn't have, once, nearest to the car first.
  pub readonly fetch: List<TileId> = [],
  // The tiles that the picture was taken from, stand-ins included. The rest can be removed without
  // changing it.
  pub readonly drawn: Set<TileId> = Set(),
  // The pins that can be seen, in the order that they were painted, which is farthest first.
  pub readonly pins: List<ShownPin> = [],
} where pixels.size == width * height

// Makes an empty frame. Keep it and draw into it again and again, so that its memory is reused.
pub fn Frame.new(width: Int, height: Int) -> Frame fails DrawProblem {
  columns = ScreenSize.of(width) else fail :bad_screen_size
  rows = ScreenSize.of(height) else fail :bad_screen_size
  Frame { width: columns, height: rows, pixels: List.filled(columns * rows, u32(0)) }
}

// Replaces everything in the frame with the view from this camera.
pub fn Frame.draw(
  edit self,
  tiles: Tiles,
  camera: Camera,
  pins: [Pin] = [],
  style: Style = Style {},
) fails DrawProblem {
  claim if fails { identical(self, old self) }
  claim if succeeds {
    has_no_repeats(@fetch) and is_nearest_first(@fetch, camera.position)
  }

  claim if succeeds {
    every id in @fetch { not tiles.has(id) }
  }

  claim if succeeds {
    every shown in @pins {
      Projection(camera, @width, @height).depth(pins[shown.index].position) > 0.0
    }
  }

  view = Projection(camera, @width, @height)
  style.check()
  shown = markers.place(pins, view, F64(style.pin_height))
  scene = Scene { tiles, view, style, pins, shown }
  covers = draw_bands(scene, rows_in_band(@width), pixels_in_round / @width, edit @pixels)
  @fetch = fetch_list(covers.missing(tiles), tiles, camera.position)
  @drawn = covers.drawn(tiles)
  @pins = shown
}

// Bands may all list the same tiles, so a huge frame is drawn in rounds, with their lists merged
// after each one.
const pixels_in_round = 1 << 23

type RoundRows = Int where 1 <= it <= pixels_in_round

// Each band has this many `rows`, except the last one in a round.
fn draw_bands(
  scene: Scene,
  rows: ScreenSize,
  rows_in_round: RoundRows,
  edit pixels: [u32],
) -> Covers {
  (width, height) = (scene.view.width, scene.view.height)
  band_size = rows * width
  var covers = Covers()
  for top in 0..height by rows_in_round {
    edit round = pixels[top * width..min(top + rows_in_round, height) * width]
    var found = List.filled(round.size.ceil_div(band_size), List<Cover>())
    parallel.each_index(found.size, k => {
      found[k] = scene.draw_band(top + k * rows, edit round.chunk_up_to(k, band_size))
    })

    for band in found { covers.extend(band) }
  }

  covers
}

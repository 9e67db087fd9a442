// Draws a band of the screen's rows. Bands share nothing that changes, so each can have a core.

import ./camera { Projection, ScreenSize }
import ./color { Haze }
import ./covers { Cover, Covers }
import ./grid { Zoom }
import ./ground
import ./markers { Pin, ShownPin }
import ./style { Style }
import ./tiles { Tiles }

// Shorter bands would read the texels along their edges twice, and taller ones would leave cores
// idle at the end of a frame. A small frame is a single band, and so wakes no other core.
const least_rows = 16
const least_pixels = 16_384

pub fn rows_in_band(width: ScreenSize) -> ScreenSize { max(least_rows, least_pixels / width) }

// All that a frame's pixels depend on.
pub data Scene { tiles: read Tiles, view: Projection, style: Style, pins: [Pin], shown: [ShownPin] }

// Fills `out`, which is whole rows from `top` down, and returns the tiles that they wanted.
pub fn Scene.draw_band(self, top: Int, edit out: [u32]) -> List<Cover> {
  (width, style) = (@view.width, @style)
  bottom = top + out.size / width
  var covers = Covers(), zoom: Zoom = 0, last_zoom: Zoom? = none
  for row in top..bottom {
    edit rest = out[(row - top) * width..]
    nearness = @view.nearness(row)
    share = style.haze_share(nearness)
    if share == color.whole {
      rest[..width].fill(style.backdrop(nearness))
      continue
    }

    // Levels only get finer down the screen, so once a row has the last one's, the rest do too.
    if last_zoom != zoom { zoom = @zoom_in(row) }
    if last_zoom is none { last_zoom = @zoom_in(bottom - 1) }
    (haze, blank) = (Haze { color: style.haze, share }, color.mix(style.blank, style.haze, share))
    ground.draw_row(@tiles, @view.line(row), zoom, haze, blank, width, edit covers, edit rest)
  }

  for pin in @shown {
    markers.paint(pin, @pins[pin.index].color, @view, top, bottom, edit out)
  }

  covers.into_found()
}

fn Scene.zoom_in(self, row: Int) -> Zoom { @tiles.nearest_zoom(@view.map_bits(row)) }

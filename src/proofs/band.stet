// What a Scene's rules come to for one whole row, and what they don't depend on.

part of band

proof fn row_is_hidden(scene: Scene, row: Int) {
  spec (width, start) = (scene.view.width, row * scene.view.width)

  require 0 <= row < scene.view.height, not scene.is_ground(row), 0 <= start <= most_pixels - width

  claim every id: TileId { not scene.row_wants(row, id) }
  claim every at in start..start + width {
    scene.map_pixel(at) == scene.style.backdrop(scene.view.nearness(row))
  }
}

proof fn row_is_ground(scene: Scene, row: Int, haze: Haze, blank: u32) {
  spec (width, start) = (scene.view.width, row * scene.view.width)
  spec (line, zoom) = (scene.view.line(row), scene.zoom_in(row))

  require scene.is_ground(row), 0 <= start <= most_pixels - width
  require haze
    == Haze { color: scene.style.haze, share: scene.style.haze_share(scene.view.nearness(row)) }
  require blank == mixed(scene.style.blank, haze.color, haze.share)

  claim every id: TileId { scene.row_wants(row, id) == crosses(line, zoom, width, id) }

  claim every at in start..start + width {
    scene.map_pixel(at) == ground_color(scene.tiles, line, zoom, haze, blank, at - start)
  }
}

// Whether a band that starts at row `top` has its line above this row, and just the map from there.
spec fn Scene.has_line_above(self, row: Int, top: Int, pixels: [u32]) -> Bool {
  (first, done) = (top * @view.width, (row - top) * @view.width)
  0 <= first and first + pixels.size <= most_pixels and every i in 0..pixels.size {
    pixels[i] == if i < done { @background(first + i) } else { @map_pixel(first + i) }
  }
}

proof fn line_in_row(scene: Scene, row: Int) {
  spec (width, start) = (scene.view.width, row * scene.view.width)
  spec colors = LineColors(scene.style, scene.haze_in(row))

  require 0 <= row < scene.view.height, 0 <= start <= most_pixels - width

  claim every at in start..start + width {
    map = scene.map_pixel(at)
    scene.background(at)
      == if scene.is_ground(row) {
        line_over(scene.patches_in(row), colors, at - start, map)
      } else {
        map
      }
  }
}

pub proof fn line_wants_no_tiles(scene: Scene) {
  spec (bare, height) = (Scene { ..scene, line: none }, scene.view.height)
  claim every id: TileId { scene.wants(id, 0, height) == bare.wants(id, 0, height) }

  prove every row in 0..height {
    every id: TileId { scene.row_wants(row, id) == bare.row_wants(row, id) }
  }
}

// Whatever the pins are and wherever they're shown, a frame lists the same tiles.
pub proof fn pins_want_no_tiles(scene: Scene) {
  spec (bare, height) = (Scene { ..scene, pins: [], shown: [] }, scene.view.height)
  claim every id: TileId { scene.wants(id, 0, height) == bare.wants(id, 0, height) }

  prove every row in 0..height {
    every id: TileId { scene.row_wants(row, id) == bare.row_wants(row, id) }
  }
}

// Whether `fewer` still has each tile that the scene is drawn from.
pub spec fn keeps_the_covers(scene: Scene, fewer: Tiles) -> Bool {
  fewer.is_part_of(scene.tiles) and every id: TileId {
    if scene.wants(id, 0, scene.view.height) and scene.tiles.best_cover(id) is some(cover) {
      fewer.has(cover)
    }
  }
}

pub proof fn only_covers_matter(scene: Scene, fewer: Tiles) {
  spec (again, height) = (Scene { ..scene, tiles: fewer }, scene.view.height)

  require keeps_the_covers(scene, fewer)

  claim every id: TileId { again.wants(id, 0, height) == scene.wants(id, 0, height) }
  claim every id: TileId {
    if scene.wants(id, 0, height) {
      fewer.best_cover(id) == scene.tiles.best_cover(id) and fewer.has(id) == scene.tiles.has(id)
    }
  } by {
    cover_stays_best(scene.tiles, fewer, id)
  }

  claim every at in 0..most_pixels {
    again.pixel(at, scene.shown.size) == scene.pixel(at, scene.shown.size)
  } by {
    pixel_needs_only_its_cover(scene, fewer, at, scene.shown.size)
  }

  prove every row in 0..height {
    every id: TileId { again.row_wants(row, id) == scene.row_wants(row, id) }
  }
}

proof fn cover_stays_best(all: Tiles, fewer: Tiles, id: TileId) {
  require fewer.is_part_of(all)
  claim if (if all.best_cover(id) is some(cover) { fewer.has(cover) }) {
    fewer.best_cover(id) == all.best_cover(id) and fewer.has(id) == all.has(id)
  }

  prove id.ancestor(id.zoom) == id
}

proof fn pixel_needs_only_its_cover(scene: Scene, fewer: Tiles, at: Int, count: Int) {
  spec again = Scene { ..scene, tiles: fewer }

  require keeps_the_covers(scene, fewer), 0 <= at < most_pixels, 0 <= count <= scene.shown.size

  claim again.pixel(at, count) == scene.pixel(at, count)

  spec (row, column) = (at / scene.view.width, at % scene.view.width)
  if count > 0 {
    pixel_needs_only_its_cover(scene, fewer, at, count - 1)
  } else if scene.is_ground(row) {
    prove again.zoom_in(row) == scene.zoom_in(row)
    if tile_under(scene.view.line(row), scene.zoom_in(row), column) is some(id) {
      prove scene.row_wants(row, id)
      cover_stays_best(scene.tiles, fewer, id)
      prove fewer.best_cover(id) == scene.tiles.best_cover(id)
    }
  }
}

proof fn background_is_premultiplied(scene: Scene, at: Int) {
  require 0 <= at < most_pixels, scene.tiles.are_premultiplied(), scene.style.is_premultiplied()
  claim is_premultiplied(scene.background(at))

  spec (style, row, column) = (scene.style, at / scene.view.width, at % scene.view.width)
  prove every base: u32 {
    every share: color.Share {
      if is_premultiplied(base) { is_premultiplied(mixed(base, style.haze, share)) }
    }
  } by {
    mix_stays_premultiplied(base, style.haze, share)
  }

  if scene.is_ground(row) {
    spec haze = Haze { color: style.haze, share: style.haze_share(scene.view.nearness(row)) }
    spec blank = mixed(style.blank, haze.color, haze.share)
    spec map =
      ground_color(scene.tiles, scene.view.line(row), scene.zoom_in(row), haze, blank, column)
    ground_is_premultiplied(
      scene.tiles,
      scene.view.line(row),
      scene.zoom_in(row),
      haze,
      blank,
      column,
    )
    line_keeps_a_pixel_premultiplied(scene.patches_in(row), style, haze, column, map)
  }
}

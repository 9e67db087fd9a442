// What a Scene's rules come to for one whole row.

part of band

proof fn row_is_hidden(scene: Scene, row: Int) {
  spec (width, start) = (scene.view.width, row * scene.view.width)

  require 0 <= row < scene.view.height, not scene.is_ground(row), 0 <= start <= most_pixels - width

  claim every id: TileId { not scene.row_wants(row, id) }
  claim every at in start..start + width {
    scene.background(at) == scene.style.backdrop(scene.view.nearness(row))
  }
}

proof fn row_is_ground(scene: Scene, row: Int, haze: Haze, blank: u32) {
  spec (width, start) = (scene.view.width, row * scene.view.width)
  spec (line, zoom) = (scene.view.line(row), scene.zoom_in(row))

  require scene.is_ground(row), 0 <= start <= most_pixels - width
  require haze
    == Haze { color: scene.style.haze, share: scene.style.haze_share(scene.view.nearness(row)) }
  require blank == mixed(scene.style.blank, haze.color, haze.share)

  claim every id: TileId { scene.row_wants(row, id) == crosses(line, zoom, width, id) }

  claim every at in start..start + width {
    map = ground_color(scene.tiles, line, zoom, haze, blank, at - start)
    scene.background(at)
      == line_over(scene.runs_in(row), Paints(scene.style, haze), at - start, map)
  }
}

pub proof fn line_wants_no_tiles(scene: Scene) {
  spec (bare, height) = (Scene { ..scene, line: none }, scene.view.height)
  claim every id: TileId { scene.wants(id, 0, height) == bare.wants(id, 0, height) }

  prove every row in 0..height {
    every id: TileId { scene.row_wants(row, id) == bare.row_wants(row, id) }
  }
}

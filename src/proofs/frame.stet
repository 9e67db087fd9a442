// Why the bands cover the screen, and why merging their lists loses no tile.

part of frame

proof fn band_is_whole_rows(height: Int, width: ScreenSize, rows: ScreenSize, k: Int) {
  spec size = min(rows * width, height * width - k * (rows * width))

  require 0 < height, 0 <= k < height.ceil_div(rows)

  claim 0 <= k * rows < height and 0 <= k * (rows * width) < height * width
  claim size == min(rows, height - k * rows) * width
    and size / width == min(rows, height - k * rows)
    and size % width == 0

  prove 0 <= k * rows < height
  scaling_keeps_order(k * rows, height, width)
  scaling_keeps_order(k * rows + rows, height, width)
  index_splits(min(rows, height - k * rows), 0, width)
}

proof fn lists_join(
  scene: Scene,
  upper: [Cover],
  lower: [Cover],
  both: [Cover],
  middle: Int,
  bottom: Int,
) {
  require 0 <= middle <= bottom,
    scene.is_listed(upper, 0, middle),
    scene.is_listed(lower, middle, bottom)
  require every id: TileId { names(both, id) == (names(upper, id) or names(lower, id)) }
  claim scene.is_listed(both, 0, bottom)
}

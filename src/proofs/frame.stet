// Why each band is given whole rows.

part of frame

proof fn band_is_whole_rows(height: Int, width: ScreenSize, rows: ScreenSize, k: Int) {
  spec size = min(rows * width, height * width - k * (rows * width))

  require 0 < height, 0 <= k < height.ceil_div(rows)

  claim 0 <= k * rows < height and 0 <= k * (rows * width) < height * width
  claim size == min(rows, height - k * rows) * width
    and size / width == min(rows, height - k * rows)
    and size % width == 0
}

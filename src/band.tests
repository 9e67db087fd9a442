import random
import ../tests/model { any_camera }
import ./camera { Camera, ScreenSize }

fn expect_levels_only_get_finer(camera: Camera, height: ScreenSize, tiles: Tiles) {
  view = Projection(camera, 1, height)
  scene = Scene { tiles, view, style: Style {}, pins: [], shown: [] }
  farthest = List.filled_by(height, row => row).find_where(row => view.nearness(row) >= 0.01)
  top = farthest else height
  expect List.filled_by(height - top, i => scene.zoom_in(top + i)).is_sorted()
}

test "levels only get finer down the screen" (seed: u32) {
  var rng = random.new(seed)
  zooms = List.filled_by(rng.between(1, 12), _ => Zoom(rng.below(25)))
  camera = any_camera(edit rng, rng.float() * 24.0)
  expect_levels_only_get_finer(camera, rng.between(1, 500), Tiles(1 << rng.below(13), zooms))
}

test "they do even if the rows differ only by rounding, halfway between two levels" {
  var rng = random.new(1)
  tilt = each(0.0, 1e-300, 1e-14, 1e-13, 1e-12, 1e-11, 1e-9, F64(90).nextafter(0.0))
  camera = Camera { ..any_camera(edit rng, each(0.5, 16.5)), tilt, car_row: 0.5 }
  expect_levels_only_get_finer(camera, 2000, Tiles(256, [0, 1, 16, 17]))
}

// Follows a route around a corner on a slow network, and saves three of the frames in tmp/.

import io
import tiltmap { Camera, Frame, Pin, Route, Tiles }
import ./example { by_turns, free_spare_tiles }
import ./town

const frames = 90
const tiles_per_frame = 4

// The route's corners, east and south of the town's middle.
const corners = [
  (0.0, 360.0),
  (0.0, 0.0),
  (480.0, 0.0),
  (480.0, -600.0),
  (-600.0, -600.0),
  (-600.0, -2400.0),
]

// The first leg takes 60 steps.
fn progress_at(step: Int) -> F64 { F64(min(step, 60)) / 60.0 }

// Goes north up an avenue, and then turns right onto another.
fn camera_at(step: Int) -> Camera {
  ahead = F64(min(step - 60, 0)) * 6.0
  Camera { position: town.place(0.0, -ahead), heading: F64(max(step - 60, 0)) * 2.0 }
}

fn main() {
  pins = [
    Pin { position: town.place(20.0, -130.0) },
    Pin { position: town.place(480.0, -240.0), color: 0xff1e_88e5 },
    Pin { position: town.place(-600.0, -2400.0), color: 0xff43_a047, is_sticky: true },
    Pin { position: town.place(0.0, 3000.0) },  // This one is behind the camera all the way.
  ]

  route = Route(corners.map(((east, south)) => town.place(east, south)))
  var tiles = Tiles(town.tile_size, [10, 11, 12, 13, 14, 15, 16, 17, 18])
  var frame = Frame(540, 960)

  // Coarse tiles that were saved on an earlier trip give something to show at once.
  for (east, south) in [(-1.0, -1.0), (1.0, -1.0), (-1.0, 1.0), (1.0, 1.0)] {
    id = town.place(east, south).tile(13)
    tiles.put(id, town.tile(id))
  }

  io.make_folders("tmp")
  for step in 0..frames {
    frame.draw_with_route(tiles, camera_at(step), route, progress_at(step), pins)
    if step is 4 | 55 | 85 {
      io.save("tmp/drive-{step}.bmp", bitmap_file(frame))
      Console.print(
        "tmp/drive-{step}.bmp: {frame.pins.size} pins, {frame.fetch.size} tiles to fetch"
      )
    }

    free_spare_tiles(frame, edit tiles)
    for id in by_turns(frame, tiles_per_frame) { tiles.put(id, town.tile(id)) }
  }
}

fn bitmap_file(frame: Frame) -> List<u8> {
  var file: List<u8> = ['B', 'M']

  // A negative height puts the top row first. The field after it is one plane of 32 bits.
  header = [54 + 4 * frame.pixels.size, 0, 54, 40, frame.width, -frame.height, 1 | 32 << 16]
  for field in header { file.put_le32(u32.wrap(field)) }
  file.grow_to(54, 0)
  for pixel in frame.pixels { file.put_le32(pixel) }
  file
}

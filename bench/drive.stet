// Times a two-minute drive through a city, on two phones' screens. With the argument `check` it
// also prints a hash of all that the frames held, which slow/drive.sh compares with a recorded one.

import math { tau }
import random
import tiltmap { Camera, Frame, Pin, Position, TileId, Tiles }
import ../checks/frame_hash { hash_of }

const frames_a_second = 30.0
const frames = 3600
const metres_a_second = 14.0
const pin_reach = 3000.0
const max_tiles_held = 200
const tiles_per_frame = 2
const tile_pixels = 256 * 256

// The degrees turned at each corner. Between corners the streets only bend.
const corners = [90.0, -65.0, 110.0, 80.0, 95.0, -120.0]

// Metres from where the drive starts.
data Spot { east: F64, north: F64 }

fn Spot.toward(self, radians: F64, metres: F64) -> Spot {
  Spot { east: @east + metres * radians.sin(), north: @north + metres * radians.cos() }
}

fn Spot.position(self) -> Position {
  Position(51.5074 + @north / 111_320.0, -0.1278 + @east / 69_290.0)
}

fn heading_at(seconds: F64) -> F64 {
  var heading = 20.0 + 6.0 * (seconds / 5.0).sin()
  for i, turn in corners {
    way = ((seconds - 17.0 - 20.0 * F64(i)) / 3.0).clamp(0.0, 1.0)
    heading += turn * way * way * (3.0 - 2.0 * way)
  }

  heading
}

fn any_spot_near(car: Spot, edit rng: random.Rng) -> Spot {
  car.toward(rng.float() * tau, pin_reach * rng.float().sqrt())
}

// Each tile is its own stretch of this opaque noise, which is as detailed as a picture can be.
fn download(noise: [u32], id: TileId) -> [u32] {
  start = (id.zoom * 7919 + id.x * 104_729 + id.y * 1_299_709) % (noise.size - tile_pixels)
  noise[start..start + tile_pixels]
}

fn drive(width: Int, height: Int, is_checked: Bool) {
  var rng = random.new(1), car = Spot { east: 0.0, north: 0.0 }
  noise = List.filled_by(2 * tile_pixels, _ => u32(0xff00_0000 | rng.below(1 << 24)))
  var spots = List.filled_by(200, _ => any_spot_near(car, edit rng))
  var pins = spots.map(spot => Pin { position: spot.position() })

  start = Clock.monotonic()
  var tiles = Tiles(256, [10, 11, 12, 13, 14, 15, 16, 17, 18]), frame = Frame(width, height)
  var drawing = 0s, arrived = 0, hash: u64 = 0
  for step in 0..frames {
    seconds = F64(step) / frames_a_second
    heading = heading_at(seconds)
    car = car.toward(heading.to_radians(), metres_a_second / frames_a_second)
    for i, edit spot in spots {
      (east, north) = (spot.east - car.east, spot.north - car.north)
      if east * east + north * north <= pin_reach * pin_reach { continue }
      spot = any_spot_near(car, edit rng)
      pins[i].position = spot.position()
    }

    zoom = 17.0 + (seconds * tau / 40.0).sin()
    before = Clock.monotonic()
    frame.draw(tiles, Camera { position: car.position(), heading, zoom }, pins)
    drawing += Clock.monotonic() - before
    if is_checked { hash = hash_of(frame, hash) }

    for id in frame.fetch.first_items(tiles_per_frame) {
      tiles.put(id, download(noise, id))
      arrived += 1
    }

    // An app shouldn't free tiles by the total that it holds, as README.md explains. This drive
    // does, because it keeps tiles coming and going, and the recorded hashes and times rely on it.
    held = tiles.ids()
    if held.size > max_tiles_held {
      for id in held {
        if not frame.drawn.has(id) { tiles.remove(id) }
      }
    }
  }

  total = (Clock.monotonic() - start).float_seconds().to_fixed(2)
  each_frame = (drawing.float_seconds() * 1000.0 / F64(frames)).to_fixed(3)
  Log.line("{width}x{height}: {total} s, of which drawing took {each_frame} ms a frame")
  Console.print("{width}x{height}: {arrived} tiles arrived")
  if is_checked { Console.print("{width}x{height}: hash {hash}") }
}

fn main() {
  is_checked = Env.args().any(arg => arg == "check")
  drive(720, 1600, is_checked)
  drive(1080, 2400, is_checked)
}

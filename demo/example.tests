import random
import system { FakeStdout }

const readme: [u8] = embed "../README.md"
const source: [u8] = embed "example.stet"

test "the README's example is this one" {
  code = source.utf8_lossy().cut_text("import ").1 else panic("no import")
  expect readme.contains("```stet\nimport local/{code}```")
}

test "it prints what the README says" {
  set_time_limit(120s)
  var stdout = FakeStdout.new()
  with Console = edit stdout { _ = main() }
  expect readme.contains("```text\n{stdout.out.utf8_lossy()}```")
}

// A phone's screen and its tiles, both at a 64th of their size, so that it wants about as many.
data Phone { tiles: Tiles, frame: Frame, route: Route, look_ahead: F64 }

fn any_phone(edit rng: random.Rng) -> Phone {
  (latitude, longitude) = (120.0 * rng.float() - 60.0, 360.0 * rng.float())
  end = Position(latitude + 0.2 * rng.normal(), longitude + 0.2 * rng.normal())
  Phone {
    tiles: Tiles(4, [10, 11, 12, 13, 14, 15, 16, 17, 18]),
    frame: Frame(rng.between(5, 23), rng.between(10, 50)),
    route: Route([Position(latitude, longitude), end]),
    look_ahead: 30.0 * rng.float(),
  }
}

// Draws a frame, frees what the example would, and returns what was then downloaded.
fn Phone.show(edit self, position: Position, heading: F64) -> List<TileId> {
  camera = Camera { position, heading, zoom: 11.0 }
  @frame.draw_with_route(@tiles, camera, @route, look_ahead: @look_ahead)
  free_spare_tiles(@frame, edit @tiles)
  expect @frame.keep.all(id => @tiles.has(id)) and @tiles.ids().size <= @frame.keep.size + 150

  missing = @frame.fetch + @frame.ahead
  for id in missing { @tiles.put(id, [0; 16]) }
  missing
}

test "a parked car downloads no tile twice, however large its keep set is" (seed: u32) {
  set_time_limit(120s)
  var rng = random.new(seed), downloaded = Set<TileId>()
  var phone = any_phone(edit rng)
  (position, heading) = (Position(51.0 + rng.float(), rng.float()), 360.0 * rng.float())
  for _ in 0..8 {
    for id in phone.show(position, heading + 2.0 * rng.float()) { expect downloaded.add(id) }
  }
}

test "wherever the car goes, it holds its keep set and at most 150 more tiles" (seed: u32) {
  set_time_limit(120s)
  var rng = random.new(seed)
  var phone = any_phone(edit rng)
  for _ in 0..8 {
    _ = phone.show(Position(51.0 + rng.float(), rng.float()), 360.0 * rng.float())
  }
}

import random
import ./grid { TileId }

const blank: u32 = 0xffff_ffff

// A texel's color says which tile it's in, and where.
fn labeled(id: TileId, size: Int) -> List<u32> {
  List.filled_by(size * size, i => u32(id.zoom << 24 | id.y << 16 | id.x << 8 | i))
}

// Looks up one pixel, trying each level in turn.
fn plain_pixel(held: Set<TileId>, size: Int, zoom: Zoom, x: Int, y: Int) -> u32 {
  if y < 0 or y >= world_size { return blank }
  for level in reverse 0..=zoom {
    texel_width = world_size / 2.pow(level) / size
    (column, row) = (x.floor_mod(world_size) / texel_width, y / texel_width)
    id = TileId { zoom: level, x: column / size, y: row / size }
    if held.has(id) { return labeled(id, size)[row % size * size + column % size] }
  }

  blank
}

test "a row is exactly what looking up each pixel gives" (seed: u32) {
  var rng = random.new(seed)
  size = 1 << rng.below(4)
  var tiles = Tiles(size, [0]), held = Set<TileId>()
  for _ in 0..rng.below(40) {
    zoom = rng.below(4)
    id = TileId { zoom, x: rng.below(1 << zoom), y: rng.below(1 << zoom) }
    tiles.put(id, labeled(id, size))
    held.add(id)
  }

  for _ in 0..10 {
    // With a coarse grain, pixels land exactly on the tiles' edges, or one unit short of them.
    grain = 1 << (rng.choice([0, 42, 44]) else 0)
    reach = world_size / grain
    line = Line {
      x: rng.between(-reach, 2 * reach) * grain - rng.below(2),
      y: rng.between(-reach / 4, reach + reach / 4) * grain - rng.below(2),
      step_x: rng.between(-reach / 8, reach / 8) / (1 << rng.below(5)) * grain,
      step_y: rng.between(-reach / 8, reach / 8) / (1 << rng.below(5)) * grain,
    }

    zoom = rng.below(5)
    var covers = Covers(), out = List.filled(rng.below(60), u32(7)), wanted = Set<TileId>()
    draw_row(tiles, line, zoom, Haze { color: 0, share: 0 }, blank, out.size, edit covers, edit out)
    for i, pixel in out {
      (x, y) = (line.x + i * line.step_x, line.y + i * line.step_y)
      expect pixel == plain_pixel(held, size, zoom, x, y)
      if 0 <= y < world_size {
        width = world_size / 2.pow(zoom)
        wanted.add(TileId { zoom, x: x.floor_mod(world_size) / width, y: y / width })
      }
    }

    expect covers.found.map(cover => cover.wanted) == wanted.keys().map(id => tile_key(id))
  }
}

// The tiles that have been fetched so far, and which one stands in for a tile that hasn't.

import ./grid { TileId, Zoom }
import ./store { Store, Stored }
import ./texture { SizeBits, Texture }

pub type Tiles { size_bits: SizeBits, zooms: List<Zoom>, held: Map<TileId, Stored>, store: Store }
  where not zooms.is_empty()

pub type TileProblem = bad_size(Int) | no_zooms | wrong_pixel_count(Int)

pub TileProblem is Shown {
  fn text(self) -> Text {
    match self {
      :bad_size(size) => "a tile's size must be a power of two up to 4096, and {size} isn't"
      :no_zooms => "the map needs at least one zoom level"
      :wrong_pixel_count(count) => "a picture of {count} pixels isn't the size of a tile"
    }
  }
}

// Starts with no tiles. `size` is each one's width in pixels, and `zooms` are the levels that can
// be fetched, in any order.
pub fn Tiles.new(size: Int, zooms: [Zoom]) -> Tiles fails TileProblem {
  if not (1 <= size <= 4096 and size.is_power_of_two()) { fail :bad_size(size) }
  if zooms.is_empty() { fail :no_zooms }
  size_bits = size.trailing_zeros()
  Tiles { size_bits, zooms: copy zooms, held: Map(), store: Store(size_bits) }
}

// A tile's width and height, in pixels.
pub fn Tiles.tile_size(self) -> Int { 1 << @size_bits }

pub fn Tiles.has(self, id: TileId) -> Bool { @held.has(id) }

// The tiles that are held, in no particular order.
pub fn Tiles.ids(self) -> List<TileId> { @held.keys() }

// Adds a tile or replaces it. Its pixels are 0xAARRGGBB, row by row from the north-west corner.
pub fn Tiles.put(edit self, id: TileId, pixels: [u32]) fails TileProblem {
  claim fails == (pixels.size != 1 << (2 * @size_bits))
  claim if succeeds { @has(id) } else { identical(self, old self) }
  claim every other: TileId { other == id or @has(other) == (old self).has(other) }

  if pixels.size != 1 << (2 * @size_bits) { fail :wrong_pixel_count(pixels.size) }
  if @held.get(id) is some(replaced) { @store.remove(replaced) }
  @held[id] = @store.add(pixels)
}

// Frees a tile's memory for the next `put`, if it's held. The rest of the program gets that memory
// back once three quarters of it is free.
pub fn Tiles.remove(edit self, id: TileId) {
  claim every other: TileId { @has(other) == (other != id and (old self).has(other)) }

  @store.remove(@held.swap_remove(id) else return)
  if @store.is_sparse() {
    sparse = replace(edit @store, Store(@size_bits))
    for _, edit stored in @held { stored = @store.add_copy(sparse, stored) }
  }
}

// The tile that's drawn where this one is wanted: itself if it's held, and otherwise the finest
// coarser one that is. It's none if no tile covers it.
pub fn Tiles.best_cover(self, wanted: TileId) -> TileId? {
  claim if result is some(cover) {
    @has(cover) and cover.zoom <= wanted.zoom and cover == wanted.ancestor(cover.zoom)
  }

  claim every zoom in 0..=wanted.zoom {
    if @has(wanted.ancestor(zoom)) { result is some(cover) and cover.zoom >= zoom }
  }

  for zoom in reverse 0..wanted.zoom + 1 {
    cover = wanted.ancestor(zoom)
    if @has(cover) { return cover }
  }

  none
}

// Where a tile is held. It's good until the next `remove`.
pub type Slot = Size

// Where the best cover is. It hashes just once if that's the wanted tile, as it usually is.
internal fn Tiles.best_slot(self, wanted: TileId) -> Slot? {
  claim (result is none) == (@best_cover(wanted) is none)
  claim if result is some(slot) { slot < @count() and @best_cover(wanted) == @id_at(slot) }

  if @held.position(wanted) is some(slot) { return slot }
  @held.position(try @best_cover(wanted))
}

internal fn Tiles.count(self) -> Size { @held.size }
internal fn Tiles.id_at(self, slot: Slot) -> TileId { @held.key_at(slot) }

internal inline fn Tiles.texture_at(self, slot: Slot) -> Texture {
  @store.texture(@held.value_at(slot))
}

// The level whose texels are closest in size to a pixel, where the whole map would be
// `2.pow(map_bits)` pixels wide. A tie goes to the coarser level.
internal fn Tiles.nearest_zoom(self, map_bits: F64) -> Zoom {
  ideal = map_bits - F64(@size_bits)
  @zooms.min_by(zoom => ((F64(zoom) - ideal).abs(), zoom)) else panic("there's always a level")
}

// The tiles that have been fetched so far, and which one stands in for a tile that hasn't.

import ./color { is_premultiplied }
import ./grid { Position, TileId, Zoom, ancestors_cover_the_same_place, tile_bits }
import ./store { Store, Stored }
import ./texture {
  SizeBits, TexelSize, Texture, a_cell_has_its_coordinate, cell, needed_texel_size, pixel_at,
  shows_everywhere,
}

pub type Tiles { size_bits: SizeBits, zooms: List<Zoom>, held: Map<TileId, Stored>, store: Store }
  where not zooms.is_empty()
  claim @store.bits == @size_bits and are_stored(@held, @store)
  // No place stays in use after its tile has gone.
  claim @store.count() == @held.size
  claim every method { @size_bits == old @size_bits and @zooms == old @zooms }

// Each tile has a place in the store, and no two have the same one.
spec fn are_stored(held: Map<TileId, Stored>, store: Store) -> Bool {
  every id, stored in held {
    store.holds(stored)
      and every other, its in held { other == id or not its.has_the_place_of(stored) }
  }
}

pub type TileProblem = bad_size(Int) | no_zooms | wrong_pixel_count(Int)

pub TileProblem is Shown {
  fn text(self) -> Text {
    match self {
      :bad_size(size) => "a tile's size must be a power of two up to 4096, and {size} isn't"
      :no_zooms => "the map needs at least one zoom level"
      :wrong_pixel_count(count) => "a picture of {count} pixels isn't the size of a tile"
    }
  }
}

// Starts with no tiles. `size` is each one's width in pixels, and `zooms` are the levels that can
// be fetched, in any order.
pub fn Tiles.new(size: Int, zooms: [Zoom]) -> Tiles fails TileProblem {
  claim never panics
  claim succeeds == (not zooms.is_empty() and any bits in 0..=12 { size == 1 << bits })
  claim if succeeds {
    result.tile_size() == size and result.zooms == zooms and result.count() == 0
  }

  if not (1 <= size <= 4096 and size.is_power_of_two()) { fail :bad_size(size) }
  if zooms.is_empty() { fail :no_zooms }
  size_bits = size.trailing_zeros()
  Tiles { size_bits, zooms: copy zooms, held: Map(), store: Store(size_bits) }
}

// A tile's width and height, in pixels.
pub fn Tiles.tile_size(self) -> Int { 1 << @size_bits }

pub fn Tiles.has(self, id: TileId) -> Bool { @held.has(id) }

// The tiles that are held, in no particular order.
pub fn Tiles.ids(self) -> List<TileId> { @held.keys() }

// A tile's picture, if it's held.
internal spec fn Tiles.texture(self, id: TileId) -> Texture? {
  if @held.get(id) is some(stored) { @store.texture(stored) } else { none }
}

// The color that a held tile has at a place in it.
internal spec fn Tiles.color_at(self, id: TileId, x: Int, y: Int) -> u32? {
  (try @texture(id)).color_at(tile_bits(id.zoom), x, y)
}

internal spec fn Tiles.are_premultiplied(self) -> Bool {
  every id: TileId {
    every x: Int {
      every y: Int {
        if @color_at(id, x, y) is some(texel) { is_premultiplied(texel) }
      }
    }
  }
}

// Whether it's what `all` would be with some tiles removed.
internal spec fn Tiles.is_part_of(self, all: Tiles) -> Bool {
  @size_bits == all.size_bits and @zooms == all.zooms and every id: TileId {
    if @has(id) { all.has(id) and @texture(id) == all.texture(id) }
  }
}

// Adds a tile or replaces it. Its pixels are 0xAARRGGBB and premultiplied by alpha, row by row from
// the north-west corner.
pub fn Tiles.put(edit self, id: TileId, pixels: [u32]) fails TileProblem {
  claim never panics
  claim terminates
  claim fails == (pixels.size != 1 << (2 * @size_bits))
  claim if succeeds { @has(id) } else { identical(self, old self) }
  claim every other: TileId { other == id or @has(other) == (old self).has(other) }

  // The tile has the pixels that were given, each in its right place, and the others keep theirs.
  claim if succeeds {
    every x: Int {
      every y: Int {
        @color_at(id, x, y) == pixel_at(pixels, @size_bits, tile_bits(id.zoom), x, y)
      }
    }
  }

  claim every other: TileId { other == id or @texture(other) == (old self).texture(other) }

  // The tile's texels are as small as they can be, and it makes no place for any others.
  claim if succeeds { @texture(id)?.layout.texel_size == needed_texel_size(pixels) }
  claim every size: TexelSize {
    size == needed_texel_size(pixels) or @store.places(size) == (old @store).places(size)
  }

  // It never makes more places for one size of texel than there are tiles.
  claim every size: TexelSize {
    @store.places(size) <= max((old @store).places(size), @count())
  }

  if pixels.size != 1 << (2 * @size_bits) { fail :wrong_pixel_count(pixels.size) }
  if @held.get(id) is some(replaced) { @store.remove(replaced) }
  stored = @store.add(pixels)
  @held[id] = stored
  prove every x: Int {
    every y: Int {
      pixel_at(pixels, @size_bits, tile_bits(id.zoom), x, y)
        == @store.texture(stored).color_at(tile_bits(id.zoom), x, y)
    }
  } by {
    shows_everywhere(@store.texture(stored), pixels, @size_bits, tile_bits(id.zoom), x, y)
  }
}

// Frees a tile's memory for the next `put`, if it's held. The rest of the program gets that memory
// back once three quarters of it is free.
pub fn Tiles.remove(edit self, id: TileId) {
  claim never panics
  claim terminates
  claim every other: TileId { @has(other) == (other != id and (old self).has(other)) }
  claim every other: TileId { other == id or @texture(other) == (old self).texture(other) }
  claim @is_part_of(old self)
  claim if (old self).has(id) { @store.places(3) + @store.places(4) <= 4 * @count() }

  @store.remove(@held.swap_remove(id) else return)
  if @store.is_sparse() { @store = compacted(@store, edit @held) }
}

// Copies the tiles to a store that has no free places.
fn compacted(sparse: Store, edit held: Map<TileId, Stored>) -> Store {
  spec before = old held
  proved require are_stored(before, sparse)
  claim held.size == before.size and are_stored(held, result)
  claim result.bits == sparse.bits and result.count() == held.size
  claim result.places(3) + result.places(4) <= held.size
  claim every id: TileId { held.has(id) == before.has(id) }
  claim every id, stored in held { result.texture(stored) == sparse.texture(before[id]) }

  var store = Store(sparse.bits)
  for slot in 0..held.size {
    invariant held.size == before.size and store.bits == sparse.bits
    invariant store.count() == slot and store.places(3) + store.places(4) <= slot
    invariant every i in 0..held.size { held.key_at(i) == before.key_at(i) }
    invariant every i in slot..held.size { held.value_at(i) == before.value_at(i) }
    invariant every i in 0..slot {
      store.holds(held.value_at(i))
        and store.texture(held.value_at(i)) == sparse.texture(before.value_at(i))
    }

    invariant every j in 0..slot {
      every i in 0..j { not held.value_at(i).has_the_place_of(held.value_at(j)) }
    }

    held.value_at(slot) = store.add_copy(sparse, held.value_at(slot))
  }

  store
}

// The tile that's drawn where this one is wanted: itself if it's held, and otherwise the finest
// coarser one that is. It's none if no tile covers it.
pub fn Tiles.best_cover(self, wanted: TileId) -> TileId? {
  claim if result is some(cover) {
    @has(cover) and cover.zoom <= wanted.zoom and cover == wanted.ancestor(cover.zoom)
  }

  claim every zoom in 0..=wanted.zoom {
    if @has(wanted.ancestor(zoom)) { result is some(cover) and cover.zoom >= zoom }
  }

  for zoom in reverse 0..wanted.zoom + 1 {
    cover = wanted.ancestor(zoom)
    if @has(cover) { return cover }
  }

  none
}

// A stand-in is never from somewhere else, and never shifted or stretched: the place is in it, and
// in the very column and row of its picture that `put` says are drawn there.
pub proof fn a_cover_is_at_the_correct_position(
  tiles: Tiles,
  place: Position,
  zoom: Zoom,
  cover: TileId,
) {
  spec (span_bits, bits) = (tile_bits(cover.zoom), tiles.size_bits)
  spec (column, row) = (cell(place.x, span_bits, bits), cell(place.y, span_bits, bits))
  spec texel_width = 1 << (span_bits - bits)
  spec west = (cover.x << span_bits) + column * texel_width
  spec north = (cover.y << span_bits) + row * texel_width

  require tiles.best_cover(place.tile(zoom)) == cover

  claim west <= place.x < west + texel_width and north <= place.y < north + texel_width

  ancestors_cover_the_same_place(place, zoom, cover.zoom)
  a_cell_has_its_coordinate(place.x, span_bits, bits)
  a_cell_has_its_coordinate(place.y, span_bits, bits)  // Both axes go the same way.
}

// Where a tile is held. It's good until the next `remove`.
pub type Slot = Size

// Where the best cover is. It hashes just once if that's the wanted tile, as it usually is.
internal fn Tiles.best_slot(self, wanted: TileId) -> Slot? {
  claim (result is none) == (@best_cover(wanted) is none)
  claim if result is some(slot) { slot < @count() and @best_cover(wanted) == @id_at(slot) }

  if @held.position(wanted) is some(slot) { return slot }
  @held.position(try @best_cover(wanted))
}

internal fn Tiles.count(self) -> Size { @held.size }

internal fn Tiles.id_at(self, slot: Slot) -> TileId {
  require slot < @count()

  @held.key_at(slot)
}

internal inline fn Tiles.texture_at(self, slot: Slot) -> Texture {
  require slot < @count()
  claim @texture(@id_at(slot)) == result

  @store.texture(@held.value_at(slot))
}

internal fn Tiles.offers(self, zoom: Zoom) -> Bool { @zooms.has(zoom) }

internal spec fn Tiles.none_is_nearer(self, zoom: Zoom, map_bits: F64) -> Bool {
  ideal = map_bits - F64(@size_bits)
  not any other in @zooms { (F64(other) - ideal).abs() < (F64(zoom) - ideal).abs() }
}

// The level whose texels are closest in size to a pixel, where the whole map would be
// `2.pow(map_bits)` pixels wide. A tie goes to the coarser level.
internal fn Tiles.nearest_zoom(self, map_bits: F64) -> Zoom {
  claim @offers(result) and @none_is_nearer(result, map_bits)

  ideal = map_bits - F64(@size_bits)
  @zooms.min_by(zoom => ((F64(zoom) - ideal).abs(), zoom)) else never
}

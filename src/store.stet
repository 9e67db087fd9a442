// The memory that textures are kept in.
//
// A frame reads a hundred tiles or so, which is far more pages than a processor can keep track of.
// So textures share slabs that are large enough for the runtime to give them huge pages, and a new
// texture takes over a removed one's place.

import ./texture { Layout, SizeBits, TexelSize, Texture }

// A slab's memory isn't touched until it's used, so a large one costs a small map little.
const most_slab_bytes = 13_000_000
const most_in_slab = 64

const cache_line = 64

// The slabs for textures of one layout.
internal type Pool {
  layout: Layout,
  slabs: List<List<u8>> = [],
  made: Size = 0,
  free: List<Spot> = [],
}

data Spot { slab: Size, start: Size }

fn Pool.take_spot(edit self) -> Spot {
  if @free.pop() is some(spot) { return spot }
  spacing = @layout.byte_count().round_up(cache_line)
  in_slab = (most_slab_bytes / spacing).clamp(1, most_in_slab)
  spot = Spot { slab: @made / in_slab, start: @made % in_slab * spacing }
  if spot.start == 0 { @slabs.push([]) }
  edit slab = @slabs[spot.slab]
  slab.reserve_exact(in_slab * spacing - slab.size)
  slab.grow_by(spacing, 0)
  @made += 1
  spot
}

inline fn Pool.bytes(self, spot: Spot) -> edit [u8] {
  @slabs[spot.slab][spot.start..spot.start + @layout.byte_count()]
}

// Where a texture is in its Store.
pub type Stored { texel_size: TexelSize, spot: Spot, alpha: u32 }

// Its pools are for texels of 3 bytes and of 4.
pub type Store { bits: SizeBits, pools: [Pool; 2] }

pub fn Store.new(bits: SizeBits) -> Store {
  Store { bits, pools: [Pool { layout: Layout(bits, 3) }, Pool { layout: Layout(bits, 4) }] }
}

inline fn Store.pool(self, texel_size: TexelSize) -> edit Pool { @pools[texel_size - 3] }

// Takes the pixels row by row, from the north-west corner.
pub fn Store.add(edit self, pixels: [u32]) -> Stored {
  require pixels.size == 1 << (2 * @bits)

  // Nearly every picture fits the smaller texels, and trying is quicker than looking first.
  @add_as(3, pixels) else @add_as(4, pixels) else panic("4 bytes hold any pixel")
}

fn Store.add_as(edit self, texel_size: TexelSize, pixels: [u32]) -> Stored? {
  bits = @bits
  edit pool = @pool(texel_size)
  (layout, spot) = (pool.layout, pool.take_spot())
  if layout.pack(pixels, bits, edit pool.bytes(spot)) {
    return Stored { texel_size, spot, alpha: pixels[0] }
  }

  pool.free.push(spot)
  none
}

pub fn Store.remove(edit self, stored: Stored) { @pool(stored.texel_size).free.push(stored.spot) }

pub inline fn Store.texture(self, stored: Stored) -> Texture {
  pool = @pool(stored.texel_size)
  Texture { layout: pool.layout, alpha: stored.alpha, bytes: pool.bytes(stored.spot) }
}

// Whether three quarters of its places are free, so that it's worth moving the rest to a new Store.
pub fn Store.is_sparse(self) -> Bool {
  made = @pools.sum(pool => pool.made)
  4 * @pools.sum(pool => pool.free.size) > 3 * made
}

pub fn Store.add_copy(edit self, from: Store, stored: Stored) -> Stored {
  edit pool = @pool(stored.texel_size)
  spot = pool.take_spot()
  pool.bytes(spot).copy_from(from.texture(stored).bytes)
  Stored { ..stored, spot }
}

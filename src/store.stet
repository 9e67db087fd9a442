// The memory that textures are kept in.
//
// A frame reads a hundred tiles or so, which is far more pages than a processor can keep track of.
// So textures share slabs that are large enough for the runtime to give them huge pages, and a new
// texture takes over a removed one's place.

import ./texture { Layout, SizeBits, TexelSize, Texture, needed_texel_size, texel_size_for }

// A slab's memory isn't touched until it's used, so a large one costs a small map little.
const most_slab_bytes = 13_000_000
const most_in_slab = 64

const cache_line = 64

// The slabs for textures of one layout.
internal type Pool {
  layout: Layout,
  slabs: List<List<u8>> = [],
  made: Size = 0,
  free: List<Spot> = [],
  // Every spot that has been made, and those of them that are in use.
  spots: ProofOnly<List<Spot>> = proof_only([]),
  used: ProofOnly<SpecSet<Spot>> = proof_only(SpecSet<Spot>()),
}
  claim every spot in @spots { is_inside(spot, @layout, @slabs) }
  // No two spots share a byte.
  claim every a in @spots {
    every b in @spots { a == b or are_apart(a, b, @layout) }
  }
  // A spot can't be handed out twice.
  claim every spot in @free { @spots.has(spot) and not @used.has(spot) }
  claim every j in 0..@free.size {
    every i in 0..j { @free[i] != @free[j] }
  }
  claim every spot: Spot {
    if @used.has(spot) { @spots.has(spot) }
  }
  claim @made == @used.size() + @free.size
  // The slabs hold nothing but the spots.
  claim @slabs.sum(slab => slab.size) == @made * spacing(@layout)

data Spot { slab: Size, start: Size }

inline fn spacing(layout: Layout) -> Size {
  claim layout.byte_count() <= result < layout.byte_count() + cache_line

  layout.byte_count().round_up(cache_line)
}

spec fn is_inside(spot: Spot, layout: Layout, slabs: [List<u8>]) -> Bool {
  spot.slab < slabs.size and spot.start + layout.byte_count() <= slabs[spot.slab].size
}

spec fn are_apart(a: Spot, b: Spot, layout: Layout) -> Bool {
  a.slab != b.slab or (a.start - b.start).abs() >= layout.byte_count()
}

spec fn Pool.is_taken(self, spot: Spot) -> Bool { @used.has(spot) }
spec fn Pool.taken(self) -> Int { @used.size() }

// Whether each spot that was taken before is still taken, and has the same bytes.
spec fn Pool.keeps(self, before: Pool) -> Bool {
  every spot: Spot {
    if before.is_taken(spot) { @is_taken(spot) and @bytes(spot) == before.bytes(spot) }
  }
}

fn Pool.take_spot(edit self) -> Spot {
  claim @is_taken(result) and not (old self).is_taken(result)
  claim @layout == old @layout and @keeps(old self)
  claim @taken() == (old self).taken() + 1 and @made == max(old @made, @taken())

  if @free.pop() is some(spot) {
    @used = proof_only(@used.with_key(spot))
    return spot
  }

  size = spacing(@layout)
  full_size = (most_slab_bytes / size).clamp(1, most_in_slab) * size
  if @slabs.is_empty() or @slabs[@slabs.size - 1].size >= full_size { @slabs.push([]) }
  last = @slabs.size - 1
  edit slab = @slabs[last]
  spot = Spot { slab: last, start: slab.size }
  slab.reserve_exact(full_size - slab.size)
  slab.grow_by(size, 0)
  @made += 1
  @spots = proof_only(@spots + [spot])
  @used = proof_only(@used.with_key(spot))
  spot
}

fn Pool.give_back(edit self, spot: Spot) {
  proved require @is_taken(spot)
  claim identical(self, Pool { ..old self, free: @free, used: (old @used).without(spot) })

  @free.push(spot)
  @used = proof_only(@used.without(spot))
}

inline fn Pool.bytes(self, spot: Spot) -> edit [u8] {
  require spot.slab < @slabs.size, spot.start + @layout.byte_count() <= @slabs[spot.slab].size

  @slabs[spot.slab][spot.start..spot.start + @layout.byte_count()]
}

fn Pool.add(edit self, pixels: [u32], bits: SizeBits) -> Spot {
  proved require pixels.size == 1 << (2 * bits), @layout == Layout(bits, needed_texel_size(pixels))
  claim @is_taken(result) and not (old self).is_taken(result)
  claim Texture { layout: @layout, alpha: pixels[0], bytes: @bytes(result) }.shows(pixels, bits)
  claim @layout == old @layout and @keeps(old self)
  claim @taken() == (old self).taken() + 1 and @made == max(old @made, @taken())

  (layout, spot) = (@layout, @take_spot())
  layout.pack(pixels, bits, edit @bytes(spot))
  spot
}

fn Pool.add_copy(edit self, bytes: [u8]) -> Spot {
  proved require bytes.size == @layout.byte_count()
  claim @is_taken(result) and not (old self).is_taken(result) and @bytes(result) == bytes
  claim @layout == old @layout and @keeps(old self)
  claim @taken() == (old self).taken() + 1 and @made == max(old @made, @taken())

  spot = @take_spot()
  @bytes(spot).copy_from(bytes)
  spot
}

// Where a texture is in its Store.
pub type Stored { texel_size: TexelSize, spot: Spot, alpha: u32 }

pub spec fn Stored.has_the_place_of(self, other: Stored) -> Bool {
  @texel_size == other.texel_size and @spot == other.spot
}

// Its pools are for texels of 3 bytes and of 4.
pub type Store { pub readonly bits: SizeBits, pools: [Pool; 2] }
  claim @pools[0].layout == Layout(@bits, 3) and @pools[1].layout == Layout(@bits, 4)

pub fn Store.new(bits: SizeBits) -> Store {
  claim result.bits == bits
    and result.count() == 0
    and result.places(3) == 0
    and result.places(4) == 0

  Store { bits, pools: [Pool { layout: Layout(bits, 3) }, Pool { layout: Layout(bits, 4) }] }
}

inline fn Store.pool(self, texel_size: TexelSize) -> edit Pool { @pools[texel_size - 3] }

pub spec fn Store.holds(self, stored: Stored) -> Bool {
  @pool(stored.texel_size).is_taken(stored.spot)
}

// How many places are in use, and how many there are for texels of one size, in use or not.
pub spec fn Store.count(self) -> Int { @pools[0].taken() + @pools[1].taken() }
pub spec fn Store.places(self, texel_size: TexelSize) -> Int { @pool(texel_size).made }

// Whether this texture, which was held before, is still there and hasn't changed.
pub spec fn Store.keeps(self, before: Store, stored: Stored) -> Bool {
  before.holds(stored) and @holds(stored) and @texture(stored) == before.texture(stored)
}

// Whether one texture has been added, in a place of its own, and all the others are as they were.
pub spec fn Store.has_added(self, before: Store, added: Stored) -> Bool {
  @bits == before.bits
    and @holds(added)
    and @count() == before.count() + 1
    and every other: Stored {
      if before.holds(other) { @keeps(before, other) and not other.has_the_place_of(added) }
    }
}

// Takes the pixels row by row, from the north-west corner.
pub fn Store.add(edit self, pixels: [u32]) -> Stored {
  require pixels.size == 1 << (2 * @bits)
  claim @has_added(old self, result) and @texture(result).shows(pixels, @bits)
  claim every size: TexelSize { @places(size) <= max((old self).places(size), @count()) }
  claim result.texel_size == needed_texel_size(pixels)
  claim every size: TexelSize {
    size == result.texel_size or @places(size) == (old self).places(size)
  }

  texel_size = texel_size_for(pixels)
  Stored { texel_size, spot: @pool(texel_size).add(pixels, @bits), alpha: pixels[0] }
}

pub fn Store.remove(edit self, stored: Stored) {
  proved require @holds(stored)
  claim @bits == old @bits and @count() == (old self).count() - 1
  claim every size: TexelSize { @places(size) == (old self).places(size) }
  claim every other: Stored {
    if (old self).holds(other) and not other.has_the_place_of(stored) { @keeps(old self, other) }
  }

  @pool(stored.texel_size).give_back(stored.spot)
}

pub inline fn Store.texture(self, stored: Stored) -> Texture {
  proved require @holds(stored)

  pool = @pool(stored.texel_size)
  Texture { layout: pool.layout, alpha: stored.alpha, bytes: pool.bytes(stored.spot) }
}

// Whether three quarters of its places are free, so that it's worth moving the rest to a new Store.
pub fn Store.is_sparse(self) -> Bool {
  claim result == (@places(3) + @places(4) > 4 * @count())

  4 * (@pools[0].free.size + @pools[1].free.size) > 3 * (@pools[0].made + @pools[1].made)
}

pub fn Store.add_copy(edit self, from: Store, stored: Stored) -> Stored {
  proved require from.holds(stored), from.bits == @bits
  claim @has_added(old self, result) and @texture(result) == from.texture(stored)
  claim @places(3) + @places(4) <= (old self).places(3) + (old self).places(4) + 1

  Stored { ..stored, spot: @pool(stored.texel_size).add_copy(from.texture(stored).bytes) }
}

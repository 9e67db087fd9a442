// The tiles that some rows have wanted, and which held tile was drawn for each.

import ./grid { TileId, Zoom, max_zoom }
import ./tiles { Slot, Tiles }

// A tile's address in one number, which is quicker to compare and to store.
pub type TileKey = Int where 0 <= it < (max_zoom + 1) << (2 * max_zoom)

pub inline fn tile_key(id: TileId) -> TileKey {
  claim is_a_tile(result) and tile_id(result) == id

  id.zoom << (2 * max_zoom) | id.y << max_zoom | id.x
}

const mask = (1 << max_zoom) - 1

spec fn is_a_tile(key: TileKey) -> Bool {
  across = 1 << (key >> (2 * max_zoom))
  key & mask < across and (key >> max_zoom) & mask < across
}

fn tile_id(key: TileKey) -> TileId {
  proved require is_a_tile(key)

  TileId { zoom: key >> (2 * max_zoom), x: key & mask, y: (key >> max_zoom) & mask }
}

pub data Cover { wanted: TileKey, slot: Slot? }

// Whether it has the tile that should be drawn for the one that's wanted.
spec fn Cover.is_best(self, tiles: Tiles) -> Bool {
  is_a_tile(@wanted) and @slot == tiles.best_slot(tile_id(@wanted))
}

spec fn lists(found: [Cover], key: TileKey) -> Bool {
  any cover in found { cover.wanted == key }
}

pub spec fn names(found: [Cover], id: TileId) -> Bool { lists(found, tile_key(id)) }

pub spec fn are_best(found: [Cover], tiles: Tiles) -> Bool {
  every cover in found { cover.is_best(tiles) }
}

// Each row wants much the same tiles as the one above, so the latest are in a small table, where
// those of any 8 by 8 square have different places. A key is only hashed if it loses its place.
const side = 8

pub type Covers {
  // Each wanted tile once, in the order that they were first wanted.
  pub readonly found: List<Cover>,
  // These hold positions in `found` that are one too high. In `recent`, 0 is an empty place.
  recent: [Size; side * side] = [0; side * side],
  displaced: Map<TileKey, Size> = Map(),
}
  claim every place, after in @recent {
    after == 0 or (after <= @found.size and place_of(@found[after - 1].wanted) == place)
  }
  claim every key, after in @displaced {
    0 < after <= @found.size and @found[after - 1].wanted == key
  }
  claim every j in 0..@found.size {
    every i in 0..j { @found[i].wanted != @found[j].wanted }
  }
  // Each can be found again.
  claim every at, cover in @found {
    @recent[place_of(cover.wanted)] == at + 1 or @displaced.get(cover.wanted) == at + 1
  }

pub inline fn Covers.new() -> Covers {
  claim result.found.is_empty()

  var found = List<Cover>()
  found.reserve(2 * side)
  Covers { found }
}

pub inline fn Covers.into_found(take self) -> List<Cover> { take @found }

inline fn place_of(key: TileKey) -> Int { (key >> max_zoom) % side * side + key % side }

// Notes that a tile is wanted, and returns the one to draw for it, if any.
pub inline fn Covers.want(edit self, wanted: TileKey, tiles: Tiles) -> Slot? {
  proved require is_a_tile(wanted), are_best(@found, tiles)
  claim result == tiles.best_slot(tile_id(wanted))
  claim are_best(@found, tiles)
  claim every id: TileId {
    names(@found, id) == (names(old @found, id) or id == tile_id(wanted))
  }

  if @recent_cover(wanted) is some(cover) { cover.slot } else { @look_up(wanted, tiles) }
}

inline fn Covers.recent_cover(self, wanted: TileKey) -> Cover? {
  cover = try @found.get(@recent[place_of(wanted)] - 1)
  if cover.wanted == wanted { cover } else { none }
}

fn Covers.look_up(edit self, wanted: TileKey, tiles: Tiles) -> Slot? {
  proved require is_a_tile(wanted), are_best(@found, tiles)
  claim result == tiles.best_slot(tile_id(wanted))
  claim @found
    == if lists(old @found, wanted) {
      old @found
    } else {
      old @found + [Cover { wanted, slot: result }]
    }

  if @recall(wanted) is some(cover) { return cover.slot }
  slot = tiles.best_slot(tile_id(wanted))
  @add(Cover { wanted, slot })
  slot
}

// Gives a tile its place in the table if it has been found, and otherwise empties that place.
fn Covers.recall(edit self, wanted: TileKey) -> Cover? {
  claim @found == old @found
  claim if result is some(cover) {
    cover.wanted == wanted and @found.has(cover)
  } else {
    not lists(@found, wanted) and @recent[place_of(wanted)] == 0
  }

  edit latest = @recent[place_of(wanted)]
  if latest != 0 { @displaced[@found[latest - 1].wanted] = latest }
  latest = @displaced.get(wanted) else 0
  @found.get(latest - 1)
}

inline fn Covers.add(edit self, cover: Cover) {
  proved require not lists(@found, cover.wanted), @recent[place_of(cover.wanted)] == 0
  claim @found == old @found + [cover]

  @found.push(cover)
  @recent[place_of(cover.wanted)] = @found.size
}

// Adds what later rows found.
pub fn Covers.extend(edit self, later: [Cover]) {
  claim every id: TileId {
    names(@found, id) == (names(old @found, id) or names(later, id))
  }

  claim every cover in @found { (old @found).has(cover) or later.has(cover) }

  for cover in later {
    if @recent_cover(cover.wanted) is none and @recall(cover.wanted) is none { @add(cover) }
  }
}

// The wanted tiles that weren't held.
pub fn Covers.missing(self, tiles: Tiles) -> Set<TileId> {
  proved require are_best(@found, tiles)
  claim every id: TileId { result.has(id) == (names(@found, id) and not tiles.has(id)) }

  var missing = Set<TileId>()
  for at, cover in @found {
    invariant every id: TileId {
      missing.has(id) == (names(@found[..at], id) and not tiles.has(id))
    }

    id = tile_id(cover.wanted)
    proof keys_name_one_tile(cover.wanted)
    if not (cover.slot is some(slot) and tiles.id_at(slot) == id) { missing.add(id) }
  }

  missing
}

proof fn keys_name_one_tile(key: TileKey) {
  require is_a_tile(key)
  claim tile_key(tile_id(key)) == key
}

pub fn Covers.drawn(self, tiles: Tiles) -> Set<TileId> {
  proved require are_best(@found, tiles)
  claim every id: TileId {
    result.has(id)
      == any wanted: TileId { names(@found, wanted) and tiles.best_cover(wanted) == id }
  }

  var drawn = Set<TileId>()
  drawn.reserve(min(@found.size, tiles.count()))
  for at, cover in @found {
    invariant every id: TileId {
      drawn.has(id) == any each in @found[..at] { tiles.best_cover(tile_id(each.wanted)) == id }
    }

    if cover.slot is some(slot) { drawn.add(tiles.id_at(slot)) }
  }

  prove every cover in @found { names(@found, tile_id(cover.wanted)) } by {
    keys_name_one_tile(cover.wanted)
  }

  drawn
}

// The tiles that some rows have wanted, and which held tile was drawn for each.

import ./grid { TileId, Zoom, max_zoom }
import ./tiles { Slot, Tiles }

// A tile's address in one number, which is quicker to compare and to store.
pub type TileKey = Int where 0 <= it < (max_zoom + 1) << (2 * max_zoom)

pub inline fn tile_key(id: TileId) -> TileKey {
  id.zoom << (2 * max_zoom) | id.y << max_zoom | id.x
}

fn tile_id(key: TileKey) -> TileId {
  mask = (1 << max_zoom) - 1
  TileId { zoom: key >> (2 * max_zoom), x: key & mask, y: (key >> max_zoom) & mask }
}

pub data Cover { wanted: TileKey, slot: Slot? }

// Each row wants much the same tiles as the one above, so the latest are in a small table, where
// those of any 8 by 8 square have different places. A key is only hashed if it loses its place.
const side = 8

pub type Covers {
  // Each wanted tile once, in the order that they were first wanted.
  pub readonly found: List<Cover>,
  // These hold positions in `found`. In `recent`, 0 is an empty place and the rest are one too
  // high.
  recent: [u32; side * side] = [0; side * side],
  displaced: Map<TileKey, u32> = Map(),
}

pub inline fn Covers.new() -> Covers {
  var found = List<Cover>()
  found.reserve(2 * side)
  Covers { found }
}

pub inline fn Covers.into_found(take self) -> List<Cover> { take @found }

inline fn place_of(key: TileKey) -> Int { (key >> max_zoom) % side * side + key % side }

// Notes that a tile is wanted, and returns the one to draw for it, if any.
pub inline fn Covers.want(edit self, wanted: TileKey, tiles: Tiles) -> Slot? {
  if @recent_cover(wanted) is some(cover) { cover.slot } else { @look_up(wanted, tiles) }
}

inline fn Covers.recent_cover(self, wanted: TileKey) -> Cover? {
  cover = try @found.get(Int(@recent[place_of(wanted)]) - 1)
  if cover.wanted == wanted { cover } else { none }
}

fn Covers.look_up(edit self, wanted: TileKey, tiles: Tiles) -> Slot? {
  at = @make_recent(wanted)
  if at == @found.size {
    @found.push(Cover { wanted, slot: tiles.best_slot(tile_id(wanted)) })
  }

  @found[at].slot
}

// Gives a tile its place in the table, and returns its position in `found`. For a new tile that's
// the end, and the caller has to add it.
fn Covers.make_recent(edit self, wanted: TileKey) -> Size {
  edit latest = @recent[place_of(wanted)]
  if latest != 0 { @displaced[@found[Int(latest) - 1].wanted] = latest }
  latest = @displaced.get(wanted) else u32(@found.size + 1)
  Int(latest) - 1
}

// Adds what later rows found.
pub fn Covers.extend(edit self, later: [Cover]) {
  for cover in later {
    if @recent_cover(cover.wanted) is not none { continue }
    if @make_recent(cover.wanted) == @found.size { @found.push(cover) }
  }
}

// The wanted tiles that weren't held.
pub fn Covers.missing(self, tiles: Tiles) -> Set<TileId> {
  var missing = Set<TileId>()
  for cover in @found {
    id = tile_id(cover.wanted)
    if not (cover.slot is some(slot) and tiles.id_at(slot) == id) { missing.add(id) }
  }

  missing
}

pub fn Covers.drawn(self, tiles: Tiles) -> Set<TileId> {
  var drawn = Set<TileId>()
  drawn.reserve(min(@found.size, tiles.count()))
  for cover in @found {
    if cover.slot is some(slot) { drawn.add(tiles.id_at(slot)) }
  }

  drawn
}

// Where a route's line crosses 16 scans, and how much of each pixel's width that covers. It's step
// 4 in route_line.stet.

import masks { bitmask_x16, clear_first_set_bit, first_set_bit }
import cpu/simd512
import ./camera { ScreenSize, max_screen_size }
import ./color { lanes }

// Places on a scan are counted in ticks from the screen's left.
pub const ticks_in_pixel = 256
pub const ticks_in_group = lanes * ticks_in_pixel
pub const most_ticks = ticks_in_pixel * max_screen_size

// One stretch of each scan. On a scan that it misses, it starts at `most_ticks` and ends at 0.
pub data Crossing { starts: [i32; lanes], ends: [i32; lanes] }

// Widens it to take in another, if that leaves no gap on any scan, as along a line that bends
// gently.
inline fn Crossing.absorb(edit self, other: Crossing) -> Bool {
  var gaps: u32 = 0
  for k in 0..lanes {
    (start, end) = (max(@starts[k], other.starts[k]), min(@ends[k], other.ends[k]))
    gaps |= if (0 < end) & (end < start) { u32(1) << k } else { 0 }
  }

  if gaps != 0 { return false }
  for k in 0..lanes { @starts[k] = min(@starts[k], other.starts[k]) }
  for k in 0..lanes { @ends[k] = max(@ends[k], other.ends[k]) }
  true
}

// Has each crossing absorb as many of the next ones as it can. It starts at `from`, moves those
// that are left down to `to`, and returns where they end.
pub inline fn join(edit crossings: [Crossing], from: Size, to: Size) -> Size {
  proved require to <= from <= crossings.size
  claim to <= result <= crossings.size

  if from == crossings.size { return to }
  var joined = copy crossings[from], kept = to
  for at in from + 1..crossings.size {
    if joined.absorb(crossings[at]) { continue }
    crossings[kept] = joined
    kept += 1
    joined = copy crossings[at]
  }

  crossings[kept] = joined
  kept + 1
}

// Leaves them covering the same places, but none twice.
//
// A place is covered if more crossings start before it than end before it, whichever those are. So
// each scan's starts and ends can be sorted apart, and then only neighbors need to be compared.
pub inline fn separate(edit crossings: [Crossing]) {
  if crossings.size < 2 { return }
  for edit crossing in crossings { crossing.place_misses() }
  sort(edit crossings)

  var reached = [i32(0); lanes]
  for edit crossing in crossings {
    for k in 0..lanes {
      (start, end) = (max(crossing.starts[k], reached[k]), crossing.ends[k])
      crossing.starts[k] = if start < end { start } else { most_ticks }
      crossing.ends[k] = if start < end { end } else { 0 }
      reached[k] = end
    }
  }
}

// Gives each scan that it misses a stretch of no length. Otherwise sorting would fill those with
// parts of crossings that are far away, and all the pixels between would have to be measured.
inline fn Crossing.place_misses(edit self) {
  left = @left()
  for k in 0..lanes {
    @starts[k] = if @starts[k] < @ends[k] { @starts[k] } else { left }
    @ends[k] = max(@ends[k], left)
  }
}

// Each level of the sort doubles how many it has in order, and no memory holds 2^48 crossings. So
// it never gets this far, but a limit shows the prover that it ends and that its shifts fit.
const max_sort_levels = 48

// A bitonic sort, which compares the same pairs whatever they hold, and so sorts all scans at once.
inline fn sort(edit crossings: [Crossing]) {
  for level in 0..max_sort_levels {
    if 1 << level >= crossings.size { return }
    for bit in reverse 0..level + 1 {
      flipped = if bit == level { (2 << bit) - 1 } else { 1 << bit }

      // This visits each index that has the bit. With two loops in its place, the compiler takes
      // minutes and then falls back on 32-byte vectors.
      var high = 1 << bit
      while high < crossings.size {
        low = high ^ flipped
        proof flipping_lowers(high, bit)
        var (a, b) = (copy crossings[low], copy crossings[high])
        order(edit a.starts, edit b.starts)
        order(edit a.ends, edit b.ends)
        crossings[low] = a
        crossings[high] = b
        high = (high + 1) | (1 << bit)
      }
    }
  }
}

proof fn flipping_lowers(high: Size, bit: Int) {
  require 0 <= bit < max_sort_levels, high & (1 << bit) != 0
  claim 0 <= high ^ (1 << bit) < high and 0 <= high ^ ((2 << bit) - 1) < high by bits
}

inline fn order(edit low: [i32; lanes], edit high: [i32; lanes]) {
  for k in 0..lanes {
    (low[k], high[k]) = (min(low[k], high[k]), max(low[k], high[k]))
  }
}

pub inline fn Crossing.left(self) -> i32 {
  var left: i32 = most_ticks
  for k in 0..lanes { left = min(left, @starts[k]) }
  left
}

pub inline fn Crossing.right(self) -> i32 {
  var right: i32 = 0
  for k in 0..lanes { right = max(right, @ends[k]) }
  right
}

// The ticks that it covers on all its scans, in each of the 16 pixels from the tick `left`.
//
// These are far too small to wrap, and plain arithmetic would keep a guard on every vector.
pub inline fn Crossing.ticks_from(self, left: i32) -> [u32; lanes] {
  is_solid = bitmask_x16(k => (@starts[k] > left) | (@ends[k] < left +% ticks_in_group)) == 0
  if is_solid { return [lanes * ticks_in_pixel; lanes] }

  var lows = [i32(0); lanes], highs = [i32(0); lanes], ticks = [u32(0); lanes]
  for k in 0..lanes { lows[k] = left +% i32(k * ticks_in_pixel) }
  for k in 0..lanes { highs[k] = lows[k] +% ticks_in_pixel }
  for scan in 0..lanes {
    (start, end) = (@starts[scan], @ends[scan])
    for k in 0..lanes {
      ticks[k] = ticks[k] +% u32(max(min(end, highs[k]) -% max(start, lows[k]), 0))
    }
  }

  ticks
}

// 64 ticks of each scan. It has a bit for each that's covered by a crossing that starts or ends in
// it, and the last cell that any which start in it reach.
data Cell { bits: [u64; lanes] = [0; lanes], reach: [i32; lanes] = [0; lanes] }

const cells_in_pixel = ticks_in_pixel / 64

// The ticks that any of them cover in each pixel of a row. It's slow to start, but needs no sort.
pub simd fn ticks_under_crowd(crossings: [Crossing], width: ScreenSize) -> List<u32> {
  claim result.size == width

  simd512.enable()
  var cells = List.filled(width * cells_in_pixel + 1, Cell {})
  for crossing in crossings { crossing.mark(edit cells) }

  var reach = [i32(0); lanes], pixels = List.filled(width, u32(0))
  for column, edit pixel in pixels {
    var ticks = [u32(0); lanes]
    for at in column * cells_in_pixel..(column + 1) * cells_in_pixel {
      cell = cells[at]
      for k in 0..lanes {
        bits = if i32(at) < reach[k] { u64.max_value() } else { cell.bits[k] }
        ticks[k] = ticks[k] +% u32(u32.wrap(bits).count_ones() + u32(bits >> 32).count_ones())
        reach[k] = max(reach[k], cell.reach[k])
      }
    }

    var sum: u32 = 0
    for k in 0..lanes { sum = sum +% ticks[k] }
    pixel = sum
  }

  pixels
}

inline fn Crossing.mark(self, edit cells: [Cell]) {
  var met = u64(bitmask_x16(k => @starts[k] < @ends[k]))
  while met != 0 {
    decreases met

    k = first_set_bit(met)
    met = clear_first_set_bit(met)
    (start, end) = (@starts[k], @ends[k])
    if not (0 <= start < end and end / 64 < cells.size) { continue }
    (first, last) = (start / 64, end / 64)
    (head, tail) = (u64.max_value() <<% (start % 64), ~(u64.max_value() <<% (end % 64)))
    cells[first].bits[k] |= if first == last { head & tail } else { head }
    cells[last].bits[k] |= if first == last { head & tail } else { tail }
    cells[first].reach[k] = max(cells[first].reach[k], last)
  }
}

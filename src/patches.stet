// Adds up what a route's line covers of a row, 16 pixels at a time. It's step 5 in route_line.stet.

import masks { clear_first_set_bit, first_set_bit }
import ./camera { ScreenSize, max_screen_size }
import ./color { Share, lanes }
import ./crossings { Crossing, separate, ticks_in_group, ticks_under_crowd }

// A row has `1 << bits` slices.
pub type SliceBits = Int where 0 <= it <= 4

// How much of a pixel is on what remains, and how much is only on what's driven.
pub data LineShares { remaining: Share, driven: Share } where remaining + driven <= color.whole

// For each of 16 pixels, half the ticks that are covered on all of a row's scans. What remains is
// counted in the low 16 bits, and the whole line in the high ones.
type Tally = [u32; lanes]

const in_remaining: u32 = 1
const in_whole: u32 = 0x1_0000

// What the line covers of 16 pixels in a row. Some may be past the screen's right edge.
pub type Patch { pub readonly left: Size, bits: SliceBits, tally: Tally }

pub inline fn Patch.shares(self, pixel: Int) -> LineShares {
  require 0 <= pixel < lanes

  whole = min(share_of(@tally[pixel] / in_whole, @bits), color.whole)
  remaining = min(share_of(@tally[pixel] % in_whole, @bits), whole)
  LineShares { remaining, driven: whole - remaining }
}

// A whole pixel counts half of 256 ticks on each of 16 scans, which is `1 << 11` for each slice,
// and its share is `1 << 8`. So this divides by `1 << (bits + 3)`. It does the last halving by
// itself, to round to the nearest.
inline fn share_of(count: u32, bits: SliceBits) -> u32 { ((count >> (bits + 2)) + 1) / 2 }

// Whether they all start on the screen, and no pixel is in two of them.
pub spec fn are_in_order(patches: [Patch], width: Int) -> Bool {
  every j in 0..patches.size {
    patches[j].left < width and every i in 0..j { patches[i].left + lanes <= patches[j].left }
  }
}

// A tally for each group of 16 pixels, and a bit for each that has been added to. Between rows
// they're all zeros.
pub type Tallies {
  pub readonly width: ScreenSize,
  groups: List<Tally>,
  marks: [u64; max_screen_size / lanes / 64] = [0; max_screen_size / lanes / 64],
} where groups.size == width.ceil_div(lanes)
  claim every word, marks in @marks {
    every bit in 0..64 {
      if has_bit(marks, bit) { 64 * word + bit < @groups.size }
    }
  }
  claim every method { @width == old @width }

pub inline fn Tallies.new(width: ScreenSize) -> Tallies {
  Tallies { width, groups: List.filled(width.ceil_div(lanes), [u32(0); lanes]) }
}

// Adds one slice's crossings. The first `remaining` of them are of what remains.
pub inline fn Tallies.add_slice(edit self, edit crossings: [Crossing], remaining: Size) {
  if remaining < crossings.size {
    @add(edit crossings[..remaining], in_remaining)
    @add(edit crossings, in_whole)
  } else {
    @add(edit crossings, in_remaining + in_whole)
  }
}

inline fn Tallies.add(edit self, edit crossings: [Crossing], counts: u32) {
  // Past about this many, sorting them takes longer than visiting every tick.
  if crossings.size > @width / 2 {
    @add_row(ticks_under_crowd(crossings, @width), counts)
    return
  }

  separate(edit crossings)
  for crossing in crossings {
    first = max(Int(crossing.left()), 0) / ticks_in_group
    for group in first..min(Int(crossing.right()).ceil_div(ticks_in_group), @groups.size) {
      @add_ticks(group, crossing.ticks_from(i32(group * ticks_in_group)), counts)
    }
  }
}

fn Tallies.add_row(edit self, row: [u32], counts: u32) {
  proved require row.size == @width

  for group in 0..@groups.size {
    own = row[group * lanes..].first_items(lanes)
    var ticks = [u32(0); lanes]
    ticks[..own.size].copy_from(own)
    @add_ticks(group, ticks, counts)
  }
}

// A count reaches at most 32,768, so it doesn't wrap.
inline fn Tallies.add_ticks(edit self, group: Size, ticks: [u32; lanes], counts: u32) {
  proved require group < @groups.size

  @marks[group / 64] |= u64(1) << (group % 64)
  edit tally = @groups[group]
  for k in 0..lanes { tally[k] = tally[k] +% ticks[k] / 2 *% counts }
}

// Takes out the tallies of a row that's finished.
pub inline fn Tallies.take_patches(edit self, bits: SliceBits) -> List<Patch> {
  claim are_in_order(result, @width)

  var patches = List<Patch>()
  patches.reserve(8)
  for word in 0..@groups.size.ceil_div(64) {
    invariant are_in_order(patches, @width)
      and every patch in patches { patch.left + lanes <= 64 * word * lanes }

    var marks = replace(edit @marks[word], 0)
    while marks != 0 {
      decreases marks

      // The groups that are left are on the screen, and past those that have been taken.
      invariant every bit in 0..64 {
        if has_bit(marks, bit) {
          64 * word + bit < @groups.size
            and every patch in patches { patch.left + lanes <= (64 * word + bit) * lanes }
        }
      }

      group = 64 * word + first_set_bit(marks)
      patches.push(Patch { left: group * lanes, bits, tally: @groups[group] })
      @groups[group] = [u32(0); lanes]
      marks = clear_first_set_bit(marks)
    }
  }

  patches
}

// Works out how much of each pixel in a row a route's line covers.
//
// It measures the line along scans, which are straight across the screen and the ground. Lengths
// are measured and not sampled, so a thin leg is as strong at any slant. Legs that overlap count
// once, and short legs that each cover a sliver of a pixel add up.
//
// 16 scans make a slice, and are worked on side by side. A near row is one slice. A far row has
// more, so that a thin leg that's level with it can't slip between scans.

import masks { bitmask_x16 }
import cpu/simd512
import ./camera { Projection, ScreenSize }
import ./color { Share, lanes }
import ./crossings { Crossing, join, most_ticks, separate, ticks_in_pixel }
import ./grid { world_size }
import ./strokes { Stroke, Strokes }

// How much of a pixel is on what remains, and how much is only on what's driven.
pub data LineShares { remaining: Share, driven: Share } where remaining + driven <= color.whole

// For each of 16 pixels, half the ticks that are covered on all of a row's scans. What remains is
// counted in the low 16 bits, and the whole line in the high ones.
type Tally = [u32; lanes]

const in_remaining: u32 = 1
const in_whole: u32 = 0x1_0000

// What the line covers of 16 pixels in a row. Some may be past the screen's right edge.
pub type Patch { pub readonly left: Size, bits: SliceBits, tally: Tally }

pub inline fn Patch.shares(self, pixel: Int) -> LineShares {
  require 0 <= pixel < lanes

  whole = min(share_of(@tally[pixel] / in_whole, @bits), color.whole)
  remaining = min(share_of(@tally[pixel] % in_whole, @bits), whole)
  LineShares { remaining, driven: whole - remaining }
}

inline fn share_of(count: u32, bits: SliceBits) -> u32 { ((count >> (bits + 2)) + 1) / 2 }

// Whether they all start on the screen, and no pixel is in two of them.
pub spec fn are_in_order(patches: [Patch], width: Int) -> Bool {
  every j in 0..patches.size {
    patches[j].left < width and every i in 0..j { patches[i].left + lanes <= patches[j].left }
  }
}

// The memory that one row after another is worked out in.
pub type Scanner {
  pub readonly width: ScreenSize,
  // Between rows they're all zeros.
  tallies: List<Tally>,
  remaining: List<Crossing> = [],
  driven: List<Crossing> = [],
} where tallies.size == width.ceil_div(lanes)
  claim every method { @width == old @width }

pub fn Scanner.new(width: ScreenSize) -> Scanner {
  Scanner { width, tallies: List.filled(width.ceil_div(lanes), [u32(0); lanes]) }
}

// The patches of a row that are within `radius` of a stroke, from left to right.
pub simd fn Scanner.patches(
  edit self,
  strokes: Strokes,
  radius: F64,
  view: Projection,
  row: Int,
  haze: Share = 0,
) -> List<Patch> {
  claim are_in_order(result, @width)

  simd512.enable()
  (near, far) = (view.scan(F64(row) + 1.0).ahead, view.scan(F64(row)).ahead)
  bits = slice_bits((far - near) / (2.0 * radius), haze)
  for index in 0..1 << bits {
    slice = Slice(view, row, bits, index)
    slice.cross(strokes.remaining, radius, edit @remaining)
    slice.cross(strokes.driven, radius, edit @driven)
    if @driven.is_empty() {
      add_up(edit @remaining, in_remaining + in_whole, edit @tallies)
    } else {
      add_up(edit @remaining, in_remaining, edit @tallies)
      @driven.extend(@remaining)
      add_up(edit @driven, in_whole, edit @tallies)
    }
  }

  take_patches(edit @tallies, @width, bits)
}

// A row has `1 << bits` slices.
type SliceBits = Int where 0 <= it <= 4

// Enough that 20 scans cross the line, if a row's ground is this many of the line's widths long, or
// else that one scan is worth at most a step of color through the haze. Gaining or losing one then
// changes a leg by under a 16th, with room for its colors to be rounded.
inline fn slice_bits(widths: F64, haze: Share) -> SliceBits {
  slices = smaller(20.0 * widths, F64(color.whole - haze)) / F64(lanes)
  Int(slices > 1.0) + Int(slices > 2.0) + Int(slices > 4.0) + Int(slices > 8.0)
}

// 16 scans, from the farthest. Places on them are in ticks.
data Slice {
  ahead: [F64; lanes],
  // Where the car's column is, and the ticks in one pixel_size of ground.
  middle: F32,
  scale: [F32; lanes],
  // The part that's on the screen, and within half a world east or west of the car.
  left: [F32; lanes],
  right: [F32; lanes],
}

inline fn Slice.new(view: Projection, row: Int, bits: SliceBits, index: Int) -> Slice {
  height = F64(16 >> bits) / 16.0
  (top, across) = (F64(row) + F64(index) * height, F32(view.width * ticks_in_pixel))

  // The extra half rounds each place to the nearest tick.
  middle = across / 2.0 + 0.5
  lap = view.offset_by(world_size, 0)
  per_right = 1.0 / lap.right
  half_lap = ((lap.right * lap.right + lap.ahead * lap.ahead) / 2.0).copysign(lap.right)

  var ahead = [0.0; lanes], scale = [F32(0); lanes], left = [F32(0); lanes], right = [F32(0); lanes]
  for k in 0..lanes {
    scan = view.scan(top + (F64(i32(k)) + 0.5) * (height / 16.0))
    ahead[k] = scan.ahead
    scale[k] = F32(scan.nearness) * F32(ticks_in_pixel)
    left[k] = larger(middle + F32((-half_lap - scan.ahead * lap.ahead) * per_right) * scale[k], 0.0)
    right[k] =
      smaller(middle + F32((half_lap - scan.ahead * lap.ahead) * per_right) * scale[k], across)
  }

  Slice { ahead, middle, scale, left, right }
}

// These are quicker than `min` and `max`, which look for NaNs.
inline fn smaller<T: Ordered + Plain>(a: T, b: T) -> T {
  if a < b { a } else { b }
}

inline fn larger<T: Ordered + Plain>(a: T, b: T) -> T {
  if a > b { a } else { b }
}

// The line is what a disc covers as it slides along a stroke. This is how far right of the car a
// scan meets its left `side`, which is -1, or its right, which is 1. It's always a point of one of
// the discs, so rounding can't take it away from the stroke.
inline fn edge(stroke: Stroke, radius: F64, ahead: F64, side: F64) -> F32 {
  (near, far) = (stroke.near, stroke.far)
  way = smaller(
    larger((ahead - (near.ahead - side * radius * stroke.sine)) * stroke.way_gain, 0.0),
    1.0,
  )
  off = F32(ahead - near.ahead - way * (far.ahead - near.ahead))
  half_chord = larger(F32(radius * radius) - off * off, 0.0).sqrt()
  F32(near.right + way * (far.right - near.right)) + F32(side) * half_chord
}

inline fn Slice.crossing(self, stroke: Stroke, radius: F64) -> Crossing {
  (nearest, farthest) = (stroke.near.ahead - radius, stroke.far.ahead + radius)
  var starts = [i32(0); lanes], ends = [i32(0); lanes]
  for k in 0..lanes {
    left = @middle + edge(stroke, radius, @ahead[k], -1.0) * @scale[k]
    right = @middle + edge(stroke, radius, @ahead[k], 1.0) * @scale[k]
    start = i32(larger(left, @left[k]).to_int_clamped(0, most_ticks))
    end = i32(smaller(right, @right[k]).to_int_clamped(0, most_ticks))
    is_met = (nearest <= @ahead[k]) & (@ahead[k] <= farthest) & (start < end)
    starts[k] = if is_met { start } else { most_ticks }
    ends[k] = if is_met { end } else { 0 }
  }

  Crossing { starts, ends }
}

// Replaces `found` with the crossings of these strokes.
//
// A crossing is a long chain of arithmetic. The processor overlaps several if nothing branches on
// their answers, so they're only joined at the end.
inline fn Slice.cross(self, strokes: [Stroke], radius: F64, edit found: List<Crossing>) {
  found.clear()
  for stroke in strokes {
    (nearest, farthest) = (stroke.near.ahead - radius, stroke.far.ahead + radius)
    if (nearest <= @ahead[0]) & (farthest >= @ahead[lanes - 1]) {
      found.push(@crossing(stroke, radius))
    }
  }

  join(edit found)
}

const ticks_in_group = lanes * ticks_in_pixel

// Adds what the crossings cover to the `counts` of each pixel. A count reaches at most 32,768.
inline fn add_up(edit crossings: [Crossing], counts: u32, edit tallies: [Tally]) {
  separate(edit crossings)
  for crossing in crossings {
    first = max(Int(crossing.left()), 0) / ticks_in_group
    for group in first..min(Int(crossing.right()).ceil_div(ticks_in_group), tallies.size) {
      ticks = crossing.ticks_from(i32(group * ticks_in_group))
      edit pixels = tallies[group]
      for k in 0..lanes { pixels[k] = pixels[k] +% ticks[k] / 2 *% counts }
    }
  }
}

// Takes out the tallies that aren't zero.
inline fn take_patches(edit tallies: [Tally], width: ScreenSize, bits: SliceBits) -> List<Patch> {
  proved require tallies.size == width.ceil_div(lanes)
  claim are_in_order(result, width)

  var patches = List<Patch>()
  patches.reserve(8)
  for group, edit counts in tallies {
    invariant are_in_order(patches, min(group * lanes - lanes + 1, width))

    if bitmask_x16(k => counts[k] != 0) == 0 { continue }
    patches.push(Patch { left: group * lanes, bits, tally: counts })
    counts = [u32(0); lanes]
  }

  patches
}

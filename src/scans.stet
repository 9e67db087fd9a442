// Works out how much of each pixel in a row a route's line covers.
//
// It measures the line along scans, which are straight across the screen and the ground. Lengths
// are measured and not sampled, so a thin leg is as strong at any slant. Legs that overlap count
// once, and short legs that each cover a sliver of a pixel add up.
//
// 16 scans make a slice, and are worked on side by side. A near row is one slice. A far row has
// more, so that a thin leg that's level with it can't slip between scans.

import masks { bitmask_x16 }
import cpu/simd512
import ./camera { Projection, ScreenSize }
import ./color { Share, lanes }
import ./crossings { Crossing, separate, ticks_in_pixel }
import ./slices { Slicer, Sweeps, smaller }
import ./strokes { Strokes }

// How much of a pixel is on what remains, and how much is only on what's driven.
pub data LineShares { remaining: Share, driven: Share } where remaining + driven <= color.whole

// For each of 16 pixels, half the ticks that are covered on all of a row's scans. What remains is
// counted in the low 16 bits, and the whole line in the high ones.
type Tally = [u32; lanes]

const in_remaining: u32 = 1
const in_whole: u32 = 0x1_0000

// What the line covers of 16 pixels in a row. Some may be past the screen's right edge.
pub type Patch { pub readonly left: Size, bits: SliceBits, tally: Tally }

pub inline fn Patch.shares(self, pixel: Int) -> LineShares {
  require 0 <= pixel < lanes

  whole = min(share_of(@tally[pixel] / in_whole, @bits), color.whole)
  remaining = min(share_of(@tally[pixel] % in_whole, @bits), whole)
  LineShares { remaining, driven: whole - remaining }
}

inline fn share_of(count: u32, bits: SliceBits) -> u32 { ((count >> (bits + 2)) + 1) / 2 }

// Whether they all start on the screen, and no pixel is in two of them.
pub spec fn are_in_order(patches: [Patch], width: Int) -> Bool {
  every j in 0..patches.size {
    patches[j].left < width and every i in 0..j { patches[i].left + lanes <= patches[j].left }
  }
}

// The line that some of a screen's rows may show.
pub type Shape {
  pub readonly width: ScreenSize,
  height: ScreenSize,
  line_width: F32,
  // Its baseline is the screen's bottom edge.
  slicer: Slicer,
  remaining: Sweeps,
  driven: Sweeps,
}

// The line is what's within `radius` of a stroke.
pub fn Shape.new(strokes: Strokes, radius: F64, view: Projection) -> Shape {
  claim result.width == view.width

  slicer = Slicer(view, view.height)
  Shape {
    width: view.width,
    height: view.height,
    line_width: F32(2.0 * radius),
    slicer,
    remaining: Sweeps(strokes.remaining, radius, slicer.base),
    driven: Sweeps(strokes.driven, radius, slicer.base),
  }
}

// How far the ground at a row's top edge is ahead of the baseline.
inline fn Shape.ahead_at(self, row: Size) -> F32 { @slicer.base.scan(F32(@height - row)).ahead }

// The part that reaches the rows from `top` up to `bottom`, if any does.
pub fn Shape.in_rows(self, top: Size, bottom: Size) -> Shape? {
  claim if result is some(part) { part.width == @width }

  (near, far) = (@ahead_at(bottom), @ahead_at(top))
  (remaining, driven) = (@remaining.between(near, far), @driven.between(near, far))
  if remaining.is_empty() and driven.is_empty() {
    none
  } else {
    Shape { ..self, remaining, driven }
  }
}

// Works out one row of a shape after another.
pub type Scanner {
  pub readonly shape: Shape,
  // Between rows they're all zeros.
  tallies: List<Tally>,
  on_remaining: List<Crossing> = [],
  on_either: List<Crossing> = [],
} where tallies.size == shape.width.ceil_div(lanes)
  claim every method { @shape.width == old @shape.width }

pub fn Scanner.new(take shape: Shape) -> Scanner {
  claim result.shape.width == shape.width

  tallies = List.filled(shape.width.ceil_div(lanes), [u32(0); lanes])
  Scanner { shape, tallies }
}

// What the line covers of a row, from left to right.
pub simd fn Scanner.patches(edit self, row: Size, haze: Share = 0) -> List<Patch> {
  claim are_in_order(result, @shape.width)

  simd512.enable()
  bits = slice_bits((@shape.ahead_at(row) - @shape.ahead_at(row + 1)) / @shape.line_width, haze)
  (top, height) = (F32(@shape.height - row), F32(16 >> bits) / 16.0)
  for index in 0..1 << bits {
    slice = @shape.slicer.slice(top - F32(index) * height, height)
    slice.cross(@shape.remaining, edit @on_remaining)
    slice.cross(@shape.driven, edit @on_either)
    if @on_either.is_empty() {
      add_up(edit @on_remaining, in_remaining + in_whole, edit @tallies)
    } else {
      add_up(edit @on_remaining, in_remaining, edit @tallies)
      @on_either.extend(@on_remaining)
      add_up(edit @on_either, in_whole, edit @tallies)
    }
  }

  take_patches(edit @tallies, @shape.width, bits)
}

// A row has `1 << bits` slices.
type SliceBits = Int where 0 <= it <= 4

// Enough that 20 scans cross the line, if a row's ground is this many of the line's widths long, or
// else that one scan is worth at most a step of color through the haze. Gaining or losing one then
// changes a leg by under a 16th, with room for its colors to be rounded.
inline fn slice_bits(widths: F32, haze: Share) -> SliceBits {
  slices = smaller(20.0 * widths, F32(color.whole - haze)) / F32(lanes)
  Int(slices > 1.0) + Int(slices > 2.0) + Int(slices > 4.0) + Int(slices > 8.0)
}

const ticks_in_group = lanes * ticks_in_pixel

// Adds what the crossings cover to the `counts` of each pixel. A count reaches at most 32,768.
inline fn add_up(edit crossings: [Crossing], counts: u32, edit tallies: [Tally]) {
  separate(edit crossings)
  for crossing in crossings {
    first = max(Int(crossing.left()), 0) / ticks_in_group
    for group in first..min(Int(crossing.right()).ceil_div(ticks_in_group), tallies.size) {
      ticks = crossing.ticks_from(i32(group * ticks_in_group))
      edit pixels = tallies[group]
      for k in 0..lanes { pixels[k] = pixels[k] +% ticks[k] / 2 *% counts }
    }
  }
}

// Takes out the tallies that aren't zero.
inline fn take_patches(edit tallies: [Tally], width: ScreenSize, bits: SliceBits) -> List<Patch> {
  proved require tallies.size == width.ceil_div(lanes)
  claim are_in_order(result, width)

  var patches = List<Patch>()
  patches.reserve(8)
  for group, edit counts in tallies {
    invariant are_in_order(patches, min(group * lanes - lanes + 1, width))

    if bitmask_x16(k => counts[k] != 0) == 0 { continue }
    patches.push(Patch { left: group * lanes, bits, tally: counts })
    counts = [u32(0); lanes]
  }

  patches
}

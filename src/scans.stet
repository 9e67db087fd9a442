// Works out how much of each pixel in a row a route's line covers.
//
// It measures the line along scans, which are straight across the screen and the ground. Lengths
// are measured and not sampled, so a thin leg is as strong at any slant. Legs that overlap count
// once, and short legs that each cover a sliver of a pixel add up.
//
// 16 scans make a slice, and are worked on side by side. A near row is one slice. A far row has
// more, so that a thin leg that's level with it can't slip between scans.

import cpu/simd512
import ./camera { Projection, ScreenSize }
import ./color { Share, lanes }
import ./crossings { Crossing, join }
import ./patches { Patch, SliceBits, Tallies, are_in_order }
import ./slices { Slice, Slicer, Sweeps, smaller }
import ./strokes { Strokes }

// The line that some of a screen's rows may show.
pub type Shape {
  pub readonly width: ScreenSize,
  height: ScreenSize,
  line_width: F32,
  // Its baseline is the screen's bottom edge.
  slicer: Slicer,
  remaining: Sweeps,
  driven: Sweeps,
}

// The line is what's within `radius` of a stroke.
pub fn Shape.new(strokes: Strokes, radius: F64, view: Projection) -> Shape {
  claim result.width == view.width

  slicer = Slicer(view, view.height)
  Shape {
    width: view.width,
    height: view.height,
    line_width: F32(2.0 * radius),
    slicer,
    remaining: Sweeps(strokes.remaining, radius, slicer.base),
    driven: Sweeps(strokes.driven, radius, slicer.base),
  }
}

// How far the ground at a row's top edge is ahead of the baseline.
inline fn Shape.ahead_at(self, row: Int) -> F32 { @slicer.base.scan(F32(@height) - F32(row)).ahead }

// This many rows are worked out together.
pub const rows_in_block = 16

// What the line covers of each row of a block, from left to right. A row that its haze hides is
// left empty.
pub fn Shape.patches(self, top: Size, hazes: [Share; rows_in_block]) -> List<List<Patch>> {
  claim result.size == rows_in_block and every row in result { are_in_order(row, @width) }

  @patches_of(top, @cuts(top, hazes))
}

simd fn Shape.patches_of(self, top: Size, cuts: [Cut]) -> List<List<Patch>> {
  claim result.size == rows_in_block and every row in result { are_in_order(row, @width) }

  simd512.enable()
  var rows = List.filled(rows_in_block, List<Patch>())
  (near, far) = (@ahead_at(top + rows_in_block), @ahead_at(top))
  (remaining, driven) = (@remaining.between(near, far), @driven.between(near, far))
  if remaining.is_empty() and driven.is_empty() { return rows }

  var batch = Batch(), tallies = Tallies(@width)
  for at, cut in cuts {
    height = F32(16 >> cut.bits) / 16.0
    slice = @slicer.slice(F32(@height - top - cut.row) - F32(cut.index) * height, height)
    batch.add(cut, slice, remaining, driven)
    if batch.crossings.size >= batch_size or at == cuts.size - 1 {
      batch.drain(edit tallies, edit rows)
    }
  }

  rows
}

// Says which slice of a block's row one is, from the farthest.
data Cut { row: Int where 0 <= it < rows_in_block, bits: SliceBits, index: Size }

fn Shape.cuts(self, top: Size, hazes: [Share; rows_in_block]) -> List<Cut> {
  var cuts = List<Cut>()
  cuts.reserve(rows_in_block)
  for row, haze in hazes {
    if haze == color.whole { continue }
    bits = slice_bits((@ahead_at(top + row) - @ahead_at(top + row + 1)) / @line_width, haze)
    for index in 0..1 << bits { cuts.push(Cut { row, bits, index }) }
  }

  cuts
}

// Enough that 20 scans cross the line, if a row's ground is this many of the line's widths long, or
// else that one scan is worth at most a step of color through the haze. Gaining or losing one then
// changes a leg by under a 16th, with room for its colors to be rounded.
inline fn slice_bits(widths: F32, haze: Share) -> SliceBits {
  slices = smaller(20.0 * widths, F32(color.whole - haze)) / F32(lanes)
  Int(slices > 1.0) + Int(slices > 2.0) + Int(slices > 4.0) + Int(slices > 8.0)
}

// A crossing is a long chain of arithmetic. The processor overlaps several if nothing branches on
// their answers, so those of several slices are found before any is used.
type Batch { crossings: List<Crossing> = [], slices: List<Crossed> = [] }
  claim every slice in @slices { slice.start <= slice.middle <= slice.end <= @crossings.size }

const batch_size = 64

// Where a slice's crossings are in a batch. Those of what's driven begin at the `middle`.
data Crossed { cut: Cut, start: Size, middle: Size, end: Size }

inline fn Batch.new() -> Batch {
  var batch = Batch {}
  batch.crossings.reserve(2 * batch_size)
  batch.slices.reserve(rows_in_block)
  batch
}

inline fn Batch.add(edit self, cut: Cut, slice: Slice, remaining: Sweeps, driven: Sweeps) {
  start = @crossings.size
  slice.cross(remaining, edit @crossings)
  middle = @crossings.size
  slice.cross(driven, edit @crossings)
  @slices.push(Crossed { cut, start, middle, end: @crossings.size })
}

// Moves its slices into the tallies, and each row that's then finished into `rows`.
simd fn Batch.drain(edit self, edit tallies: Tallies, edit rows: [List<Patch>]) {
  proved require rows.size == rows_in_block, every row in rows { are_in_order(row, tallies.width) }
  claim tallies.width == old tallies.width
    and every row in rows { are_in_order(row, tallies.width) }

  simd512.enable()
  for edit slice in @slices {
    middle = join(edit @crossings[..slice.middle], slice.start, slice.start)
    slice.end = join(edit @crossings[..slice.end], slice.middle, middle)
    slice.middle = middle
  }

  for Crossed { cut, start, middle, end } in @slices {
    tallies.add_slice(edit @crossings[start..end], middle - start)
    if cut.index + 1 == 1 << cut.bits { rows[cut.row] = tallies.take_patches(cut.bits) }
  }

  @slices.clear()
  @crossings.clear()
}

// A route's line as one camera sees it, and how much of each pixel it covers.
//
// The line is measured along scans, which go straight across the screen and the ground. Lengths are
// measured and not sampled, so a thin leg is as strong at any slant. Legs that overlap count once,
// and short legs that each cover a sliver of a pixel add up.
//
// `RouteLine.new` takes the first two steps, once for a frame:
// 1. strokes.stet finds the legs that may be in view. Each becomes a `Stroke` on the ground, or
//    several become one if they look straight.
// 2. slices.stet gives each stroke the line's width, which makes it a `Sweep`.
//
// `trace` takes the next three, for a block of 16 rows at a time:
// 3. Each row is cut into one `Slice` of 16 scans, or several if it's far away. slices.stet finds
//    the `Crossing` of a slice with each sweep, which is where each scan enters and leaves it.
// 4. crossings.stet joins the crossings that overlap, and measures them in each pixel.
// 5. patches.stet adds up a row's slices, and makes a `Patch` of each 16 pixels that they touch.
//
// band.stet then asks for the last step, a row at a time:
// 6. route_paint.stet paints the patches over the ground.

import cpu/simd512
import ./camera { Projection, max_screen_size }
import ./color { Share, lanes }
import ./crossings { Crossing, join }
import ./patches { Patch, SliceBits, Tallies, are_in_order }
import ./route { Progress, Route }
import ./slices { Slice, Slicer, Sweeps, smaller }
import ./strokes { Strokes }
import ./style { Style }

pub type RouteLine {
  pub readonly view: Projection,
  style: Style,
  // The sky and the haze hide this many rows at the top of the screen.
  hidden_rows: Size,
  // Its baseline is the screen's bottom edge.
  slicer: Slicer,
  remaining: Sweeps,
  driven: Sweeps,
}

pub fn RouteLine.new(
  route: Route,
  progress: Progress,
  view: Projection,
  style: Style,
) -> RouteLine {
  require progress.leg < route.leg_count()
  claim never panics
  claim terminates
  claim result.view.width == view.width

  var top: Size = 0
  while top < view.height and style.haze_share(view.nearness(top)) == color.whole { top += 1 }

  strokes = Strokes(route, progress, view, style.route_width / 2.0, top, view.height)
  RouteLine.along(strokes, view, style, top)
}

// The line is what's within half its width of a stroke.
pub fn RouteLine.along(
  strokes: Strokes,
  view: Projection,
  style: Style,
  hidden_rows: Size = 0,
) -> RouteLine {
  claim result.view.width == view.width

  (slicer, radius) = (Slicer(view, view.height), style.route_width / 2.0)
  RouteLine {
    view,
    style,
    hidden_rows,
    slicer,
    remaining: Sweeps(strokes.remaining, radius, slicer.base),
    driven: Sweeps(strokes.driven, radius, slicer.base),
  }
}

// How far the ground at a row's top edge is ahead of the baseline.
inline fn RouteLine.ahead_at(self, row: Int) -> F32 {
  @slicer.base.scan(F32(@view.height) - F32(row)).ahead
}

// This many rows are worked out together.
pub const rows_in_block = 16

// The patches in each row of a block, from left to right. Blocks count from the top of the screen.
pub fn RouteLine.trace(self, block: Int) -> List<List<Patch>> {
  require 0 <= block < max_screen_size
  claim never panics
  claim terminates
  claim result.size == rows_in_block
  claim every patches in result { are_in_order(patches, @view.width) }

  top = block * rows_in_block
  if top + rows_in_block <= @hidden_rows { return List.filled(rows_in_block, List<Patch>()) }
  var hazes = [color.whole; rows_in_block]
  for down in 0..min(rows_in_block, @view.height - top) {
    hazes[down] = @style.haze_share(@view.nearness(top + down))
  }

  @trace_rows(top, hazes)
}

// A row that its haze hides is left empty.
pub fn RouteLine.trace_rows(self, top: Size, hazes: [Share; rows_in_block]) -> List<List<Patch>> {
  claim result.size == rows_in_block and every row in result { are_in_order(row, @view.width) }

  @trace_slices(top, @slice_ids(top, hazes))
}

simd fn RouteLine.trace_slices(self, top: Size, ids: [SliceId]) -> List<List<Patch>> {
  claim result.size == rows_in_block and every row in result { are_in_order(row, @view.width) }

  simd512.enable()
  var rows = List.filled(rows_in_block, List<Patch>())
  (near, far) = (@ahead_at(top + rows_in_block), @ahead_at(top))
  (remaining, driven) = (@remaining.between(near, far), @driven.between(near, far))
  if remaining.is_empty() and driven.is_empty() { return rows }

  var batch = Batch(), tallies = Tallies(@view.width)
  for at, id in ids {
    height = F32(16 >> id.bits) / 16.0
    slice = @slicer.slice(F32(@view.height - top - id.row) - F32(id.index) * height, height)
    batch.add(id, slice, remaining, driven)
    if batch.crossings.size >= batch_size or at == ids.size - 1 {
      batch.drain(edit tallies, edit rows)
    }
  }

  rows
}

// Which slice one is: its row in the block, and its index among that row's, from the farthest.
data SliceId { row: Int where 0 <= it < rows_in_block, bits: SliceBits, index: Size }

fn RouteLine.slice_ids(self, top: Size, hazes: [Share; rows_in_block]) -> List<SliceId> {
  var ids = List<SliceId>()
  ids.reserve(rows_in_block)
  for row, haze in hazes {
    if haze == color.whole { continue }
    bits =
      slice_bits((@ahead_at(top + row) - @ahead_at(top + row + 1)) / F32(@style.route_width), haze)
    for index in 0..1 << bits { ids.push(SliceId { row, bits, index }) }
  }

  ids
}

// A far row needs more slices, so that a thin leg that's level with it can't slip between scans.
//
// It gets enough that 20 scans cross the line, if a row's ground is this many of the line's widths
// long, or else that one scan is worth at most a step of color through the haze. Gaining or losing
// one then changes a leg by under a 16th, with room for its colors to be rounded.
inline fn slice_bits(widths: F32, haze: Share) -> SliceBits {
  slices = smaller(20.0 * widths, F32(color.whole - haze)) / F32(lanes)
  Int(slices > 1.0) + Int(slices > 2.0) + Int(slices > 4.0) + Int(slices > 8.0)
}

// A crossing is a long chain of arithmetic. The processor overlaps several if nothing branches on
// their answers, so those of several slices are found before any is used.
type Batch { crossings: List<Crossing> = [], entries: List<BatchEntry> = [] }
  claim every entry in @entries { entry.start <= entry.middle <= entry.end <= @crossings.size }

const batch_size = 64

// Where a slice's crossings are in a batch. Those of what's driven begin at the `middle`.
data BatchEntry { id: SliceId, start: Size, middle: Size, end: Size }

inline fn Batch.new() -> Batch {
  var batch = Batch {}
  batch.crossings.reserve(2 * batch_size)
  batch.entries.reserve(rows_in_block)
  batch
}

inline fn Batch.add(edit self, id: SliceId, slice: Slice, remaining: Sweeps, driven: Sweeps) {
  start = @crossings.size
  slice.cross(remaining, edit @crossings)
  middle = @crossings.size
  slice.cross(driven, edit @crossings)
  @entries.push(BatchEntry { id, start, middle, end: @crossings.size })
}

// Moves its slices into the tallies, and each row that's then finished into `rows`.
simd fn Batch.drain(edit self, edit tallies: Tallies, edit rows: [List<Patch>]) {
  proved require rows.size == rows_in_block, every row in rows { are_in_order(row, tallies.width) }
  claim tallies.width == old tallies.width
    and every row in rows { are_in_order(row, tallies.width) }

  simd512.enable()
  for edit entry in @entries {
    middle = join(edit @crossings[..entry.middle], entry.start, entry.start)
    entry.end = join(edit @crossings[..entry.end], entry.middle, middle)
    entry.middle = middle
  }

  for BatchEntry { id, start, middle, end } in @entries {
    tallies.add_slice(edit @crossings[start..end], middle - start)
    if id.index + 1 == 1 << id.bits { rows[id.row] = tallies.take_patches(id.bits) }
  }

  @entries.clear()
  @crossings.clear()
}

// Works out how much of each pixel in a row a route's line covers.
//
// A pixel has 256 samples, each a bit that's set if its own place on the ground is on the line. So
// legs that overlap count once, and short legs that each cover a sliver of a pixel add up.
//
// The samples lie on scans, which are straight lines across the screen and the ground. 16 scans
// make a slice, and are worked on side by side. A near row is one slice, with 16 samples of a pixel
// on each scan. A far row has more slices with fewer, so that a thin leg can't slip between scans.

import cpu/simd512
import ./camera { Projection, ScreenSize }
import ./color { Share, lanes }
import ./grid { world_size }
import ./strokes { Stroke, Strokes }

// How many of a pixel's samples are on what remains, and how many are only on what's driven.
pub data LineShares { remaining: Share, driven: Share } where remaining + driven <= color.whole

// Pixels of a row that are covered alike. `right` is just outside it.
pub data Run { left: Size, right: Size, shares: LineShares }

// Whether they're all on the screen, and no pixel is in two of them.
pub spec fn are_in_order(runs: [Run], width: Int) -> Bool {
  every j in 0..runs.size {
    runs[j].left < runs[j].right <= width and every i in 0..j { runs[i].right <= runs[j].left }
  }
}

// The memory that one row after another is worked out in. Between rows it's all zeros.
pub type Samples {
  // A lane has 16 of a pixel's samples: in its low half for what remains, and in its high half for
  // what's driven.
  pixels: List<[u32; lanes]>,
  // A bit for each pixel that a stroke has reached.
  touched: List<u64>,
  slices: List<Slice> = [],
} where 1 <= pixels.size <= 16_384 and touched.size == pixels.size / 64 + 1
  claim every method { @width() == (old self).width() }

pub fn Samples.new(width: ScreenSize) -> Samples {
  claim result.width() == width

  Samples {
    pixels: List.filled(width, [u32(0); lanes]),
    touched: List.filled(width / 64 + 1, u64(0)),
  }
}

pub fn Samples.width(self) -> ScreenSize { @pixels.size }

// The runs of a row that are within `radius` of a stroke, from left to right.
pub simd fn Samples.runs(
  edit self,
  strokes: Strokes,
  radius: F64,
  view: Projection,
  row: Int,
) -> List<Run> {
  claim are_in_order(result, @width())

  simd512.enable()
  (near, far) = (view.scan(F64(row) + 1.0).ahead, view.scan(F64(row)).ahead)
  bits = slice_bits((far - near) / (2.0 * radius))
  @slices.clear()
  for index in 0..1 << bits { @slices.push(Slice(view, row, bits, index)) }
  for (half, part) in [(0, strokes.remaining[..]), (16, strokes.driven[..])] {
    for stroke in part {
      (nearest, farthest) = (stroke.near.ahead - radius, stroke.far.ahead + radius)
      if not ((nearest <= far) & (farthest >= near)) { continue }
      outline = Outline(stroke, radius)
      for slice in @slices {
        if not ((nearest <= slice.ahead[0]) & (farthest >= slice.ahead[lanes - 1])) { continue }
        stamp(outline, slice, half, edit @pixels, edit @touched)
      }
    }
  }

  @take_runs()
}

// A row has `1 << bits` slices.
type SliceBits = Int where 0 <= it <= 4

// Enough that 16 scans cross the line, if a row's ground is this many of the line's widths long.
inline fn slice_bits(widths: F64) -> SliceBits {
  Int(widths > 1.0) + Int(widths > 2.0) + Int(widths > 4.0) + Int(widths > 8.0)
}

// 16 scans, from the farthest. Places on them are counted in samples from the screen's left.
data Slice {
  // A scan has this many samples in each pixel, which are kept from this bit of its lane up.
  per_pixel: i32 where 1 <= it <= 16,
  first_bit: Int where 0 <= it < 16,
  ahead: [F64; lanes],
  // Where the car's column is, and the samples in one pixel_size of ground.
  middle: [F32; lanes],
  scale: [F32; lanes],
  // The part that's on the screen, and within half a world east or west of the car.
  left: [F32; lanes],
  right: [F32; lanes],
}

// Each scan's samples are moved along by these 16ths of their spacing, so that no two samples of a
// pixel are in the same column.
const stagger: [F32; lanes] = [
  0.0, 8.0, 4.0, 12.0, 2.0, 10.0, 6.0, 14.0, 1.0, 9.0, 5.0, 13.0, 3.0, 11.0, 7.0, 15.0,
]

inline fn Slice.new(view: Projection, row: Int, bits: SliceBits, index: Int) -> Slice {
  proved require 0 <= index < 1 << bits

  (per_pixel, height) = (16 >> bits, F64(16 >> bits) / 16.0)
  (top, across) = (F64(row) + F64(index) * height, F32(view.width * per_pixel))
  lap = view.offset_by(world_size, 0)
  per_right = 1.0 / lap.right
  half_lap = ((lap.right * lap.right + lap.ahead * lap.ahead) / 2.0).copysign(lap.right)

  var ahead = [0.0; lanes], middle = [F32(0); lanes], scale = [F32(0); lanes]
  var left = [F32(0); lanes], right = [F32(0); lanes]
  for k in 0..lanes {
    scan = view.scan(top + (F64(i32(k)) + 0.5) * (height / 16.0))
    ahead[k] = scan.ahead
    middle[k] = across / 2.0 + (stagger[k] + F32((F64(index) + 0.5) * height)) / 16.0
    scale[k] = F32(scan.nearness) * F32(per_pixel)
    left[k] =
      larger(middle[k] + F32((-half_lap - scan.ahead * lap.ahead) * per_right) * scale[k], 0.0)
    right[k] =
      smaller(middle[k] + F32((half_lap - scan.ahead * lap.ahead) * per_right) * scale[k], across)
  }

  Slice {
    per_pixel: i32(per_pixel),
    first_bit: index * per_pixel,
    ahead,
    middle,
    scale,
    left,
    right,
  }
}

// These are quicker than `min` and `max`, which look for NaNs.
inline fn smaller<T: Ordered + Plain>(a: T, b: T) -> T {
  if a < b { a } else { b }
}

inline fn larger<T: Ordered + Plain>(a: T, b: T) -> T {
  if a > b { a } else { b }
}

// The edge of the shape that a disc makes as it slides along a stroke.
data Outline {
  stroke: Stroke,
  radius: F64,
  // The fraction of the stroke in each pixel_size ahead.
  way_gain: F64,
  // The disc touches the left edge this far ahead of its middle, and the right edge as far behind.
  lead: F64,
}

inline fn Outline.new(stroke: Stroke, radius: F64) -> Outline {
  right = stroke.far.right - stroke.near.right

  // A stroke that's level with the scans, or has no length, is given the least slope.
  ahead = larger(stroke.far.ahead - stroke.near.ahead, 1e-30)
  length = (right * right + ahead * ahead).sqrt()
  Outline { stroke, radius, way_gain: 1.0 / ahead, lead: radius * right / length }
}

// How far right of the car a scan meets the left `side`, which is -1, or the right, which is 1.
// It's always a point of some disc, so rounding can't take it away from the stroke.
inline fn Outline.edge(self, ahead: F64, side: F64) -> F32 {
  (near, far) = (@stroke.near, @stroke.far)
  way = smaller(larger((ahead - near.ahead + side * @lead) * @way_gain, 0.0), 1.0)
  off = ahead - near.ahead - way * (far.ahead - near.ahead)
  half_chord = larger(F32(@radius * @radius - off * off), 0.0).sqrt()
  F32(near.right + way * (far.right - near.right)) + F32(side) * half_chord
}

// Sets a slice's samples that are inside an outline, in the half of each lane that starts at a bit.
inline fn stamp(
  outline: Outline,
  slice: Slice,
  half: Int,
  edit pixels: [[u32; lanes]],
  edit touched: [u64],
) {
  (nearest, farthest) =
    (outline.stroke.near.ahead - outline.radius, outline.stroke.far.ahead + outline.radius)
  var starts = [i32(0); lanes], ends = [i32(0); lanes]
  for k in 0..lanes {
    left = slice.middle[k] + outline.edge(slice.ahead[k], -1.0) * slice.scale[k]
    right = slice.middle[k] + outline.edge(slice.ahead[k], 1.0) * slice.scale[k]
    start = i32(larger(left, slice.left[k]).to_int_clamped(0, most_samples))
    end = i32(smaller(right, slice.right[k]).to_int_clamped(0, most_samples))
    is_met = (nearest <= slice.ahead[k]) & (slice.ahead[k] <= farthest) & (start < end)
    starts[k] = if is_met { start } else { most_samples }
    ends[k] = if is_met { end } else { 0 }
  }

  var first: i32 = most_samples, last: i32 = 0
  for k in 0..lanes { first = min(first, starts[k]) }
  for k in 0..lanes { last = max(last, ends[k]) }
  each = slice.per_pixel
  for column in Int(first / each)..min(Int((last + each - 1) / each), pixels.size) {
    before = i32(column) * each
    var pixel = pixels[column]
    for k in 0..lanes {
      from = u32(0xffff) << (starts[k] - before).clamp(0, each)
      past = u32(0xffff) << (ends[k] - before).clamp(0, each)
      pixel[k] |= (from & ~past & 0xffff) <<% (half + slice.first_bit)
    }

    pixels[column] = pixel
    touched[column / 64] |= u64(1) << (column % 64)
  }
}

const most_samples = 16 * 16_384

// Counts the samples that are set, and clears them.
inline fn Samples.take_runs(edit self) -> List<Run> {
  claim are_in_order(result, @width())

  var runs = List<Run>(), column = 0
  while column < @pixels.size {
    invariant are_in_order(runs, min(column, @width()))

    later = @touched[column / 64] >> (column % 64)
    if later & 1 == 0 {
      column += if later == 0 { 64 - column % 64 } else { later.trailing_zeros() }
      continue
    }

    shares = count(@pixels[column])
    @pixels[column] = [u32(0); lanes]
    if runs.size > 0
        and runs[runs.size - 1].right == column
        and runs[runs.size - 1].shares == shares {
      runs[runs.size - 1].right += 1
    } else {
      runs.push(Run { left: column, right: column + 1, shares })
    }

    column += 1
  }

  @touched.fill(0)
  runs
}

inline fn count(pixel: [u32; lanes]) -> LineShares {
  var both: u32 = 0
  for k in 0..lanes {
    (remaining, driven) = (pixel[k] & 0xffff, (pixel[k] >> 16) & ~pixel[k])
    both += u32(remaining.count_ones()) + u32(driven.count_ones()) * 0x1_0000
  }

  LineShares { remaining: both & 0xffff, driven: both >> 16 }
}

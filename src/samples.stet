// Works out how much of each pixel in a row a route's line covers.
//
// A pixel has 256 samples, each a bit that's set if its own place on the ground is on the line. So
// legs that overlap count once, and short legs that each cover a sliver of a pixel add up.
//
// The samples lie on scans, which are straight lines across the screen and the ground. 16 scans
// make a slice, and are worked on side by side. A near row is one slice, with 16 samples of a pixel
// on each scan. A far row has more slices with fewer, so that a thin leg can't slip between scans.

import cpu/simd512
import ./camera { Projection, ScreenSize, max_screen_size }
import ./color { Share, lanes }
import ./grid { world_size }
import ./strokes { Stroke, Strokes }

// How many of a pixel's samples are on what remains, and how many are only on what's driven.
pub data LineShares { remaining: Share, driven: Share } where remaining + driven <= color.whole

// Pixels of a row that are covered alike. `right` is just outside it.
pub data Run { left: Size, right: Size, shares: LineShares }

// Whether they're all on the screen, and no pixel is in two of them.
pub spec fn are_in_order(runs: [Run], width: Int) -> Bool {
  every j in 0..runs.size {
    runs[j].left < runs[j].right <= width and every i in 0..j { runs[i].right <= runs[j].left }
  }
}

// The memory that one row after another is worked out in. Between rows it's all zeros.
pub type Samples {
  // A lane has 16 of a pixel's samples: in its low half for what remains, and in its high half for
  // what's driven.
  pixels: List<[u32; lanes]>,
  // A bit for each pixel that a stroke has reached.
  touched: List<u64>,
  slices: List<Slice> = [],
  crossings: List<Crossing> = [],
} where 1 <= pixels.size <= max_screen_size and touched.size == pixels.size / 64 + 1
  claim every method { @width() == (old self).width() }

pub fn Samples.new(width: ScreenSize) -> Samples {
  claim result.width() == width

  Samples {
    pixels: List.filled(width, [u32(0); lanes]),
    touched: List.filled(width / 64 + 1, u64(0)),
  }
}

pub fn Samples.width(self) -> ScreenSize { @pixels.size }

// The runs of a row that are within `radius` of a stroke, from left to right.
pub simd fn Samples.runs(
  edit self,
  strokes: Strokes,
  radius: F64,
  view: Projection,
  row: Int,
  haze: Share = 0,
) -> List<Run> {
  claim are_in_order(result, @width())

  simd512.enable()
  (near, far) = (view.scan(F64(row) + 1.0).ahead, view.scan(F64(row)).ahead)
  bits = slice_bits((far - near) / (2.0 * radius), haze)
  @slices.clear()
  for index in 0..1 << bits { @slices.push(Slice(view, row, bits, index)) }
  for (half, part) in [(0, strokes.remaining[..]), (16, strokes.driven[..])] {
    for stroke in part {
      (nearest, farthest) = (stroke.near.ahead - radius, stroke.far.ahead + radius)
      if not ((nearest <= far) & (farthest >= near)) { continue }
      for slice in @slices {
        if not ((nearest <= slice.ahead[0]) & (farthest >= slice.ahead[lanes - 1])) { continue }
        @crossings.push(Crossing(stroke, radius, slice, half))
      }

      if @crossings.size >= batch_size { @set_crossings(bits) }
    }
  }

  @set_crossings(bits)
  @take_runs()
}

// A crossing is a long chain of arithmetic. The processor overlaps several if nothing branches on
// their answers, so they're worked out in batches.
const batch_size = 32

// A row has `1 << bits` slices.
type SliceBits = Int where 0 <= it <= 4

// Enough that 16 scans cross the line, if a row's ground is this many of the line's widths long, or
// else that one scan is worth at most a step of color through the haze.
inline fn slice_bits(widths: F64, haze: Share) -> SliceBits {
  slices = smaller(widths, F64(color.whole - haze) / F64(lanes))
  Int(slices > 1.0) + Int(slices > 2.0) + Int(slices > 4.0) + Int(slices > 8.0)
}

// 16 scans, from the farthest. Places on them are counted in samples from the screen's left.
data Slice {
  // A pixel's samples on a scan are kept from this bit of each half of its lane.
  first_bit: Int where 0 <= it < 16,
  ahead: [F64; lanes],
  // Where the car's column is, and the samples in one pixel_size of ground.
  middle: [F32; lanes],
  scale: [F32; lanes],
  // The part that's on the screen, and within half a world east or west of the car.
  left: [F32; lanes],
  right: [F32; lanes],
}

// Each scan's samples are moved along by these 16ths of their spacing, so that no two samples of a
// pixel are in the same column.
const stagger: [F32; lanes] = [
  0.0, 8.0, 4.0, 12.0, 2.0, 10.0, 6.0, 14.0, 1.0, 9.0, 5.0, 13.0, 3.0, 11.0, 7.0, 15.0,
]

inline fn Slice.new(view: Projection, row: Int, bits: SliceBits, index: Int) -> Slice {
  proved require 0 <= index < 1 << bits

  (per_pixel, height) = (16 >> bits, F64(16 >> bits) / 16.0)
  (top, across) = (F64(row) + F64(index) * height, F32(view.width * per_pixel))
  lap = view.offset_by(world_size, 0)
  per_right = 1.0 / lap.right
  half_lap = ((lap.right * lap.right + lap.ahead * lap.ahead) / 2.0).copysign(lap.right)

  var ahead = [0.0; lanes], middle = [F32(0); lanes], scale = [F32(0); lanes]
  var left = [F32(0); lanes], right = [F32(0); lanes]
  for k in 0..lanes {
    scan = view.scan(top + (F64(i32(k)) + 0.5) * (height / 16.0))
    ahead[k] = scan.ahead
    middle[k] = across / 2.0 + (stagger[k] + F32((F64(index) + 0.5) * height)) / 16.0
    scale[k] = F32(scan.nearness) * F32(per_pixel)
    left[k] =
      larger(middle[k] + F32((-half_lap - scan.ahead * lap.ahead) * per_right) * scale[k], 0.0)
    right[k] =
      smaller(middle[k] + F32((half_lap - scan.ahead * lap.ahead) * per_right) * scale[k], across)
  }

  Slice { first_bit: index * per_pixel, ahead, middle, scale, left, right }
}

// These are quicker than `min` and `max`, which look for NaNs.
inline fn smaller<T: Ordered + Plain>(a: T, b: T) -> T {
  if a < b { a } else { b }
}

inline fn larger<T: Ordered + Plain>(a: T, b: T) -> T {
  if a > b { a } else { b }
}

// The line is what a disc covers as it slides along a stroke. This is how far right of the car a
// scan meets its left `side`, which is -1, or its right, which is 1. It's always a point of one of
// the discs, so rounding can't take it away from the stroke.
inline fn edge(stroke: Stroke, radius: F64, ahead: F64, side: F64) -> F32 {
  (near, far) = (stroke.near, stroke.far)
  way = smaller(
    larger((ahead - (near.ahead - side * radius * stroke.sine)) * stroke.way_gain, 0.0),
    1.0,
  )
  off = F32(ahead - near.ahead - way * (far.ahead - near.ahead))
  half_chord = larger(F32(radius * radius) - off * off, 0.0).sqrt()
  F32(near.right + way * (far.right - near.right)) + F32(side) * half_chord
}

// The samples of each of a slice's scans that a stroke covers, and where they're kept in a lane.
data Crossing { starts: [i32; lanes], ends: [i32; lanes], first_bit: Int where 0 <= it < 32 }

inline fn Crossing.new(stroke: Stroke, radius: F64, slice: Slice, half: Int) -> Crossing {
  proved require 0 <= half <= 16

  (nearest, farthest) = (stroke.near.ahead - radius, stroke.far.ahead + radius)
  var starts = [i32(0); lanes], ends = [i32(0); lanes]
  for k in 0..lanes {
    left = slice.middle[k] + edge(stroke, radius, slice.ahead[k], -1.0) * slice.scale[k]
    right = slice.middle[k] + edge(stroke, radius, slice.ahead[k], 1.0) * slice.scale[k]
    start = i32(larger(left, slice.left[k]).to_int_clamped(0, most_samples))
    end = i32(smaller(right, slice.right[k]).to_int_clamped(0, most_samples))
    is_met = (nearest <= slice.ahead[k]) & (slice.ahead[k] <= farthest) & (start < end)
    starts[k] = if is_met { start } else { most_samples }
    ends[k] = if is_met { end } else { 0 }
  }

  Crossing { starts, ends, first_bit: half + slice.first_bit }
}

// Widens it to take in another, if that leaves no gap on any scan, as along a line that bends
// gently.
inline fn Crossing.absorb(edit self, other: Crossing) -> Bool {
  var gaps: u32 = 0
  for k in 0..lanes {
    (start, end) = (max(@starts[k], other.starts[k]), min(@ends[k], other.ends[k]))
    gaps |= if (0 < end) & (end < start) { u32(1) << k } else { 0 }
  }

  if gaps != 0 or @first_bit != other.first_bit { return false }
  for k in 0..lanes { @starts[k] = min(@starts[k], other.starts[k]) }
  for k in 0..lanes { @ends[k] = max(@ends[k], other.ends[k]) }
  true
}

// Sets the samples of the batch of crossings, and empties it.
inline fn Samples.set_crossings(edit self, bits: SliceBits) {
  if @crossings.is_empty() { return }
  var joined = copy @crossings[0]
  for crossing in @crossings[1..] {
    if joined.absorb(crossing) { continue }
    joined.set(bits, edit @pixels, edit @touched)
    joined = copy crossing
  }

  joined.set(bits, edit @pixels, edit @touched)
  @crossings.clear()
}

inline fn Crossing.set(self, bits: SliceBits, edit pixels: [[u32; lanes]], edit touched: [u64]) {
  proved require pixels.size <= max_screen_size, touched.size == pixels.size / 64 + 1

  var first: i32 = most_samples, end: i32 = 0
  for k in 0..lanes { first = min(first, @starts[k]) }
  for k in 0..lanes { end = max(end, @ends[k]) }
  per_pixel = i32(16 >> bits)
  left = max(Int(first), 0) >> (4 - bits)
  right = min((Int(end) + per_pixel - 1) >> (4 - bits), pixels.size)
  if left >= right { return }

  // These count from each pixel's left in turn. They're far too small to wrap, and plain arithmetic
  // would keep a guard on every vector.
  var starts = @starts, ends = @ends
  for k in 0..lanes { starts[k] = starts[k] -% i32(left) *% per_pixel }
  for k in 0..lanes { ends[k] = ends[k] -% i32(left) *% per_pixel }
  ones = u32(0xffff_ffff) <<% @first_bit
  for edit pixel in pixels[left..right] {
    for k in 0..lanes {
      pixel[k] |= (ones <<% starts[k].clamp(0, per_pixel)) & ~(ones <<% ends[k].clamp(0, per_pixel))
    }

    for k in 0..lanes { starts[k] = starts[k] -% per_pixel }
    for k in 0..lanes { ends[k] = ends[k] -% per_pixel }
  }

  for word in left / 64..(right - 1) / 64 + 1 {
    (before, after) = (max(left - 64 * word, 0), max(64 * word + 64 - right, 0))
    touched[word] |= (u64.max_value() <<% before) & (u64.max_value() >> after)
  }
}

const most_samples = 16 * max_screen_size

// Counts the samples that are set, and clears them.
inline fn Samples.take_runs(edit self) -> List<Run> {
  claim are_in_order(result, @width())

  var runs = List<Run>()
  runs.reserve(32)
  edit pixels = @pixels[..]
  for word, edit marks in @touched {
    invariant are_in_order(runs, min(64 * word, pixels.size))

    var skipped = 0
    while skipped < 64 and marks >> skipped != 0 {
      invariant 0 <= skipped <= 64 and are_in_order(runs, min(64 * word + skipped, pixels.size))
      decreases 64 - skipped

      (start, end) = next_ones(marks, skipped)
      take_between(64 * word + start, min(64 * word + end, pixels.size), edit pixels, edit runs)
      skipped = end
    }

    marks = 0
  }

  runs
}

// Where the next set bits start and end.
inline fn next_ones(marks: u64, skipped: Int) -> (Int, Int) {
  proved require 0 <= skipped < 64, marks >> skipped != 0
  claim skipped <= result.0 < result.1 <= 64

  start = skipped + (marks >> skipped).trailing_zeros()
  (start, start + (~(marks >> start)).trailing_zeros())
}

inline fn take_between(left: Size, right: Size, edit pixels: [[u32; lanes]], edit runs: List<Run>) {
  proved require right <= pixels.size, are_in_order(runs, min(left, right))
  claim are_in_order(runs, right)

  var column = left
  while column < right {
    invariant are_in_order(runs, min(column, right))

    (start, pixel) = (column, pixels[column])
    loop {
      pixels[column] = [u32(0); lanes]
      column += 1
      if column >= right or differs(pixels[column], pixel) { break }
    }

    runs.push(Run { left: start, right: column, shares: count(pixel) })
  }
}

inline fn differs(a: [u32; lanes], b: [u32; lanes]) -> Bool {
  var found: u32 = 0
  for k in 0..lanes {
    found |= if a[k] != b[k] { u32(1) << k } else { 0 }
  }

  found != 0
}

// The two counts are added up in the halves of one number.
inline fn count(pixel: [u32; lanes]) -> LineShares {
  var both: u32 = 0
  for k in 0..lanes {
    invariant both % 0x1_0000 + both / 0x1_0000 <= 16 * k

    both += count_lane(pixel[k])
  }

  LineShares { remaining: both % 0x1_0000, driven: both / 0x1_0000 }
}

inline fn count_lane(lane: u32) -> u32 {
  claim result % 0x1_0000 + result / 0x1_0000 <= 16

  (remaining, driven) = (lane & 0xffff, (lane >> 16) & ~lane)
  u32(remaining.count_ones()) + u32(driven.count_ones()) * 0x1_0000
}

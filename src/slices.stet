// Finds where a slice, which is 16 scans, crosses a route's line. It has steps 2 and 3 in
// route_line.stet.

import masks { bitmask_x16, clear_first_set_bit, first_set_bit }
import ./camera { Baseline, Projection }
import ./color { lanes }
import ./crossings { Crossing, most_ticks, ticks_in_pixel }
import ./grid { world_size }
import ./strokes { Stroke }

// What the slices above one baseline have in common.
pub type Slicer {
  pub readonly base: Baseline,
  ticks_across: F32,
  // How far right of the car the baseline is half a world east or west of it, and how far those
  // places move for each pixel_size ahead.
  left: F32,
  right: F32,
  drift: F32,
}

pub inline fn Slicer.new(view: Projection, y: Int) -> Slicer {
  (base, lap) = (view.baseline(F64(y)), view.offset_by(world_size, 0))
  drift = -lap.ahead / lap.right
  half_lap = (lap.right - lap.ahead * drift).abs() / 2.0
  Slicer {
    base,
    ticks_across: F32(view.width * ticks_in_pixel),
    left: F32(base.ahead * drift - half_lap),
    right: F32(base.ahead * drift + half_lap),
    drift: F32(drift),
  }
}

// 16 scans, from the farthest. Places on them are in ticks.
pub type Slice {
  ahead: [F32; lanes],
  // Where the car's column is, and the ticks in one pixel_size of ground.
  middle: F32,
  scale: [F32; lanes],
  // The part that's on the screen, and within half a world east or west of the car.
  left: [F32; lanes],
  right: [F32; lanes],
}

// Its `top` is this many pixels above the baseline.
pub inline fn Slicer.slice(self, top: F32, height: F32) -> Slice {
  // The extra half rounds each place to the nearest tick.
  middle = @ticks_across / 2.0 + 0.5
  var ahead = [F32(0); lanes], scale = [F32(0); lanes]
  var left = [F32(0); lanes], right = [F32(0); lanes]
  for k in 0..lanes {
    scan = @base.scan(top - (F32(i32(k)) + 0.5) / 16.0 * height)
    ahead[k] = scan.ahead
    scale[k] = scan.nearness * F32(ticks_in_pixel)
    left[k] = larger(middle + (@left + scan.ahead * @drift) * scale[k], 0.0)
    right[k] = smaller(middle + (@right + scan.ahead * @drift) * scale[k], @ticks_across)
  }

  Slice { ahead, middle, scale, left, right }
}

// These are quicker than `min` and `max`, which look for NaNs.
pub inline fn smaller<T: Ordered + Plain>(a: T, b: T) -> T {
  if a < b { a } else { b }
}

inline fn larger<T: Ordered + Plain>(a: T, b: T) -> T {
  if a > b { a } else { b }
}

// What a disc covers as it slides along a stroke.
data Sweep {
  // The stroke's closest place to the middle of the baseline. Its ends may be too far off for an
  // F32 to say where it passes, so they're kept as distances from here.
  right: F32,
  ahead: F32,
  to_near: F32,
  to_far: F32,
  // Of its angle to the right of straight ahead.
  sine: F32,
  cosine: F32,
  secant: F32,
}

inline fn Sweep.new(stroke: Stroke, base: Baseline) -> Sweep {
  // One that's level with the rows, or has no length, is given the least slope.
  (near, far) = (stroke.near, stroke.far)
  (right, ahead) = (far.right - near.right, far.ahead - near.ahead + 1e-15)
  length = (right * right + ahead * ahead).sqrt()
  (sine, cosine, start) = (right / length, ahead / length, near.ahead - base.ahead)
  gone = smaller(larger(-(near.right * sine + start * cosine), 0.0), length)
  Sweep {
    right: F32(near.right + gone * sine),
    ahead: F32(start + gone * cosine),
    to_near: F32(-gone),
    to_far: F32(length - gone),
    sine: F32(sine),
    cosine: F32(cosine),
    secant: F32(length / ahead),
  }
}

// How far right of the car a scan meets its left `side`, which is -1, or its right, which is 1.
// It's always a point of one of the discs, so rounding can't take it away from the stroke. If the
// scan misses, both sides are the middle of the disc at one end.
inline fn Sweep.edge(self, radius: F32, ahead: F32, side: F32) -> F32 {
  past = ahead - @ahead
  along = smaller(larger((past + side * radius * @sine) * @secant, @to_near), @to_far)
  off = past - along * @cosine
  (middle, half) = (@right + along * @sine, larger(radius * radius - off * off, 0.0).sqrt())
  if side < 0.0 { middle - half } else { middle + half }
}

// The driven part of the line, or what remains.
pub type Sweeps { radius: F32, sweeps: List<Sweep> = [], reaches: List<Reaches> = [] }
  claim @reaches.size == @sweeps.size.ceil_div(lanes)

// How near and how far ahead each of 16 sweeps goes.
data Reaches { nearest: [F32; lanes], farthest: [F32; lanes] }

pub fn Sweeps.new(strokes: [Stroke], radius: F64, base: Baseline) -> Sweeps {
  var all = Sweeps { radius: F32(radius) }
  all.sweeps.reserve(strokes.size)
  for stroke in strokes {
    (near, far) = (stroke.near.ahead - base.ahead, stroke.far.ahead - base.ahead)
    all.push(Sweep(stroke, base), F32(near - radius), F32(far + radius))
  }

  all
}

inline fn Sweeps.push(edit self, sweep: Sweep, nearest: F32, farthest: F32) {
  lane = @sweeps.size % lanes
  if lane == 0 {
    @reaches.push(Reaches { nearest: [F32.infinity(); lanes], farthest: [-F32.infinity(); lanes] })
  }

  edit last = @reaches[@sweeps.size / lanes]
  last.nearest[lane] = nearest
  last.farthest[lane] = farthest
  @sweeps.push(sweep)
}

pub fn Sweeps.is_empty(self) -> Bool { @sweeps.is_empty() }

// Visits the index of each that reaches between two scans.
inline fn Sweeps.each_between(self, near: F32, far: F32, visit: fn(Size)) {
  for group, reaches in @reaches {
    var met = u64(bitmask_x16(k => (reaches.nearest[k] <= far) & (reaches.farthest[k] >= near)))
    while met != 0 {
      decreases met

      // The last group has lanes to spare.
      at = group * lanes + first_set_bit(met)
      if at >= @sweeps.size { return }
      visit(at)
      met = clear_first_set_bit(met)
    }
  }
}

pub inline fn Sweeps.between(self, near: F32, far: F32) -> Sweeps {
  var some_of = Sweeps { radius: @radius }
  some_of.sweeps.reserve(lanes)
  @each_between(near, far, at => {
    reaches = @reaches[at / lanes]
    some_of.push(@sweeps[at], reaches.nearest[at % lanes], reaches.farthest[at % lanes])
  })

  some_of
}

// Adds the places where it crosses them to `found`.
pub inline fn Slice.cross(self, line: Sweeps, edit found: List<Crossing>) {
  claim found.size >= old found.size

  line.each_between(
    @ahead[lanes - 1],
    @ahead[0],
    at => found.push(@crossing(line.sweeps[at], line.radius)),
  )
}

inline fn Slice.crossing(self, sweep: Sweep, radius: F32) -> Crossing {
  var starts = [i32(0); lanes], ends = [i32(0); lanes]
  for k in 0..lanes {
    left = @middle + sweep.edge(radius, @ahead[k], -1.0) * @scale[k]
    right = @middle + sweep.edge(radius, @ahead[k], 1.0) * @scale[k]
    start = i32(larger(left, @left[k]).to_int_clamped(0, most_ticks))
    end = i32(smaller(right, @right[k]).to_int_clamped(0, most_ticks))
    starts[k] = if start < end { start } else { most_ticks }
    ends[k] = if start < end { end } else { 0 }
  }

  Crossing { starts, ends }
}

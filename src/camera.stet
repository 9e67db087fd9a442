// The camera's geometry: which line of the map a screen row shows, and where a place is on screen.
//
// The camera looks at the car from behind and above, from as far away as the screen is tall. Depth
// is distance along its line of sight, with the car at 1. Nearness is 1 / depth, which is 0 at the
// horizon and grows by the same amount with each row below it.

import ./grid { Position, eastward, max_zoom, world_bits }
import ./problem { DrawProblem }

// These two limits keep the ends of every row within an Int, however far out the camera is zoomed.
pub const max_screen_size = 16_384
pub const max_depth = 100.0

// At zoom 0 the whole map is 256 pixels wide, whatever the size of its tiles.
const map_bits_at_zoom_0 = 8.0
const largest_pixel = F64(1 << 40)

pub type ScreenSize = Int where 1 <= it <= max_screen_size

pub data Camera {
  // Where the car is.
  position: Position,
  // Degrees clockwise from north. This direction is up the screen.
  heading: F64,
  // The map's scale at the car, from 0 to 24. It needn't be a whole number.
  zoom: F64 = 17.0,
  // Degrees from looking straight down, from 0 up to but not including 90.
  tilt: F64 = 60.0,
  // How far down the screen the car is, from 0 to 1. It's always halfway across.
  car_row: F64 = 0.75,
}

internal spec fn Camera.makes_sense(self) -> Bool {
  @heading.is_finite() and 0.0 <= @zoom <= 24.0 and 0.0 <= @tilt < 90.0 and 0.0 <= @car_row <= 1.0
}

// A camera that has been checked, and fitted to a screen.
pub type Projection {
  pub readonly width: ScreenSize,
  pub readonly height: ScreenSize,
  pub readonly car: Position,
  car_x: F64,
  car_y: F64,
  zoom: F64,
  // The map's units in one pixel, across the car's row.
  pixel_size: F64,
  sin_heading: F64,
  cos_heading: F64,
  // Whether the heading is a multiple of 45 degrees.
  is_on_compass_point: Bool,
  cos_tilt: F64,
  // The depth that's gained by going one pixel_size ahead.
  depth_gain: F64,
}
  // These keep a row's ends within an Int.
  claim 0.0 <= @car_x <= 8192.0 and 0.0 <= @car_y <= 16_384.0
  claim 1.0 <= @pixel_size <= largest_pixel
  claim -1.0 <= @sin_heading <= 1.0 and -1.0 <= @cos_heading <= 1.0
  claim 1e-17 <= @cos_tilt <= 1.0 and 0.0 <= @depth_gain <= 1.0
  claim @cos_tilt >= 0.7 or @depth_gain >= 4e-5

pub fn Projection.new(camera: Camera, width: ScreenSize, height: ScreenSize) -> Projection {
  claim succeeds == camera.makes_sense()
  claim if succeeds { result.width == width and result.height == height }
  claim if succeeds { result.car == camera.position }

  if not camera.heading.is_finite() { fail DrawProblem.bad_heading }
  if not (0.0 <= camera.zoom <= F64(max_zoom)) { fail DrawProblem.bad_zoom }
  if not (0.0 <= camera.tilt < 90.0) { fail DrawProblem.bad_tilt }
  if not (0.0 <= camera.car_row <= 1.0) { fail DrawProblem.bad_car_row }

  heading = camera.heading.floor_mod(360.0).to_radians()
  tilt = camera.tilt.to_radians()
  cos_tilt = checked(tilt.cos(), 1e-17, 1.0)
  least_gain = if cos_tilt >= 0.7 { 0.0 } else { 4e-5 }
  Projection {
    width,
    height,
    car: camera.position,
    car_x: F64(width) / 2.0,
    car_y: F64(height) * camera.car_row,
    zoom: camera.zoom,
    pixel_size: checked(
      (F64(world_bits) - map_bits_at_zoom_0 - camera.zoom).exp2(),
      1.0,
      largest_pixel,
    ),
    sin_heading: checked(heading.sin(), -1.0, 1.0),
    cos_heading: checked(heading.cos(), -1.0, 1.0),
    is_on_compass_point: camera.heading % 45.0 == 0.0,
    cos_tilt,
    depth_gain: checked(tilt.sin() / F64(height), least_gain, 1.0),
  }
}

// The prover doesn't know the ranges of sin, cos and exp2, so they're checked once in each frame.
internal fn checked(value: F64, low: F64, high: F64) -> F64 {
  claim low <= result <= high

  if low <= value <= high { value } else { panic("sin, cos or exp2 is out of its range") }
}

// How far ahead of the car a row's middle would be, in pixels, if nothing shrank with distance.
fn Projection.flat_ahead(self, row: Int) -> F64 { (@car_y - (F64(row) + 0.5)) / @cos_tilt }

// The nearness of the ground in a row. It's negative in the sky.
pub fn Projection.nearness(self, row: Int) -> F64 {
  claim if 0 <= row < @height { result.abs() <= 1e22 }

  1.0 - @flat_ahead(row) * @depth_gain
}

// A straight line on the map: where its first pixel is, and what's added to reach each next one.
pub data Line { x: Int, y: Int, step_x: Int, step_y: Int }

// Where a pixel is, by multiplying.
pub spec fn Line.x_at(self, pixel: Int) -> Int { @x + pixel * @step_x }
pub spec fn Line.y_at(self, pixel: Int) -> Int { @y + pixel * @step_y }

// Whether it starts within this many units of 0, and takes steps that a row can add up in an Int.
pub spec fn Line.starts_within(self, reach: Int) -> Bool {
  @x.abs() <= reach and @y.abs() <= reach and @step_x.abs() < 1 << 47 and @step_y.abs() < 1 << 47
}

// The line that starts this many pixels further on.
pub inline fn Line.after(self, pixels: Int) -> Line {
  proved require @starts_within(3 << 61), 0 <= pixels <= max_screen_size

  proof steps_fit(self, pixels)
  Line { ..self, x: @x + pixels * @step_x, y: @y + pixels * @step_y }
}

pub proof fn steps_fit(line: Line, pixels: Int) {
  require line.step_x.abs() < 1 << 47, line.step_y.abs() < 1 << 47, 0 <= pixels <= max_screen_size
  claim (pixels * line.step_x).abs() < 1 << 61 and (pixels * line.step_y).abs() < 1 << 61
}

// The line of the map that passes through the middles of a row's pixels.
pub fn Projection.line(self, row: Int) -> Line {
  require 0 <= row < @height, @nearness(row) >= 1.0 / max_depth
  claim result.starts_within(1 << 62)
  claim never panics

  step = @pixel_size / @nearness(row)
  ahead = @flat_ahead(row) * step
  right = (0.5 - @car_x) * step
  prove 0.0 <= step <= 1.1e14
  prove @flat_ahead(row).abs() <= 2e21
  prove if @cos_tilt >= 0.7 { @flat_ahead(row).abs() <= 25_001.0 }
  prove if @depth_gain >= 4e-5 { @flat_ahead(row) <= 25_001.0 }
  prove if @flat_ahead(row).abs() <= 25_001.0 { ahead.abs() <= 3e18 }
  prove if @depth_gain >= 4e-5 and @flat_ahead(row) < 0.0 {
    -@flat_ahead(row) <= 25_001.0 * @nearness(row)
  }

  prove if @depth_gain >= 4e-5 and @flat_ahead(row) < 0.0 { ahead.abs() <= 3e18 }
  prove ahead.abs() <= 3e18 and right.abs() <= 1e18
  Line {
    x: @car.x + units(right * @cos_heading + ahead * @sin_heading),
    y: @car.y + units(right * @sin_heading - ahead * @cos_heading),
    step_x: units(step * @cos_heading),
    step_y: units(step * @sin_heading),
  }
}

fn units(distance: F64) -> Int {
  proved require distance.abs() <= 4.1e18
  claim result.abs() <= 4_200_000_000_000_000_000
  claim if distance.abs() <= 1.2e14 { result.abs() < 1 << 47 }

  distance.round().to_int() else never
}

// The detail that suits a row, as log2 of the map's width in texels.
//
// A pixel's width on the ground grows with the depth, and its length with the depth squared. Going
// by the width makes distant roads flicker, and going by the length blurs them, so this is between.
pub fn Projection.map_bits(self, row: Int) -> F64 {
  @map_bits_at_car() + 1.5 * @nearness(row).log2()
}

pub fn Projection.map_bits_at_car(self) -> F64 { @zoom + map_bits_at_zoom_0 }

// A place's depth. It's 0 or less if the place is behind the camera.
pub fn Projection.depth(self, place: Position) -> F64 { @depth_at(@ahead(place)) }

// How far a place is ahead of the car, along the heading. The tilt has no bearing on it.
pub fn Projection.ahead(self, place: Position) -> F64 {
  claim result.abs() <= 1e15

  if not @is_on_compass_point { return @offset(place).ahead }

  // Only at these headings can two places be exactly level. Whole steps keep them so, where the
  // rounding of sin and cos would put one ahead.
  (east, south) = (F64(eastward(@car.x, place.x)), F64(place.y - @car.y))
  steps = east * @sin_heading.round() - south * @cos_heading.round()
  steps / @pixel_size * max(@sin_heading.abs(), @cos_heading.abs())
}

pub fn Projection.depth_at(self, ahead: F64) -> F64 { 1.0 + ahead * @depth_gain }

pub proof fn farther_ahead_is_no_nearer(view: Projection, far: Position, near: Position) {
  claim if view.ahead(far) >= view.ahead(near) { view.depth(far) >= view.depth(near) }
}

// Where a place is from the car, in multiples of pixel_size.
pub data Offset { right: F64, ahead: F64 }

pub inline fn Offset.plus(self, other: Offset, times: F64) -> Offset {
  Offset { right: @right + other.right * times, ahead: @ahead + other.ahead * times }
}

pub fn Projection.offset(self, place: Position) -> Offset {
  claim result.right.abs() <= 1e15 and result.ahead.abs() <= 1e15

  @offset_by(eastward(@car.x, place.x), place.y - @car.y)
}

pub fn Projection.offset_by(self, units_east: Int, units_south: Int) -> Offset {
  east = F64(units_east) / @pixel_size
  south = F64(units_south) / @pixel_size
  Offset {
    right: east * @cos_heading + south * @sin_heading,
    ahead: east * @sin_heading - south * @cos_heading,
  }
}

pub fn Projection.in_pixels(self, map_units: F64) -> F64 { map_units / @pixel_size }

// How much farther the view reaches to each side, for each pixel_size ahead.
pub fn Projection.spread(self) -> F64 { @car_x * @depth_gain }

// The most pixels that a place on screen moves for each pixel_size that it moves on the ground, if
// it's at this depth or more.
pub fn Projection.magnification(self, depth: F64) -> F64 {
  (1.0 + @spread() + @cos_tilt / depth) / depth
}

// How far ahead of the car the ground is, `y` pixels from the screen's top. Above the horizon, it's
// far past any map's edge.
pub inline fn Projection.ahead_at(self, y: F64) -> F64 { @baseline(y).ahead }

const past_the_horizon = 1e30

// The line of ground that's seen at one height on the screen. Measuring from it lets F32s serve for
// the rows just above.
pub type Baseline { pub readonly ahead: F64, nearness: F32, nearness_step: F32, ahead_step: F32 }

pub inline fn Projection.baseline(self, y: F64) -> Baseline {
  flat_step = 1.0 / @cos_tilt
  flat_ahead = (@car_y - y) * flat_step
  nearness = 1.0 - flat_ahead * @depth_gain
  Baseline {
    ahead: if nearness > 0.0 { flat_ahead / nearness } else { past_the_horizon },
    nearness: F32(nearness),
    nearness_step: F32(flat_step * @depth_gain),
    ahead_step: F32(flat_step / nearness),
  }
}

// A line of ground that's `ahead` of a baseline. A place on it is seen `right * nearness` pixels
// from the middle of the screen.
pub data Scan { ahead: F32, nearness: F32 }

// The one that's seen this many pixels `up` the screen.
pub inline fn Baseline.scan(self, up: F32) -> Scan {
  nearness = @nearness - up * @nearness_step
  ahead = up * @ahead_step / nearness
  Scan { ahead: if nearness > 0.0 { ahead } else { F32(past_the_horizon) }, nearness }
}

// Pixels from the screen's top left corner. It may be far outside the screen.
pub data ScreenPoint { x: F64, y: F64, depth: F64 }

// Where a place is seen, or none if it's behind the camera. Dividing by a negative depth would
// put it in the sky.
pub fn Projection.project(self, place: Position) -> ScreenPoint? {
  claim (result is not none) == (@depth(place) > 0.0)
  claim if result is some(point) { identical(point.depth, @depth(place)) }
  claim if result is some(point) { not point.x.is_nan() and not point.y.is_nan() }

  depth = @depth(place)
  if not (depth > 0.0) { return none }
  offset = @offset(place)
  ScreenPoint {
    x: @car_x + offset.right / depth,
    y: @car_y - offset.ahead * @cos_tilt / depth,
    depth,
  }
}

# tiltmap
A Stet package that draws flat map tiles as a road view stretching to the horizon, with haze, a route
and upright pickup pins. It needs no GPU and does no input or output: you give it tiles, a position and
a heading, and it gives back pixels and the tiles worth fetching, both on screen and along the route.

Each screen row is a straight line across the map. It picks one zoom level, and goes from pixel to
pixel by additions. Where a tile is missing, the finest coarser one that you've given it stands in.
`draw` and `put` share their work among the idle cores, and give the same answers on any number.

## Using it
Add it to your project with `stet add PATH/TO/THIS/FOLDER local/tiltmap`.

```stet
import local/tiltmap { Camera, Frame, Pin, Position, Route, TileId, Tiles }

// Yours would download /zoom/x/y from a tile server, and decode it to 0xAARRGGBB pixels.
// If any are see-through, it would premultiply them too.
pub fn download(_id: TileId) -> List<u32> { List.filled(256 * 256, u32(0xffec_e8df)) }

// The first `count` tiles, taking from the two lists by turns.
pub fn by_turns(frame: Frame, count: Size) -> List<TileId> {
  var ids = List<TileId>()
  for turn in 0..count {
    if frame.fetch.get(turn) is some(id) { ids.push(id) }
    if frame.ahead.get(turn) is some(id) { ids.push(id) }
  }

  ids.truncate(count)
  ids
}

// Only tiles outside `keep` count toward the limit, since a large screen keeps hundreds.
pub fn free_spare_tiles(frame: Frame, edit tiles: Tiles) {
  spare = tiles.ids().filter(id => not frame.keep.has(id))
  if spare.size <= 150 { return }
  for id in spare { tiles.remove(id) }
}

fn main() {
  // Tiles are 256 pixels wide, and these zoom levels can be fetched.
  var tiles = Tiles(256, [10, 11, 12, 13, 14, 15, 16, 17, 18])
  var frame = Frame(720, 1600)
  pins = [Pin { position: Position(51.5090, -0.1262), is_sticky: true }]
  route = Route([Position(51.5070, -0.1282), Position(51.5086, -0.1266), pins[0].position])

  for heading in [30.0, 31.0, 32.0] {
    // The car is a quarter along the first leg.
    // With no route, call frame.draw(tiles, camera, pins).
    camera = Camera { position: Position(51.5074, -0.1278), heading }
    frame.draw_with_route(tiles, camera, route, 0.25, pins)

    // Show frame.pixels here.
    Console.print(
      "{frame.pins.size} pin, {frame.fetch.size} tiles to fetch, {frame.ahead.size} ahead"
    )

    // Free some memory if need be, and then download the next few tiles.
    free_spare_tiles(frame, edit tiles)
    for id in by_turns(frame, 4) { tiles.put(id, download(id)) }
  }
}
```

| Name | What it is |
|-|-|
| `Position(latitude, longitude)` | A place on the Web Mercator map. `Position.on_map(east, south)` takes fractions of any square map. |
| `Tiles(size, zooms)` | The tiles that you hold, with `put`, `remove`, `has` and `ids`. The size is a power of two up to 4096, and levels are 0 to 24. |
| `Camera` | `position` and `heading`, and optionally `zoom` (17), `tilt` (60 degrees) and `car_row` (0.75 of the way down the screen). |
| `Pin` | A `position`, and optionally a `color` and `is_sticky` (false). |
| `ShownPin` | An item of `frame.pins`: the pin's `index`, its tip's `x` and `y` as painted, its `height` and `depth`, and `is_moved`. |
| `Route(positions)` | From 2 to 100,000 positions, which may repeat. Make it once, and give it to any frame. |
| `Style` | The optional last argument of `draw`: the colors of the sky, the haze and blank ground, where the haze starts and ends, and the pins' height. For a route it has `route_width` (14 pixels across the car's row, from 1 to 256) and the colors `route_remaining` and `route_driven`. |
| `Frame(width, height)` | Up to 16,384 pixels each way. After `draw` it has `pixels`, `fetch`, `ahead`, `drawn` (the tiles that it used), `keep` (the tiles not to remove) and `pins` (where each one was shown). |
| `frame.draw_with_route(tiles, camera, route)` | `draw` with a route, and optionally `progress` (0), `pins`, `style` and `look_ahead` (8). It can also fail with a `RouteProblem`. |
| `render(tiles, camera, width, height)` | Makes and draws a single frame, with no route. |

`Pin` and `ShownPin` may gain fields that have defaults.

A tile stays in `fetch` until you `put` it, so keep track of the downloads that you've started. Offer
levels down to about 7 below the camera's zoom. Distant rows otherwise want thousands of small tiles.
`fetch` has no limit, so keep the user from zooming out far past your coarsest level.

**Free tiles when too many are outside `frame.keep`,** as the example does at 150, which is 30 MB. Don't
go by how many you hold in all. With a route, `keep` alone has over 200 at 1080 × 2400, so such a limit
can free tiles in every frame. Those at the screen's edges are then downloaded again each time the
heading wobbles.

The alpha of a pin's color is how solid the whole pin is, with its rim, its dot and its soft edge.
Ground, sky and farther pins show through it. Its color has no bearing on `frame.pins`, so even a
clear pin is listed.

The pin whose own place is farther ahead, along the heading, is listed and painted first. Of two that are
level, the first one given is. That's so even at tilt 0, where all have a depth of 1, so pins don't swap
as the map tilts.

### See-through frames
A tile's alpha, and that of the style's colors, ends up in the frame, so you can lay the frame over
another picture. **A frame's colors are premultiplied by alpha,** which a PNG's aren't. Half-clear red is
0x80800000 in a frame, and comes out dark if it's taken as a PNG's. Opaque colors are the same both ways.
- **Tiles, `sky`, `haze` and `blank` must be given premultiplied.** So pass each pixel of a see-through
  PNG tile through `premultiplied` before you `put` it, unless your decoder has done that. The package
  neither refuses nor converts a color that isn't.
- **A pin's color and a route's aren't premultiplied.** A half-clear red pin is 0x80ff0000.
- **To lay a frame over a picture,** tell your graphics library that it's premultiplied, or use
  `laid_over`. Each channel is the frame's, plus the picture's times (255 - the frame's alpha) / 255.

```stet
// Converts a pixel of a PNG, by scaling its red, green and blue by its alpha.
pub fn premultiplied(pixel: u32) -> u32 {
  var converted = pixel & 0xff00_0000
  for shift in [0, 8, 16] {
    converted |= ((((pixel >> shift) & 255) * (pixel >> 24) + 127) / 255) << shift
  }

  converted
}

// Lays a frame's pixel over a picture's, which is opaque or else premultiplied too.
pub fn laid_over(pixel: u32, under: u32) -> u32 {
  var sum = pixel
  for shift in [0, 8, 16, 24] {
    sum += ((((under >> shift) & 255) * (255 - (pixel >> 24)) + 127) / 255) << shift
  }

  sum
}
```

### Sticky pins
Give a pin `is_sticky: true`, with or without a route, and it won't slide off the screen. If it would
cross an edge or stand beyond one, however far, it's moved just enough to fit. Across and down are
settled separately:
- Its tip stays at least half its width (0.36 of its height) from each side.
- Its tip stays at least its height below the top edge, and no lower than the bottom edge.
- On a screen that's too narrow or too short for it, it's centered in that direction.

It keeps its shape and color, and the height, depth and painting order of its own place. `frame.pins`
gives its tip as painted, and `is_moved` says whether that's off its own place, so that you can label it.
Several moved pins may land on one spot.

**A pin behind the camera is never shown, even a sticky one.** So in a tilted view, a pickup that's well
behind the car isn't in `frame.pins`.

### A route
Legs are straight on the map, the shorter way around the world. The progress goes from 0 to
`route.leg_count()`, so 2.25 is a quarter along the third leg. What's before that point is driven, and
the rest remains. The car needn't be on the route.

The line lies flat on the ground, with round ends and corners and smooth edges. It's over the map, and
under haze and pins. Where both parts cover a place, only the remaining one counts. Its colors' alpha
works as a pin's does, and is applied once however many legs overlap.

The stretch is the start of what remains. It's `look_ahead` tiles long, from 0 to 1,000, at the level
that a row at the car's depth takes. At that level and each coarser one that's offered, a place on the
stretch needs its own tile and the eight around it. `ahead` has the needed tiles that are neither held
nor in `fetch`, by how soon they're needed. Ties go to the coarser, then the smaller y, then the smaller
x. `keep` has the drawn tiles and the needed ones that are held. With no route, `ahead` is empty.

## Demo and speed
`stet build demo/main.stet -o tmp/demo && tmp/demo` follows a route through a painted town while its
tiles trickle in, and saves three frames as BMP files in tmp/. In the last, the sticky pin at the
route's end waits at the left edge.

`stet build bench/drive.stet -o tmp/drive && tmp/drive` times a two-minute drive through a city, with
200 pins and tiles coming and going. bench/main.stet times single frames, and its last case needs
3 GB. These are from a shared x86-64 server with AVX-512, whose speed drifts by a third. Without
AVX-512 the drive takes about a quarter longer. It hasn't been timed on a phone.

| | 720 × 1600 | 1080 × 2400 |
|-|-|-|
| The drive's 3,600 frames, on four cores | 1.2 s | 2.4 s |
| The same on one core | 3.8 s | 7.7 s |
| A frame with every tile held, at any heading, on four cores | 0.3 ms | 0.6 ms |
| The same with 1,000 pins on screen | 1.4 ms | 1.6 ms |
| Zoomed out 14 levels past the coarsest, so that each pixel wants its own tile | 150 ms | 390 ms |

At 30 frames a second, cores sleep and caches cool between frames, and each takes about twice as long.

**A route at most doubles the average frame's time, on screens of 720 × 1600 and up with the default
camera and style.** That's measured by bench/route.stet, along five city routes of 5,000 points, and it
fails if one takes longer. These are how many times as long the average frame took, from the easiest route
to the rough track. Only the first two rows are promised.

| | One core | Four cores |
|-|-|-|
| 720 × 1600 | 1.2 to 1.5 | 1.3 to 1.6 |
| 1080 × 2400 | 1.0 to 1.1 | 1.1 to 1.5 |
| 480 × 854 | 1.3 to 1.8 | 1.5 to 2.2 |
| 360 × 640 | 1.4 to 2.0 | 1.7 to 2.5 |
| 720 × 1600 at zoom 16 | 1.1 to 1.6 | 1.3 to 1.9 |
| 720 × 1600 with a line 256 wide | 1.6 to 2.6 | 1.8 to 2.9 |

The cost goes by how much line is on screen and how much it bends. So the rough track's worst frames
take 2.2 times as long at 720 × 1600, and 4.5 times at 360 × 640. On four cores at 720 × 1600, 100,000
legs scribbled across the screen take 0.5 s, or 3 s at the least width.

The drive peaks at 54 MB. A frame takes 4 bytes a pixel. A tile takes 3 if all its pixels have the
same alpha, and otherwise 4. A tile's memory is only reused for another of its own kind, so replacing
every tile with the other kind takes 7 until enough are removed.

## What's proved and what's tested
The proofs take the geometry as given, and **the geometry is only tested.** It says where the horizon
is, what line of the map a row shows and how much detail suits it, where a place is on screen or whether
it's behind the camera, what a pin or a route covers, and which tiles a route's stretch goes through.

The rest is proved for all input, by claims on `Frame.draw`, `Frame.draw_with_route` and `Tiles`. They
trust Stet's sort to ask only for the keys of the items that it's given.

Input:
- **Good input is accepted, and bad input changes nothing.** That's for making a `Frame`, `Tiles` or a
  `Route`, and for `draw`, `draw_with_route` and `put`.
- **Nothing crashes.** `draw`, `draw_with_route`, `put` and `remove` always end, and every index, sum
  and division in the package is safe, with the exceptions under "Checked at run time". Memory can still
  run out.

Tiles and the ground:
- **Tiles keep their pixels.** After `put`, a tile has the pixels that were given, each in its right
  place. Putting, replacing or removing another never changes them.
- **No tile's memory leaks.** A tile takes 4 bytes a pixel only if its alpha varies, and otherwise 3.
  `put` only adds room for the kind that it's given, and never for more of them than there are tiles.
  After a tile is removed, there's room for at most four times as many as are left.
- **A row's level** is the offered one that's nearest to the detail that suits it.
- **The stand-in** is the finest held tile that covers the missing one, and there is one whenever
  any is held.
- **The ground shows the right part of the right tile.** Each pixel is taken from its own place on its
  row's line, in its own tile or else that tile's stand-in. With neither it's blank. It's then mixed
  with the haze. That holds however the rows are shared among cores.
- **The frame is premultiplied** if the held tiles, the sky, the haze and blank ground are. No pixel's
  red, green or blue is then above its alpha, whatever the colors of the pins and the route.
- **`fetch` has each wanted tile that's missing, once, and no other.** A tile is wanted if a pixel of
  ground is in it, at its row's level. `drawn` has just the tiles that were chosen for the wanted ones.
- **`fetch` is nearest first,** by the distance from the car to each tile's closest point. Of two that
  are as near, the coarser is first.

Pins:
- **`frame.pins`** has each pin that's in front of the camera and either is sticky or has any of its box
  on screen. The box is a rectangle around the pin and its tip. Each is listed once, with its tip on
  its own place unless it's marked as moved. None is behind the camera.
- **Pins are listed farthest first,** both by depth and by how far ahead their own places are. Those that
  are level are in the order that they were given.
- **Only the pins in `frame.pins` are painted,** in that order, each in its own color and only inside
  its box. So a pin behind the camera changes no pixel.
- **The box doesn't cut off a pin's soft edge,** even under the tip. At most a 256th of any pixel is
  lost, if the tip is within 50,000 pixels of the screen's top left corner.
- **A pin's alpha fades the whole pin.** Each of a pixel's four channels goes alpha/255 of the way from
  what was under it to what a solid pin would give, to within 2. A pin never makes an opaque pixel
  see-through, and one with an alpha of 0 changes no pixel.
- **A sticky pin in front of the camera is moved just enough to fit,** and keeps its height and depth.
  Where the screen is too small, it's centered. One that already fits is shown as an ordinary one is,
  and an ordinary one is never moved.
- **Making a pin sticky** moves no other pin, and leaves the same tiles in each list and set.

Routes:
- **The line is never in the sky,** or on ground that the haze hides. It's mixed into a pixel at most
  once, over the map and under the pins.
- **The line's alpha fades it** as a pin's does, unless the driven and remaining parts share the pixel.
  If both colors are clear, no pixel changes. The line never makes an opaque pixel see-through, unless
  the haze's color is see-through.
- **Each needed tile that's missing is named exactly once** across `fetch` and `ahead`, and `ahead` has
  no other. `keep` has just the drawn tiles and the needed ones that are held.
- **Only the tiles in `keep` matter.** With any others removed, the same view has the same pixels, and
  the same tiles in each list.
- **The rules for `fetch`, `drawn` and `frame.pins` hold with or without a route.** With none, `ahead` is
  empty and `keep` is `drawn`.

Checked at run time:
- In each frame, that `sin`, `cos` and `exp2` gave answers in their usual ranges. If one didn't,
  `draw` would panic. It's the package's only `panic`.
- Building a `TileId`, a `Zoom` or a `Coordinate` that's outside the map is a caller's bug, and panics.
  So does asking a `TileId` for its `ancestor` at a finer level.

Only tested:
- Which latitudes and longitudes are accepted, and where they are on the map.
- That the map and the pins are where the camera would see them, and that the right places count as
  behind it. Rows and pins are compared with each other, and with a model that casts rays.
- How thick the haze is between its start and its end, and so which of those rows are hidden and want
  no tiles. It's proved that there's none before its start, and that it hides all beyond its end.
- That a route's line is on its own places on the ground, and how much of a pixel each part covers.
  It's compared with the model that casts rays. Legs that are straight to within an eighth of a pixel
  are drawn as one, and that's compared with drawing each.
- Where the progress falls on a route, and so which part is driven and where the stretch starts.
- That a far leg doesn't blink, at any slant. Its strength is what its area on screen gives, to within a
  16th, or 6 steps of color for each pixel of its length if that's more.
- Which tiles the stretch goes through, and the order of `ahead`. Both are compared exactly with a plain
  version. It's also only tested that the lists keep their order when a route is given, a pin is made
  sticky or tiles outside `keep` are removed.
- The sky's color, and a pin's shape.
- That a pin's box is no larger than it needs to be, so that an ordinary pin off the screen isn't listed.
- That a pin glides: moving it by a thousandth of a pixel, at the same size, changes no channel by
  more than 2.
- The order of two tiles that are equally near and at the same level.
- Which of two places is farther ahead or whether they're level, and that the tilt has no bearing on it.
- That the example downloads each tile once when it's parked, and holds at most 150 outside `keep` once
  it has freed tiles.
- The helpers `premultiplied` and `laid_over`.
- That `render` passes its arguments on to `Frame` and `draw`.
- The built code's threads and vector instructions. test/largest.sh and slow/drive.sh check them against
  known answers, and test/large_tiles.stet draws back every pixel of tiles from 512 to 4096 wide.

Generated frames, in bands and rounds of many sizes, are also compared exactly with a plain version
that looks up each pixel.

# tiltmap
This Stet package draws the map for a navigation app. It shows flat map tiles as a road view that
stretches to the horizon, with haze, a route and upright pickup pins. It's meant for cheap phones, so it
needs no GPU. It does no input or output: you give it tiles, a position and a heading, and it gives back
pixels and the tiles worth fetching, both on screen and along the route.

Each screen row is a straight line across the map. It picks one zoom level, and goes from pixel to
pixel by additions. Where a tile is missing, the finest coarser one that you've given it stands in.
`draw` and `put` share their work among the idle cores, and give the same answers on any number.

## Using it
An app keeps one `Tiles` and one `Frame`. For each picture, it draws the frame, shows its pixels, and
downloads a few of the tiles that the frame asks for. To try that, make a project and add this package:

```sh
stet new mymap tool empty
cd mymap
stet add PATH/TO/THIS/FOLDER local/tiltmap
```

Then replace src/main.stet with this program, and run it with `stet run`.

```stet
import local/tiltmap { Camera, Frame, Pin, Position, Route, TileId, Tiles }

// Yours would download /zoom/x/y from a tile server, and decode it to 0xAARRGGBB pixels.
// If any are see-through, it would premultiply them too.
pub fn download(_id: TileId) -> List<u32> { List.filled(256 * 256, u32(0xffec_e8df)) }

// The first `count` tiles, taking from the two lists by turns.
pub fn by_turns(frame: Frame, count: Size) -> List<TileId> {
  var ids = List<TileId>()
  for turn in 0..count {
    if frame.fetch.get(turn) is some(id) { ids.push(id) }
    if frame.ahead.get(turn) is some(id) { ids.push(id) }
  }

  ids.truncate(count)
  ids
}

// Only tiles outside `keep` count toward the limit, since a large screen keeps hundreds.
pub fn free_spare_tiles(frame: Frame, edit tiles: Tiles) {
  spare = tiles.ids().filter(id => not frame.keep.has(id))
  if spare.size <= 150 { return }
  for id in spare { tiles.remove(id) }
}

fn main() {
  // Tiles are 256 pixels wide, and these zoom levels can be fetched.
  var tiles = Tiles(256, [10, 11, 12, 13, 14, 15, 16, 17, 18])
  var frame = Frame(720, 1600)
  pins = [Pin { position: Position(51.5090, -0.1262), is_sticky: true }]
  route = Route([Position(51.5070, -0.1282), Position(51.5086, -0.1266), pins[0].position])

  for heading in [30.0, 31.0, 32.0] {
    // The car is a quarter along the first leg.
    // With no route, call frame.draw(tiles, camera, pins).
    camera = Camera { position: Position(51.5074, -0.1278), heading }
    frame.draw_with_route(tiles, camera, route, 0.25, pins)

    // Show frame.pixels here.
    Console.print(
      "{frame.pins.size} pin, {frame.fetch.size} tiles to fetch, {frame.ahead.size} ahead"
    )

    // Free some memory if need be, and then download the next few tiles.
    free_spare_tiles(frame, edit tiles)
    for id in by_turns(frame, 4) { tiles.put(id, download(id)) }
  }
}
```

It prints a line for each of its three frames:

```text
1 pin, 77 tiles to fetch, 68 ahead
1 pin, 78 tiles to fetch, 64 ahead
1 pin, 77 tiles to fetch, 62 ahead
```

These are the names that an app uses, with their defaults in parentheses.

| Name | What it is |
|-|-|
| `Position(latitude, longitude)` | A place on the Web Mercator map. `Position.on_map(east, south)` takes fractions of any square map. |
| `Tiles(size, zooms)` | The tiles that you hold, with `put`, `remove`, `has` and `ids`. The size is a power of two up to 4096, and levels are 0 to 24. |
| `Camera` | Where the car is and how it's seen, as the next section explains. |
| `Pin` | A `position`, and optionally a `color` and `is_sticky` (false). |
| `ShownPin` | An item of `frame.pins`: the pin's `index`, its tip's `x` and `y` as painted, its `height` and `depth`, and `is_moved`. |
| `Route(positions)` | From 2 to 100,000 positions, which may repeat. Make it once, and give it to any frame. |
| `Style` | The optional last argument of `draw`: the colors of the sky, the haze and blank ground, the depths `haze_start` (2) and `haze_end` (24), and `pin_height` (64 pixels, from 1 to 16,384). For a route it has `route_width` (14 pixels across the car's row, from 1 to 256) and the colors `route_remaining` and `route_driven`. |
| `Frame(width, height)` | Up to 16,384 pixels each way. After `draw` it has `pixels`, `fetch`, `ahead`, `drawn` (the tiles that it used), `keep` (the tiles not to remove) and `pins` (where each one was shown). |
| `frame.draw_with_route(tiles, camera, route)` | `draw` with a route, and optionally `progress` (0), `pins`, `style` and `look_ahead` (8). It can also fail with a `RouteProblem`. |
| `render(tiles, camera, width, height)` | Makes and draws a single frame, with no route. |

`Pin` and `ShownPin` may gain fields that have defaults.

### The camera and depth
The camera looks at the car from behind and above. If one of its fields is outside these limits, `draw`
fails with a `DrawProblem` and leaves the frame as it was.

| Field | What it means | Limits | Default |
|-|-|-|-|
| `position` | Where the car is | Any `Position`. The map ends at about 85.05 degrees north and south. | |
| `heading` | The direction that's up the screen, in degrees clockwise from north | Any finite number | |
| `zoom` | The scale at the car, where the whole map is 256 × 2^zoom pixels wide | From 0 to 24, with fractions | 17 |
| `tilt` | Degrees from looking straight down | At least 0, and less than 90 | 60 |
| `car_row` | How far down the screen the car is. It's always halfway across. | From 0 to 1 | 0.75 |

A place's **depth** is how far it is in front of the camera, along the line of sight, as a multiple of the
car's distance. So the car is at depth 1, and a road at depth 2 looks half as wide as it does at the car.
A place whose depth is 0 or less is behind the camera. At tilt 0, every place has a depth of 1. The haze
starts at one depth and hides the ground beyond another, with 0 < `haze_start` < `haze_end` <= 100.

### Fetching and freeing tiles
A tile stays in `fetch` until you `put` it, so keep track of the downloads that you've started. Offer
levels down to about 7 below the camera's zoom. Distant rows otherwise want thousands of small tiles.
`fetch` has no limit, so keep the user from zooming out far past your coarsest level.

**Free tiles when too many are outside `frame.keep`,** as the example does at 150, which is 30 MB. Don't
go by how many you hold in all. With a route, `keep` alone has over 200 at 1080 × 2400, so such a limit
can free tiles in every frame. Those at the screen's edges are then downloaded again each time the
heading wobbles.

### Pins
The alpha of a pin's color is how solid the whole pin is, with its rim, its dot and its soft edge.
Ground, sky and farther pins show through it. Its color has no bearing on `frame.pins`, so even a
clear pin is listed.

The pin whose own place is farther ahead, along the heading, is listed and painted first. Of two that are
level, the first one given is. That's so even at tilt 0, where all have a depth of 1, so pins don't swap
as the map tilts.

### Sticky pins
Give a pin `is_sticky: true`, with or without a route, and it won't slide off the screen. If it would
cross an edge or stand beyond one, however far, it's moved just enough to fit. Across and down are
settled separately:
- Its tip stays at least half its width (0.36 of its height) from each side.
- Its tip stays at least its height below the top edge, and no lower than the bottom edge.
- On a screen that's too narrow or too short for it, it's centered in that direction.

It keeps its shape and color, and the height, depth and painting order of its own place. `frame.pins`
gives its tip as painted, and `is_moved` says whether that's off its own place, so that you can label it.
Several moved pins may land on one spot.

**A pin behind the camera is never shown, even a sticky one.** So in a tilted view, a pickup that's well
behind the car isn't in `frame.pins`.

### A route
Legs are straight on the map, the shorter way around the world. The progress goes from 0 to
`route.leg_count()`, so 2.25 is a quarter along the third leg. What's before that point is driven, and
the rest remains. The car needn't be on the route.

The line lies flat on the ground, with round ends and corners and smooth edges. It's over the map, and
under haze and pins. Where both parts cover a place, only the remaining one counts. Its colors' alpha
works as a pin's does, and is applied once however many legs overlap.

The stretch is the start of what remains. It's `look_ahead` tiles long, from 0 to 1,000, at the level
that a row at the car's depth takes. At that level and each coarser one that's offered, a place on the
stretch needs its own tile and the eight around it. `ahead` has the needed tiles that are neither held
nor in `fetch`, by how soon they're needed. Ties go to the coarser, then the smaller y, then the smaller
x. `keep` has the drawn tiles and the needed ones that are held. With no route, `ahead` is empty.

### See-through frames
A tile's alpha, and that of the style's colors, ends up in the frame, so you can lay the frame over
another picture. **A frame's colors are premultiplied by alpha,** which a PNG's aren't. Half-clear red is
0x80800000 in a frame, and comes out dark if it's taken as a PNG's. Opaque colors are the same both ways.
- **Tiles, `sky`, `haze` and `blank` must be given premultiplied.** So pass each pixel of a see-through
  PNG tile through `premultiplied` before you `put` it, unless your decoder has done that. The package
  neither refuses nor converts a color that isn't.
- **A pin's color and a route's aren't premultiplied.** A half-clear red pin is 0x80ff0000.
- **To lay a frame over a picture,** tell your graphics library that it's premultiplied, or use
  `laid_over`. Each channel is the frame's, plus the picture's times (255 - the frame's alpha) / 255.

```stet
// Converts a pixel of a PNG, by scaling its red, green and blue by its alpha.
pub fn premultiplied(pixel: u32) -> u32 {
  var converted = pixel & 0xff00_0000
  for shift in [0, 8, 16] {
    converted |= ((((pixel >> shift) & 255) * (pixel >> 24) + 127) / 255) << shift
  }

  converted
}

// Lays a frame's pixel over a picture's, which is opaque or else premultiplied too.
pub fn laid_over(pixel: u32, under: u32) -> u32 {
  var sum = pixel
  for shift in [0, 8, 16, 24] {
    sum += ((((under >> shift) & 255) * (255 - (pixel >> 24)) + 127) / 255) << shift
  }

  sum
}
```

## Demo and speed
`stet build demo/main.stet -o tmp/demo && tmp/demo` follows a route through a painted town while its
tiles trickle in, and saves three frames as BMP files in tmp/. In the last, the sticky pin at the
route's end waits at the left edge.

`stet build bench/drive.stet -o tmp/drive && tmp/drive` times a two-minute drive through a city, with
200 pins and tiles coming and going. bench/main.stet times single frames, and its last case needs
3 GB. These are from a shared x86-64 server with AVX-512, whose speed drifts by a third. Without
AVX-512 the drive takes about a quarter longer. It hasn't been timed on a phone.

| | 720 × 1600 | 1080 × 2400 |
|-|-|-|
| The drive's 3,600 frames, on four cores | 1.2 s | 2.4 s |
| The same on one core | 3.8 s | 7.7 s |
| A frame with every tile held, at any heading, on four cores | 0.3 ms | 0.6 ms |
| The same with 1,000 pins on screen | 1.4 ms | 1.6 ms |
| Zoomed out 14 levels past the coarsest, so that each pixel wants its own tile | 150 ms | 390 ms |

At 30 frames a second, cores sleep and caches cool between frames, and each takes about twice as long.

**A route at most doubles the average frame's time, on screens of 720 × 1600 and up with the default
camera and style.** That's measured by bench/route.stet, along five city routes of 5,000 points, and it
fails if one takes longer. These are how many times as long the average frame took, from the easiest route
to the rough track. Only the first two rows are promised.

| | One core | Four cores |
|-|-|-|
| 720 × 1600 | 1.2 to 1.5 | 1.3 to 1.6 |
| 1080 × 2400 | 1.0 to 1.1 | 1.1 to 1.5 |
| 480 × 854 | 1.3 to 1.8 | 1.5 to 2.2 |
| 360 × 640 | 1.4 to 2.0 | 1.7 to 2.5 |
| 720 × 1600 at zoom 16 | 1.1 to 1.6 | 1.3 to 1.9 |
| 720 × 1600 with a line 256 wide | 1.6 to 2.6 | 1.8 to 2.9 |

The cost goes by how much line is on screen and how much it bends. So the rough track's worst frames
take 2.2 times as long at 720 × 1600, and 4.5 times at 360 × 640. On four cores at 720 × 1600, 100,000
legs scribbled across the screen take 0.5 s, or 3 s at the least width.

The drive peaks at 54 MB. A frame takes 4 bytes a pixel. A tile takes 3 if all its pixels have the
same alpha, and otherwise 4. A tile's memory is only reused for another of its own kind, so replacing
every tile with the other kind takes 7 until enough are removed.

## What's proved and what's tested
### The promises that an app relies on
These six are proved for all input.
1. **Drawing never crashes.** `draw`, `draw_with_route`, `put` and `remove` always end, and don't panic,
   apart from what's under "Checked at run time". Memory can still run out.
2. **Good input is accepted, and bad input is refused and changes nothing.** That holds for making a
   `Frame`, `Tiles` or a `Route`, and for `draw`, `draw_with_route` and `put`.
3. **The ground shows the right part of the right tile.** If a tile is missing, the finest held one that
   covers it stands in, and if there's none the ground is blank.
4. **`fetch` names each wanted, missing tile exactly once, nearest first,** and no other. A tile is wanted
   if a pixel of ground is in it, at its row's level. `ahead` names just the other missing tiles that the
   route needs, once each.
5. **Tiles outside `keep` are safe to remove.** Without them, the same view has the same pixels, and the
   same tiles in each list.
6. **A pin behind the camera is never shown,** and a sticky pin in front of it is always on the screen.

The proofs take the geometry as given, and **the geometry is only tested.** It says where the horizon
is, what line of the map a row shows and how much detail suits it, where a place is on screen or whether
it's behind the camera, what a pin or a route covers, and which tiles a route's stretch goes through. The
tests compare it with a model that casts rays, and with plain, slow versions. The proofs also trust
Stet's own library, such as its sort.

### Smaller things that are proved
- **Tiles.** A tile keeps the pixels that it was given, whatever happens to the others. It takes 4 bytes a
  pixel only if its alpha varies. `put` only adds room for the kind that it's given, and never for more
  than there are tiles. After a tile is removed, there's room for at most four times as many as are left.
- **Levels and lists.** A row takes the offered level that's nearest to the detail that suits it. Of two
  tiles whose closest points are as near to the car, the coarser is fetched first. `drawn` and `keep` have
  just the tiles described above. A route has no bearing on which tiles are in `fetch` and `drawn`, or on
  `frame.pins`.
- **Where pins go.** `frame.pins` has each pin that's in front of the camera and either is sticky or has
  any of its box on screen, once each and in the order described above. The box is a rectangle around the
  pin. Only a sticky pin is moved, and just as far as "Sticky pins" says. Making one sticky moves no other
  pin, and leaves the same tiles in each list and set.
- **What's painted.** Only the listed pins are painted, each inside its box. The box cuts off at most a
  256th of any pixel, if the tip is within 50,000 pixels of the screen's top left corner. A route's line
  is mixed into a pixel at most once, over the map and under the pins. It's never in the sky, or on ground
  that the haze hides.
- **Alpha.** The frame is premultiplied if the held tiles, the sky, the haze and blank ground are. A pin's
  alpha fades the whole pin, to within 2 in each channel. The line's does the same, except where its two
  parts share a pixel. A clear pin or line changes no pixel. Neither makes an opaque pixel see-through,
  though the line may if the haze's color is see-through.

### Smaller things that are only tested
- **The view.** Tests check which latitudes and longitudes are accepted, where they are on the map, and the
  sky's color. They also check how thick the haze is between its start and its end, and so which of those
  rows want no tiles.
- **The lists' order.** Tests check the order of `ahead`, and of tiles that are equally near and at the same
  level. They also check that the lists keep their order when a route is given, a pin is made sticky or
  tiles outside `keep` are removed.
- **Pins.** Tests check a pin's shape, that its box is no larger than it needs to be, and which of two
  pins is farther ahead at any tilt. They also check that a pin glides: moving it by a thousandth of a
  pixel, at the same size, changes no channel by more than 2.
- **Routes.** Tests check where the progress falls, and that a far leg doesn't blink at any slant. Legs
  that are straight to within an eighth of a pixel are drawn as one, which is compared with drawing each.
- **This page's code.** Tests run the example, `premultiplied`, `laid_over` and `render`. They check that
  the example downloads each tile once when it's parked, and holds at most 150 outside `keep` once it has
  freed tiles.
- **The built code.** test/largest.sh and slow/drive.sh check its threads and vector instructions against
  recorded answers, and test/large_tiles.stet draws back every pixel of tiles from 512 to 4096 wide.

### Checked at run time
- Each frame checks that `sin`, `cos` and `exp2` gave answers in their usual ranges. If one didn't, `draw`
  would panic. It's the package's only `panic`.
- Building a `TileId`, a `Zoom` or a `Coordinate` that's outside the map is a caller's bug, and panics.
  So does asking a `TileId` for its `ancestor` at a finer level.

`stet prove` checks the proofs, and `stet test --scripts` runs all the tests but slow/drive.sh.

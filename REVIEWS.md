# Reviews

## 2027-01-08, at 9c1c048
This looked where the review below didn't: at motion, long drives, ties and other kinds of build. There's
one new bug, a faint one that didn't show with the default style. No wrong list, leak or panic was found.

### Bug: a thin far leg blinks at some slants
- **Input:** a 720 × 1600 frame with no tiles held, and `Style { route_width: 1.0, haze_start: 20.0 }`.
  The car is at `Position.on_map(0.5, 0.5)`, with the default zoom and tilt. The route is [-58, 30000],
  [-58, 35000], in pixels east and north of the car, where a pixel is 2^-25 of the map. Draw it at
  headings 0, 0.001, 0.002 and 0.003, and compare each frame with one that has no route.
- **Right answer:** about the same faint line in all four. README.md says that a far leg doesn't blink,
  and "keeps its strength to within a 16th, or a few steps of color".
- **What it did:** the leg changed 8 pixels, then **none**, then 8, then 2, by up to 13 steps of red.
  The same kind of leg on the car's right is steady. Nearer legs pulse as the car turns:

  | Leg | Style | Headings | Red taken from the frame, in all | From its darkest pixel |
  |-|-|-|-|-|
  | [-58, 10000], [-58, 20000] | As above | 0.024 and 0.030 | 1,980 and 1,342 | 38 and 26 |
  | [-58, 3500], [-58, 5000] | Width 1, default haze | 0.024 and 0.029 | 2,978 and 2,536 | 56 and 47 |

  With `haze_start` at 20, far legs of widths 2 and 4 also swing by a 16th of a pixel, which can be half
  of their strength. With the default style, none of 28 slants swung by more than README.md allows.

### The bug below, of speed, is still there, and isn't only on small screens
At 720 × 1600, bench/route.stet's rough track takes 2.1 to 2.3 times as long at zoom 16. At zoom 17 it
takes 2.2 to 2.7 times with a `route_width` of 64, and 3 to 5 times with 256. NOTES.md allows 2 at street
zoom, and names no width. These are from three runs on one core and three on four.

### For the owner to decide
1. **Should README.md's example free tiles less eagerly?** It removes all outside `keep` whenever over 200
   are held. At 1080 × 2400 with a route, `keep` alone has about 235, so that happens in every frame. A
   parked car whose heading jittered within a degree each way made 1,892 downloads of 236 tiles in 3,600
   frames. With no route, or at 720 × 1600, it downloaded each tile once. The lists follow their rules,
   but an app that copies the example wastes the driver's data.
2. **Which pin is on top when the camera looks straight down?** At tilt 0 all have the same depth, and the
   last one given wins. So a pin 10 pixels ahead of the car, given second, covers one at the car. At tilt
   0.001 it's under it, so the two swap as the map starts to tilt.

### What was tried
- **Other builds:** an app that added the package drew 4,500 frames with routes, pins and see-through
  colors, and with cameras and styles at their limits. Pixels and lists had the same hashes in plain,
  development and release builds, without AVX-512, in WebAssembly and in JavaScript. **ARM wasn't tried,**
  since the toolchain here has no runtime for it.
- **Long drives:** README.md's loop stayed at 59 MB from frame 20,000 to frame 100,000 of a 100,000-point
  route. At 15 downloads a second, after the first 20 seconds, a route cut the frames with blank ground
  from 16% to none at 720 × 1600, and from 29% to 1% at 1080 × 2400.
- **Ties:** in 3,000 frames up to 4100 × 4200, with levels shuffled and repeated, `fetch` had just the tiles
  that then appeared, in the right order, with 53,701 ties. A route and a sticky pin never changed that
  order, and removing the tiles outside `keep` changed nothing.
- **One change at a time:** 3,000 routes on a grid, with repeats and doubling back, gave the very same
  pixels when reversed, cut into shorter legs, turned with the camera, scaled to zoom 24 or moved onto
  the date line. 720 frames drawn at once from one `Tiles` matched those drawn in turn.
- **Places:** 100,000 latitudes and longitudes were in the level-24 tile that the usual formula gives.
- **Memory:** tiles from 1 to 4,096 wide were put, removed and swapped for the other kind, again and again.
  From 256 wide up, they took about what README.md says.

## 2027-01-07, at d58448b
One bug, a minor one of speed. No wrong picture, wrong list or panic was found.

### Bug: on a small screen, a route more than doubles a frame's time
- **Input:** bench/route.stet's own 5,000-point city routes, at the default zoom, tilt and style, with
  the sizes in its `main` changed to `[(480, 854), (360, 640)]`. Set `STET_CORES=1` for one core.
- **Right answer:** an average of at most 2 times. NOTES.md says "A route at most doubles the time of a
  drive's average frame at street zoom", with no least size, and SPEC.md is for cheap phones.
- **What it did:** these are the averages, over three runs.

  | Route | 480 × 854, one core | Four cores | 360 × 640, one core | Four cores |
  |-|-|-|-|-|
  | 25 km of bending streets | 2.1 | 2.0 to 2.1 | 2.3 | 2.0 to 2.5 |
  | 50 km of a rough track | 2.5 | 2.1 to 2.3 | 2.8 | 2.6 to 2.7 |

  With a camera that moves at every frame, and tiles coming and going, those two take 2.3 to 2.9 times.
  At the demo's 540 × 960 they take 2.2 and 2.5 on one core. At 720 × 1600 the rule holds with the
  default camera. The slowest of these small frames averaged 1.3 ms on a server.

### For the owner to decide
1. **Should a sticky pin stay when it's behind the camera?** NOTES.md asks this too. At 720 × 1600 in
   London, with the default camera, a pickup 5 km off is in the bottom corner when the car heads 105
   degrees away from it, and is gone at 106. One straight behind goes at 1.38 km. So the driver loses it
   just when going the wrong way, and the app gets no place for a label.
2. **Should moved pins be spread out?** Sticky pins at [1000, 300] and [3000, 300] pixels from the car
   get the very same tip, and one hides the other.
3. **Are a frame's colors premultiplied by their alpha?** README.md offers laying the frame over another
   picture, and doesn't say. Over blank ground of 0, a pin of 0x80ff0000 gives 0x80800000, and the default
   haze gives 0x7a6d7175 halfway. That follows the rules, and is right if they're premultiplied. An app
   that takes them as a PNG's gets a dark red pin and a gray band under the horizon. A tile's pixels are
   passed on as they came, so a see-through PNG tile puts both kinds in one frame.
4. **Is a warning enough for zooming out?** `fetch` has no limit, as the owner settled. With levels 14 to
   18 at 720 × 1600, zoom 7 lists 572,405 tiles, and takes 0.15 s and about 120 MB. At 3840 × 2160, zoom 3
   lists 3.2 million, and takes 1.4 s and 600 MB.

### What was tried
All of it went through built callers that import the package, and was compared with new models.
- **Ground, stand-ins and `fetch`:** 11,700 frames against ray casting, with and without AVX-512. They
  had sides up to 16,384, tiles from 1 to 1,024 wide that were put and removed, zoom 0 to 24, tilt to 89.9,
  and the date line and the map's edges. About 140 differed by over 0.2% of their pixels or tiles, in ways
  that fit rounding: above zoom 21, or with a row halfway between two levels or at the haze's very end.
- **Pins:** 200 in each of those frames, half of them sticky, all placed to within 0.01 of a pixel. In
  111,000 moves of a thousandth of a pixel, at heights up to 16,384, no channel changed by more than 2.
- **The line:** 2,200 routes against ray casting, with walks, grids, circles, doubling back and legs from
  far behind the camera. No pixel's coverage was off by an eighth, and none was in the sky.
- **`ahead`:** 1,500 routes, with look-aheads up to 1,000, had exactly the list that fractions give.
- **Size:** routes of 100,000 points that stand still, jitter, shuttle, lap or cross the world took at
  most 0.7 s a frame, and 100,000 sticky pins took 18 ms. After 2,000 tiles were removed, their memory
  was back with the system within 5 s. It first rose by a quarter, from 421 MB to 528.
- README.md's example builds and runs as it's written.

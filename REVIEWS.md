# Reviews

## 2027-01-07, at d58448b
One bug, a minor one of speed. No wrong picture, wrong list or panic was found.

### Bug: on a small screen, a route more than doubles a frame's time
- **Input:** bench/route.stet's own 5,000-point city routes, at the default zoom, tilt and style, with
  the sizes in its `main` changed to `[(480, 854), (360, 640)]`. Set `STET_CORES=1` for one core.
- **Right answer:** an average of at most 2 times. NOTES.md says "A route at most doubles the time of a
  drive's average frame at street zoom", with no least size, and SPEC.md is for cheap phones.
- **What it did:** these are the averages, over three runs.

  | Route | 480 × 854, one core | Four cores | 360 × 640, one core | Four cores |
  |-|-|-|-|-|
  | 25 km of bending streets | 2.1 | 2.0 to 2.1 | 2.3 | 2.0 to 2.5 |
  | 50 km of a rough track | 2.5 | 2.1 to 2.3 | 2.8 | 2.6 to 2.7 |

  With a camera that moves at every frame, and tiles coming and going, those two take 2.3 to 2.9 times.
  At the demo's 540 × 960 they take 2.2 and 2.5 on one core. At 720 × 1600 the rule holds with the
  default camera. The slowest of these small frames averaged 1.3 ms on a server.

### For the owner to decide
1. **Should a sticky pin stay when it's behind the camera?** NOTES.md asks this too. At 720 × 1600 in
   London, with the default camera, a pickup 5 km off is in the bottom corner when the car heads 105
   degrees away from it, and is gone at 106. One straight behind goes at 1.38 km. So the driver loses it
   just when going the wrong way, and the app gets no place for a label.
2. **Should moved pins be spread out?** Sticky pins at [1000, 300] and [3000, 300] pixels from the car
   get the very same tip, and one hides the other.
3. **Are a frame's colors premultiplied by their alpha?** README.md offers laying the frame over another
   picture, and doesn't say. Over blank ground of 0, a pin of 0x80ff0000 gives 0x80800000, and the default
   haze gives 0x7a6d7175 halfway. That follows the rules, and is right if they're premultiplied. An app
   that takes them as a PNG's gets a dark red pin and a gray band under the horizon. A tile's pixels are
   passed on as they came, so a see-through PNG tile puts both kinds in one frame.
4. **Is a warning enough for zooming out?** `fetch` has no limit, as the owner settled. With levels 14 to
   18 at 720 × 1600, zoom 7 lists 572,405 tiles, and takes 0.15 s and about 120 MB. At 3840 × 2160, zoom 3
   lists 3.2 million, and takes 1.4 s and 600 MB.

### What was tried
All of it went through built callers that import the package, and was compared with new models.
- **Ground, stand-ins and `fetch`:** 11,700 frames against ray casting, with and without AVX-512. They
  had sides up to 16,384, tiles from 1 to 1,024 wide that were put and removed, zoom 0 to 24, tilt to 89.9,
  and the date line and the map's edges. About 140 differed by over 0.2% of their pixels or tiles, in ways
  that fit rounding: above zoom 21, or with a row halfway between two levels or at the haze's very end.
- **Pins:** 200 in each of those frames, half of them sticky, all placed to within 0.01 of a pixel. In
  111,000 moves of a thousandth of a pixel, at heights up to 16,384, no channel changed by more than 2.
- **The line:** 2,200 routes against ray casting, with walks, grids, circles, doubling back and legs from
  far behind the camera. No pixel's coverage was off by an eighth, and none was in the sky.
- **`ahead`:** 1,500 routes, with look-aheads up to 1,000, had exactly the list that fractions give.
- **Size:** routes of 100,000 points that stand still, jitter, shuttle, lap or cross the world took at
  most 0.7 s a frame, and 100,000 sticky pins took 18 ms. After 2,000 tiles were removed, their memory
  was back with the system within 5 s. It first rose by a quarter, from 421 MB to 528.
- README.md's example builds and runs as it's written.

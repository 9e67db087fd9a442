# Notes

## Open questions
- **Nearest to what?** The fetch list is ordered by the distance from the car to a tile's closest
  point. It could also have been from the camera, or to the tile's middle.
- **What is behind the camera?** Whatever isn't in front of the lens. The camera follows the car from
  above, so a pin just behind the car is still in front of the camera, and is shown.
- **Which tiles are wanted?** Exactly those that a pixel would be taken from, at its row's zoom level.
  Nothing is fetched ahead of a turn, and a coarser tile isn't fetched just to be a stand-in.
- **Should the fetch list have a limit?** It has none, since the spec asks for each wanted tile. With
  levels 10 to 18, a 1080 × 2400 frame at zoom 3 lists over 400,000 and takes about 90 MB. It could
  keep just the nearest, or rows that are far coarser than any level could want nothing.
- **Should a translucent pin or tile show what's under it?** It doesn't. Alpha is mixed like any other
  channel and ends up in the frame, so a half-clear pin is a half-clear hole in the map.
- **Is "only additions" meant from tile to tile too?** Pixels within a tile are reached by additions.
  Each tile that a row enters costs two divisions and some multiplications.
- **Should opaque and translucent tiles share memory?** They don't, so replacing 1,000 opaque tiles
  with translucent ones takes 441 MB and not 253. To share it, `remove` would have to move a tile, or
  every tile would take 4 bytes a pixel.

## Rules that must always hold
1. The map is where it should be: each pixel of ground shows the place that the camera sees there.
2. A missing tile is replaced by the finest coarser one that's available, at the correct position.
3. The fetch list names each wanted, missing tile exactly once, and no other.
4. The fetch list is nearest first.
5. A pin behind the camera never appears on screen.
6. A pin on screen stands upright, with its tip on its own place on the map.
7. No position, heading or set of tiles crashes a frame. Bad input is refused, and changes nothing.
8. A tile keeps its pixels until it's replaced or removed, whatever happens to the others.
9. A tile that's replaced or removed gives up its memory for the next one of its kind: with one alpha,
   or with an alpha that varies.

## Other rules
- A row takes the offered level nearest to `zoom - 1.5 * log2(depth)`, where the car's depth is 1. That's
  for tiles of 256 pixels, and it's one level coarser for each doubling of their size.
- A row that the haze hides completely wants no tiles. Haze is rounded to 256ths, so that happens short
  of `haze_end`: at depth 19 of the default 24, and never as near as a seventh of it.
- A finer tile never stands in for a coarser one. A coarser one does even if its level isn't offered.
- Of two tiles that are equally near, the coarser is fetched first. At the same level, it's the one that
  comes first on the screen, in reading order.
- The map wraps east to west. North and south of it the ground is blank, and no tiles are wanted.
- A position beyond about 85.05 degrees north or south is refused. Any finite longitude or heading is fine.
- A pixel takes the one texel under its middle, with no filtering.
- The field of view is fixed: the camera is as far from the car as the screen is tall.
- Pins shrink with distance, to no less than half their height, and never grow past it. Haze doesn't
  hide them, so a far pickup shows on the horizon. Nearer pins cover farther ones.
- A pin is shown once, the shorter way around the world, even if the map repeats on screen.
- The car itself isn't drawn.
- A removed tile's memory is kept for the next `put`. It's given back once three quarters of the
  tiles' memory is free.

# Notes

## Open questions
- **What's a short leg's length, in rule 23?** It's taken to be its line's longest extent on screen,
  rounded up to a whole pixel. A far leg that heads away can be wider than it's long.
- **May a pin's depth change in its last digit, when "depths and heights stay as they are"?** It's taken
  that it may, at a heading that's a multiple of 45 degrees. Rounding could give level pins different
  depths there, so that they'd swap as the map tilts, against rule 22. They have exactly the same depth.

## Rules that must always hold
1. The map is where it should be: each pixel of ground shows the place that the camera sees there.
2. A missing tile is replaced by the finest coarser one that's available, at the correct position.
3. The fetch list names each wanted, missing tile exactly once, and no other, so it has no limit.
   A tile is wanted if a pixel would be taken from it, at its row's level.
4. The fetch list is nearest first, by the distance from the car to a tile's closest point.
5. A pin behind the camera never appears on screen, even if it's sticky. Behind means not in front of
   the lens, so a pin just behind the car is shown.
6. A pin on screen stands upright, with its tip on its own place on the map, unless it's a sticky pin
   that's listed as moved.
7. No position, heading or set of tiles crashes a frame. Bad input is refused, and changes nothing.
8. A tile keeps its pixels until it's replaced or removed, whatever happens to the others.
9. A tile that's replaced or removed gives up its memory for the next one of its kind: with one alpha,
   or with an alpha that varies.
10. A pin never makes an opaque pixel see-through, whatever its color.
11. A pin with an alpha of 0 leaves the picture exactly as it would be without it.
12. A pin glides. Moving one over plain ground by a thousandth of a pixel, in any direction, changes no
    channel of any pixel by more than 2, at any pin height and at the screen's edges too. That's for a
    pin that keeps its size.
13. A pin that changes any pixel is in `frame.pins`, even if its tip is just above the screen.
14. A route's line is on its own places on the map and nowhere else: never in the sky, even where a leg
    passes behind the camera. Smoothing reaches no pixel whose middle is over 1.5 pixels from an edge.
15. Each tile that the route's stretch needs, and that's missing, is named exactly once across the fetch
    list and the ahead list.
16. Removing tiles outside the keep set changes neither that frame's picture nor its lists when it's
    drawn again.
17. A route never alters the fetch list, the drawn tiles or the pins shown.
18. A sticky pin that already fits is shown exactly as an ordinary one is.
19. A moved pin fits on the screen, if the screen is large enough for it.
20. Making a pin sticky moves no other pin, and changes no list or set of tiles.
21. If the tiles, sky, haze and blank ground are premultiplied, so is the frame: no pixel's red, green or
    blue is above its alpha, whatever the colors of the pins and the route.
22. Pins seen from straight above are stacked as they are at the slightest tilt.
23. A far leg keeps its strength at any slant. That's what its area on screen gives, to within a 16th,
    or 6 steps of color for each pixel of its length if that's more.

## Other rules
- A row goes from pixel to pixel by additions alone. It may divide on entering a tile.
- A row takes the offered level nearest to `zoom - 1.5 * log2(depth)`, where the car's depth is 1. That's
  for tiles of 256 pixels, and it's one level coarser for each doubling of their size.
- A row that the haze hides completely wants no tiles. Haze is rounded to 256ths, so that happens short
  of `haze_end`: at depth 19 of the default 24, and never as near as a seventh of it.
- Only a route fetches ahead of a turn. The fetch list has no coarser tile just to be a stand-in.
- A finer tile never stands in for a coarser one. A coarser one does even if its level isn't offered.
- Of two tiles that are equally near, the coarser is fetched first. At the same level, it's the one that
  comes first on the screen, in reading order.
- The map wraps east to west. North and south of it the ground is blank, and no tiles are wanted.
- A position beyond about 85.05 degrees north or south is refused. Any finite longitude or heading is fine.
- A pixel takes the one texel under its middle, with no filtering.
- A tile, sky, haze or blank ground that isn't premultiplied is neither refused nor converted.
- The field of view is fixed: the camera is as far from the car as the screen is tall.
- Pins shrink with distance, to no less than half their height, and never grow past it. Haze doesn't
  hide them, so a far pickup shows on the horizon. Nearer pins cover farther ones.
- A pin's alpha is how solid the whole pin is. Each of a pixel's four channels goes alpha/255 of the way
  from what was under it to what the pin would give with an alpha of 255, to within 2.
- A pin is shown once, the shorter way around the world, even if the map repeats on screen.
- A sticky pin counts as moved only if its tip is off its own place. So one that's already centered on a
  screen that's too small for it isn't moved.
- `Pin` and `ShownPin` may gain fields that have defaults.
- Moved pins aren't spread out, so several may land on one spot.
- A bad `route_width` is only refused when there's a route.
- A route's legs go the shorter way around the world, or west in a tie. Its line is shown once, on
  ground within half a world east or west of the car, and that includes blank ground off the map.
- The point that the progress names remains, so a finished route ends in a dot of the remaining color.
- A place on a tile's western or northern edge is in that tile, and a stretch includes both its ends.
  So going west or north, the next tile is needed just after the edge, and doesn't tie with one that's
  needed on it.
- The car itself isn't drawn.
- A removed tile's memory is kept for the next `put`. It's given back once three quarters of the
  tiles' memory is free. Tiles of the two kinds in rule 9 needn't share memory.

# Notes

## Rules that must always hold
The frame:
1. No position, heading or set of tiles crashes a frame. Bad input is refused, and changes nothing.
2. The map is where it should be: each pixel of ground shows the place that the camera sees there.
3. If the tiles, sky, haze and blank ground are premultiplied, so is the frame: no pixel's red, green or
   blue is above its alpha, whatever the colors of the pins and the route.

Tiles:

4. A missing tile is replaced by the finest coarser one that's held, at the correct position, even if
   that one's level isn't offered. A finer tile never stands in.
5. The fetch list names each wanted, missing tile exactly once, and no other. A tile is wanted if a pixel
   would be taken from it, at its row's level. The list is nearest first, by the distance from the car to
   a tile's closest point.
6. A tile keeps its pixels until it's replaced or removed, whatever happens to the others.
7. A tile that's replaced or removed gives up its memory for the next one of its kind: with one alpha,
   or with an alpha that varies. Memory is given back once three quarters of it is free.
8. Removing tiles outside the keep set changes neither that frame's picture nor its lists when it's
   drawn again.

Pins:

9. A pin behind the camera never appears on screen, even if it's sticky. Behind means not in front of
   the lens, so a pin just behind the car is shown.
10. A pin on screen stands upright, with its tip on its own place on the map, unless it's a sticky pin
    that's listed as moved.
11. A pin that changes any pixel is in `frame.pins`, even if its tip is just above the screen.
12. A pin's alpha is how solid the whole pin is. Each of a pixel's four channels goes alpha/255 of the way
    from what was under it to what a solid pin would give, to within 2. An opaque pixel stays exactly
    opaque, and an alpha of 0 leaves the picture exactly as it would be without the pin.
13. A pin glides. Moving one over plain ground by a thousandth of a pixel, in any direction, changes no
    channel of any pixel by more than 2, at any pin height and at the screen's edges too. That's for a
    pin that keeps its size.
14. Nearer pins cover farther ones, and pins seen from straight above are stacked as they are at the
    slightest tilt. Level pins have exactly the same depth.
15. A sticky pin that already fits is shown exactly as an ordinary one is. A moved one fits on the screen,
    if the screen is large enough for it.
16. Making a pin sticky moves no other pin, and changes no list or set of tiles.

Routes:

17. A route's line is on its own places on the map and nowhere else: never in the sky, even where a leg
    passes behind the camera. Smoothing reaches no pixel whose middle is over 1.5 pixels from an edge.
18. A far leg keeps its strength at any slant. That's what its area on screen gives, to within a 16th,
    or 6 steps of color for each pixel of its length if that's more. Its length is its longest extent on
    screen, rounded up to a whole pixel.
19. Each tile that the route's stretch needs, and that's missing, is named exactly once across the fetch
    list and the ahead list.
20. A route never alters the fetch list, the drawn tiles or the pins shown.

## Other rules
The view and the ground:
- The field of view is fixed: the camera is as far from the car as the screen is tall.
- The car itself isn't drawn.
- The map wraps east to west, so any finite longitude is fine. North and south of it, a position is
  refused, the ground is blank, and no tiles are wanted.
- A row takes the offered level nearest to `zoom - 1.5 * log2(depth)`. That's for tiles of 256 pixels,
  and it's one level coarser for each doubling of their size.
- A row may divide on entering a tile, though it goes from pixel to pixel by additions alone.
- A pixel takes the one texel under its middle, with no filtering.
- A row that the haze hides completely wants no tiles. Haze is rounded to 256ths, so that happens short
  of `haze_end`: at depth 19 of the default 24, and never as near as a seventh of it.
- Of two tiles that are equally near and at the same level, the one that comes first on the screen, in
  reading order, is fetched first.

Pins:
- Pins shrink with distance, to no less than half their height, and never grow past it. Haze doesn't
  hide them, so a far pickup shows on the horizon.
- A pin is shown once, the shorter way around the world, even if the map repeats on screen.

Routes:
- A bad `route_width` is only refused when there's a route.
- A leg that's as long either way around the world goes west. The line is shown once, on ground within
  half a world east or west of the car, and that includes blank ground off the map.
- The point that the progress names remains, so a finished route ends in a dot of the remaining color.
- A place on a tile's western or northern edge is in that tile, and a stretch includes both its ends.
  So going west or north, the next tile is needed just after the edge, and doesn't tie with one that's
  needed on it.

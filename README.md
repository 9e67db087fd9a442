# tiltmap

A Stet package that draws flat map tiles as a road view stretching to the horizon.

import ./grid { Position }

// The places are in tiles of level 3, east and south of the map's corner.
fn along(places: [(F64, F64)], progress: F64 = 0.0, look_ahead: F64 = 1000.0) -> Text {
  route = Route(places.map(((x, y)) => Position.on_map(x / 8.0, y / 8.0)))
  tiles_along(route, route.progress(progress), look_ahead, 3).map(id => "{id.x},{id.y}").join(" ")
}

test "a stretch has each tile that it goes through, when it first comes to it" {
  expect along([(0.5, 0.5), (2.5, 1.5), (2.5, 1.5), (0.5, 1.5)]) == "0,0 1,0 1,1 2,1 0,1"
  expect along([(0.5, 7.5), (6.5, 7.5)]) == "0,7 7,7 6,7"
}

test "a stretch starts at the progress, and is as long as the look-ahead" {
  corner = [(0.5, 0.5), (2.5, 0.5), (2.5, 4.5)]
  expect along(corner, 0.5, 0.0) == "1,0"
  expect along(corner, 0.5, 2.0) == "1,0 2,0 2,1"
  expect along(corner, 1.75, 9.0) == "2,3 2,4"
  expect along(corner, 2.0, 9.0) == "2,4"
}

test "a stretch that ends on an edge is in the tile to its east or south" {
  expect along([(1.5, 1.5), (4.0, 1.5)], look_ahead: 0.5) == "1,1 2,1"
  expect along([(1.5, 1.5), (1.5, 4.0)], look_ahead: 0.5) == "1,1 1,2"
  expect along([(1.5, 1.5), each((0.0, 1.5), (1.5, 0.0))], look_ahead: 0.5) == "1,1"
}

test "a stretch through a corner is in just the tile that the corner belongs to" {
  expect along([(0.5, 0.5), (3.5, 1.5)], look_ahead: 2.0) == "0,0 1,0 2,1"
  expect along([(1.5, 1.5), (0.5, 0.5)]) == "1,1 0,0"
  expect along([(0.5, 1.5), (1.5, 0.5)]) == "0,1 1,1 1,0"
  expect along([(1.5, 0.5), (0.5, 1.5)]) == "1,0 1,1 0,1"
}

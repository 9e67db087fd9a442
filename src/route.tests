import ./grid { world_size }

fn repeated(count: Int) -> Route { Route(List.filled(count, Position(0.0, 0.0))) }

test "a route has from 2 to 100,000 positions, which may repeat" {
  expect repeated(each(0, 1, 100_001)) fails :bad_position_count(_)
  expect repeated(2).leg_count() == 1
  expect repeated(100_000).leg_count() == 99_999
}

test "a leg goes the shorter way around the world, or west in a tie" {
  route = Route([0.875, 0.125, 0.625, 0.125].map(east => Position.on_map(east, 0.5)))
  expect [0, 1, 2].map(index => route.leg(index).east() / (world_size / 4)) == [1, -2, -2]
}

test "progress counts legs, from 0 to the route's end" {
  route = repeated(4)
  expect route.progress(0.0) == Progress { leg: 0, way: 0.0 }
  expect route.progress(2.25) == Progress { leg: 2, way: 0.25 }
  expect route.progress(3.0) == Progress { leg: 2, way: 1.0 }
  expect route.progress(each(-0.1, 3.1, F64.nan(), F64.infinity())) fails :bad_progress
}

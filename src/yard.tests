const small = Yard { width: 10, height: 8 }

test "the wall spots go once around the yard, clockwise" (yard: Yard) {
  spots = yard.wall_spots()
  expect Set.of(spots).size == 2 * (yard.width + yard.height) - 4
  expect spots.all(spot => yard.wall_at(spot) is not none)

  var walls = spots.filter_map(spot => yard.wall_at(spot))
  walls.dedup()
  expect walls == [:top, :right, :bottom, :left]
  for i in 1..spots.size { expect spots[i].distance_squared(spots[i - 1]) <= 2 }
}

test "corners and inner spots are on no wall" (yard: Yard) {
  inner = yard.inner_spots()
  expect inner.size == (yard.width - 1) * (yard.height - 1)
  expect inner.all(spot => yard.is_inside(spot) and yard.wall_at(spot) is none)
  expect yard.corners().all(spot => not yard.is_inside(spot) and yard.wall_at(spot) is none)
}

test "an image is as far behind a wall as the spot is in front of it" {
  spot = Spot { x: 3, y: 2 }
  expect small.image(spot, Tile {}) == spot
  expect small.image(spot, Tile { column: 1 }) == Spot { x: 17, y: 2 }
  expect small.image(spot, Tile { column: -1, row: 1 }) == Spot { x: -3, y: 14 }
  expect small.image(spot, Tile { column: 2, row: -2 }) == Spot { x: 23, y: -14 }
}

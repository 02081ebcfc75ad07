// The walled yard and its mirrored copies. Lengths are in squares, from the bottom left corner.

// The largest yard fills a sheet of A4. A smaller one than the smallest has no room for blockers.
pub type Side = Int where 8 <= it <= 16

pub data Yard { width: Side, height: Side }

// A point where two lines of the squared paper cross.
pub data Spot { x: Int, y: Int }

pub type Wall = left | right | bottom | top

// A mirrored copy of the yard, counted in whole yards from the real one.
pub data Tile { column: Int = 0, row: Int = 0 }

pub fn Spot.distance_squared(self, other: Spot) -> Int {
  (@x - other.x) * (@x - other.x) + (@y - other.y) * (@y - other.y)
}

pub fn Yard.corners(self) -> [Spot; 4] {
  [
    Spot { x: 0, y: 0 },
    Spot { x: @width, y: 0 },
    Spot { x: @width, y: @height },
    Spot { x: 0, y: @height },
  ]
}

pub fn Yard.is_inside(self, spot: Spot) -> Bool { 0 < spot.x < @width and 0 < spot.y < @height }

// A corner belongs to no wall.
pub fn Yard.wall_at(self, spot: Spot) -> Wall? {
  if 0 < spot.y < @height {
    if spot.x == 0 { return :left }
    if spot.x == @width { return :right }
  }

  if 0 < spot.x < @width {
    if spot.y == 0 { return :bottom }
    if spot.y == @height { return :top }
  }

  none
}

pub fn Yard.inner_spots(self) -> List<Spot> {
  var spots = List<Spot>()
  for y in 1..@height {
    for x in 1..@width { spots.push(Spot { x, y }) }
  }

  spots
}

// Lists the spots on the walls, clockwise from the top left corner.
pub fn Yard.wall_spots(self) -> List<Spot> {
  claim goes_clockwise(self, result)

  var spots = List<Spot>()
  for x in 1..@width { spots.push(Spot { x, y: @height }) }
  for y in reverse 1..@height { spots.push(Spot { x: @width, y }) }
  for x in reverse 1..@width { spots.push(Spot { x, y: 0 }) }
  for y in 1..@height { spots.push(Spot { x: 0, y }) }
  spots
}

// Returns where a spot appears in a mirrored copy of the yard.
pub fn Yard.image(self, spot: Spot, tile: Tile) -> Spot {
  claim result.x == reflected(spot.x, @width, tile.column)
  claim result.y == reflected(spot.y, @height, tile.row)

  Spot { x: mirrored(spot.x, @width, tile.column), y: mirrored(spot.y, @height, tile.row) }
}

// Every second copy is the other way around.
fn mirrored(position: Int, side: Side, copies: Int) -> Int {
  if copies % 2 == 0 { copies * side + position } else { (copies + 1) * side - position }
}

pub spec fn is_off_the_walls(yard: Yard, spot: Spot) -> Bool {
  1 <= spot.x <= yard.width - 1 and 1 <= spot.y <= yard.height - 1
}

// A corner doesn't count.
pub spec fn is_on_a_wall(yard: Yard, spot: Spot) -> Bool {
  ((spot.x == 0 or spot.x == yard.width) and 0 < spot.y < yard.height)
    or ((spot.y == 0 or spot.y == yard.height) and 0 < spot.x < yard.width)
}

// How far a spot on the walls is from the top left corner, going clockwise along them.
pub spec fn steps_clockwise(yard: Yard, spot: Spot) -> Int {
  steps = spot.x + (yard.height - spot.y)
  if spot.y == yard.height or spot.x == yard.width {
    steps
  } else {
    2 * (yard.width + yard.height) - steps
  }
}

pub spec fn goes_clockwise(yard: Yard, spots: [Spot]) -> Bool {
  every i in 0..spots.size {
    every j in 0..i {
      steps_clockwise(yard, spots[j]) < steps_clockwise(yard, spots[i])
    }
  }
}

// Where a position appears along one axis, this many copies away.
pub spec fn reflected(position: Int, side: Int, copies: Int) -> Int {
  copies * side + (if copies % 2 == 0 { position } else { side - position })
}

// Copy 0 is the real yard, and each copy mirrors its neighbor in the wall that they share.
pub proof fn neighbors_are_mirror_images(position: Int, side: Side, copies: Int) {
  claim reflected(position, side, 0) == position
  claim reflected(position, side, copies) + reflected(position, side, copies + 1)
    == 2 * (copies + 1) * side
}

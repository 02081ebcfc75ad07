// The course that a shot takes through an empty yard, in exact fractions.
//
// Time is counted so that a shot leaves the shooter at 0, and reaches its aim at 1.

import ./fraction { Fraction }
import ./yard { Spot, Tile, Wall, Yard }

// How far a shot moves in one unit of time. It's never square on to a wall.
pub data Heading { x: Int, y: Int } where x != 0 and y != 0

pub data Point { x: Fraction, y: Fraction }

// A straight stretch of a course, from the shooter or a bounce to the next wall.
pub data Leg {
  source: Spot,  // Where the shot seems to have been fired from: a mirror image of the shooter.
  heading: Heading,
  start: Fraction,
  end: Fraction,
  wall: Wall,  // The wall that it ends on.
  tile: Tile,  // The mirrored copy that the shot would be in by now, had it gone straight on.
}

pub fn is_slanted(shooter: Spot, aim: Spot) -> Bool { aim.x != shooter.x and aim.y != shooter.y }

// Returns a shot's legs, as far as the wall after its last bounce. A shot into a corner bounces off
// one wall and at once off the other.
pub fn plot(yard: Yard, shooter: Spot, aim: Spot, bounces: Size) -> List<Leg> {
  require yard.is_inside(shooter), is_slanted(shooter, aim)

  heading = Heading { x: aim.x - shooter.x, y: aim.y - shooter.y }
  var legs: List<Leg> = [run_to_wall(yard, shooter, heading, Fraction(0), Tile {})]
  for done in 0..bounces { legs.push(bounce(yard, legs[done])) }
  legs
}

fn run_to_wall(yard: Yard, source: Spot, heading: Heading, start: Fraction, tile: Tile) -> Leg {
  across = Fraction((if heading.x > 0 { yard.width } else { 0 }) - source.x, heading.x)
  up_or_down = Fraction((if heading.y > 0 { yard.height } else { 0 }) - source.y, heading.y)
  if across.is_below(up_or_down) {
    wall: Wall = if heading.x > 0 { :right } else { :left }
    Leg { source, heading, start, end: across, wall, tile }
  } else {
    wall: Wall = if heading.y > 0 { :top } else { :bottom }
    Leg { source, heading, start, end: up_or_down, wall, tile }
  }
}

// Returns the leg that follows this one, by reflecting its source and its heading in the wall.
fn bounce(yard: Yard, leg: Leg) -> Leg {
  var source = leg.source, heading = leg.heading, tile = leg.tile
  match leg.wall {
    :left | :right => {
      source.x = (if leg.wall is :right { 2 * yard.width } else { 0 }) - source.x
      tile.column += onward(tile.column, heading.x)
      heading.x = -heading.x
    }
    :bottom | :top => {
      source.y = (if leg.wall is :top { 2 * yard.height } else { 0 }) - source.y
      tile.row += onward(tile.row, heading.y)
      heading.y = -heading.y
    }
  }

  run_to_wall(yard, source, heading, leg.end, tile)
}

// Returns the step to the next mirrored copy. In every second one, the shot runs the other way.
fn onward(copies: Int, speed: Int) -> Int {
  if (copies % 2 == 0) == (speed > 0) { 1 } else { -1 }
}

// Returns where the shot is at this time. Past the leg's end, the line goes straight on.
pub fn Leg.point_at(self, time: Fraction) -> Point {
  Point {
    x: Fraction(@source.x * time.bottom + @heading.x * time.top, time.bottom),
    y: Fraction(@source.y * time.bottom + @heading.y * time.top, time.bottom),
  }
}

// Returns the time at which the leg comes nearest to a spot.
pub fn Leg.nearest_time(self, spot: Spot) -> Fraction {
  along = (spot.x - @source.x) * @heading.x + (spot.y - @source.y) * @heading.y
  foot = Fraction(along, @heading.x * @heading.x + @heading.y * @heading.y)
  if foot.is_below(@start) { @start } else if @end.is_below(foot) { @end } else { foot }
}

// Returns the square of the least distance from the leg to a spot.
pub fn Leg.gap_squared(self, spot: Spot) -> Fraction {
  time = @nearest_time(spot)
  x = (@source.x - spot.x) * time.bottom + @heading.x * time.top
  y = (@source.y - spot.y) * time.bottom + @heading.y * time.top
  Fraction(x * x + y * y, time.bottom * time.bottom)
}

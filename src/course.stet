// The course that a shot takes through an empty yard, in exact fractions.
//
// Time is counted so that a shot leaves the shooter at 0, and reaches its aim at 1.

import ./fraction { Fraction }
import ./yard { Spot, Tile, Wall, Yard, is_off_the_walls, is_on_a_wall, reflected }

// How far a shot moves in one unit of time. It's never square on to a wall.
pub data Heading { x: Int, y: Int } where x != 0 and y != 0

pub data Point { x: Fraction, y: Fraction }

// A straight stretch of a course, from the shooter or a bounce to the next wall.
pub data Leg {
  source: Spot,  // Where the shot seems to have been fired from: a mirror image of the shooter.
  heading: Heading,
  start: Fraction,
  end: Fraction,
  wall: Wall,  // The wall that it ends on.
  tile: Tile,  // The mirrored copy that the shot would be in by now, had it gone straight on.
}

pub fn is_slanted(shooter: Spot, aim: Spot) -> Bool { aim.x != shooter.x and aim.y != shooter.y }

// Returns a shot's legs, as far as the wall after its last bounce. A shot into a corner bounces off
// one wall and at once off the other.
pub fn plot(yard: Yard, shooter: Spot, aim: Spot, bounces: Size) -> List<Leg> {
  require yard.is_inside(shooter), is_slanted(shooter, aim)

  claim is_course(yard, shooter, aim, result) and result.size == bounces + 1
  claim every leg in result { unfolds_straight(yard, shooter, aim, leg) }

  heading = Heading { x: aim.x - shooter.x, y: aim.y - shooter.y }
  var legs: List<Leg> = [run_to_wall(yard, shooter, heading, Fraction(0), Tile {})]
  for done in 0..bounces { legs.push(bounce(yard, legs[done])) }

  legs
}

fn run_to_wall(yard: Yard, source: Spot, heading: Heading, start: Fraction, tile: Tile) -> Leg {
  claim result.source == source and result.heading == heading
  claim result.start == start and result.tile == tile
  claim if is_in_yard(yard, result, start) { runs_to_wall(yard, result) }

  across = Fraction((if heading.x > 0 { yard.width } else { 0 }) - source.x, heading.x)
  up_or_down = Fraction((if heading.y > 0 { yard.height } else { 0 }) - source.y, heading.y)
  proof stays_between_walls(source.y, heading.y, yard.height, start, across, up_or_down)
  proof stays_between_walls(source.x, heading.x, yard.width, start, up_or_down, across)
  if across.is_below(up_or_down) {
    wall: Wall = if heading.x > 0 { :right } else { :left }
    Leg { source, heading, start, end: across, wall, tile }
  } else {
    wall: Wall = if heading.y > 0 { :top } else { :bottom }
    Leg { source, heading, start, end: up_or_down, wall, tile }
  }
}

// Returns the leg that follows this one, by reflecting its source and its heading in the wall.
fn bounce(yard: Yard, leg: Leg) -> Leg {
  proved require runs_to_wall(yard, leg)

  claim is_bounce(leg, result) and runs_to_wall(yard, result)
  claim unfolded_line(yard, result) == unfolded_line(yard, leg)

  var source = leg.source, heading = leg.heading, tile = leg.tile
  match leg.wall {
    :left | :right => {
      source.x = (if leg.wall is :right { 2 * yard.width } else { 0 }) - source.x
      tile.column += onward(tile.column, heading.x)
      heading.x = -heading.x
    }
    :bottom | :top => {
      source.y = (if leg.wall is :top { 2 * yard.height } else { 0 }) - source.y
      tile.row += onward(tile.row, heading.y)
      heading.y = -heading.y
    }
  }

  run_to_wall(yard, source, heading, leg.end, tile)
}

// Returns the step to the next mirrored copy. In every second one, the shot runs the other way.
fn onward(copies: Int, speed: Int) -> Int {
  if (copies % 2 == 0) == (speed > 0) { 1 } else { -1 }
}

// Returns where the shot is at this time. Past the leg's end, the line goes straight on.
pub fn Leg.point_at(self, time: Fraction) -> Point {
  claim result.x.top == x_at(self, time) and result.x.bottom == time.bottom
  claim result.y.top == y_at(self, time) and result.y.bottom == time.bottom

  Point {
    x: Fraction(@source.x * time.bottom + @heading.x * time.top, time.bottom),
    y: Fraction(@source.y * time.bottom + @heading.y * time.top, time.bottom),
  }
}

// Whether the leg meets its wall where two lines of the squared paper cross.
pub fn Leg.ends_on_grid(self) -> Bool {
  claim result == ends_at_a_crossing(self)

  point = @point_at(@end)
  point.x.is_whole() and point.y.is_whole()
}

// Returns the time at which the leg comes nearest to a spot.
pub fn Leg.nearest_time(self, spot: Spot) -> Fraction {
  claim if is_no_later(@start, @end) { is_during(self, result) }
  claim every time: Fraction {
    if is_during(self, time) { is_no_nearer(self, spot, time, result) }
  } by {
    distance_grows_from_foot(self, spot, time, result)
  }

  along = (spot.x - @source.x) * @heading.x + (spot.y - @source.y) * @heading.y
  foot = Fraction(along, @heading.x * @heading.x + @heading.y * @heading.y)
  if foot.is_below(@start) { @start } else if @end.is_below(foot) { @end } else { foot }
}

// Returns the square of the least distance from the leg to a spot.
pub fn Leg.gap_squared(self, spot: Spot) -> Fraction {
  claim result.top == distance_squared_at(self, spot, @nearest_time(spot))
  claim result.bottom == @nearest_time(spot).bottom * @nearest_time(spot).bottom

  time = @nearest_time(spot)
  x = (@source.x - spot.x) * time.bottom + @heading.x * time.top
  y = (@source.y - spot.y) * time.bottom + @heading.y * time.top
  Fraction(x * x + y * y, time.bottom * time.bottom)
}

// Where the shot is at a time, multiplied by that time's denominator.
pub spec fn x_at(leg: Leg, time: Fraction) -> Int {
  leg.source.x * time.bottom + leg.heading.x * time.top
}

pub spec fn y_at(leg: Leg, time: Fraction) -> Int {
  leg.source.y * time.bottom + leg.heading.y * time.top
}

pub spec fn is_no_later(a: Fraction, b: Fraction) -> Bool { a.top * b.bottom <= b.top * a.bottom }

// The legs start at the shooter, head for the aim, and each bounces off the wall that ends the
// last.
pub spec fn is_course(yard: Yard, shooter: Spot, aim: Spot, legs: [Leg]) -> Bool {
  legs.size > 0
    and legs[0].source == shooter
    and legs[0].start.top == 0
    and legs[0].heading.x == aim.x - shooter.x
    and legs[0].heading.y == aim.y - shooter.y
    and every leg in legs { runs_to_wall(yard, leg) }
    and every i in 1..legs.size { is_bounce(legs[i - 1], legs[i]) }
}

pub spec fn is_in_yard(yard: Yard, leg: Leg, time: Fraction) -> Bool {
  0 <= x_at(leg, time) <= yard.width * time.bottom
    and 0 <= y_at(leg, time) <= yard.height * time.bottom
}

// The leg goes forward inside the yard, and ends by running into the wall that it names.
pub spec fn runs_to_wall(yard: Yard, leg: Leg) -> Bool {
  is_no_later(leg.start, leg.end)
    and is_in_yard(yard, leg, leg.start)
    and is_in_yard(yard, leg, leg.end)
    and match leg.wall {
      :left => leg.heading.x < 0 and x_at(leg, leg.end) == 0
      :right => leg.heading.x > 0 and x_at(leg, leg.end) == yard.width * leg.end.bottom
      :bottom => leg.heading.y < 0 and y_at(leg, leg.end) == 0
      :top => leg.heading.y > 0 and y_at(leg, leg.end) == yard.height * leg.end.bottom
    }
}

// The shot leaves from where it came in, as fast along the wall and as fast away from it.
pub spec fn is_bounce(coming: Leg, going: Leg) -> Bool {
  going.start == coming.end
    and x_at(going, going.start) == x_at(coming, coming.end)
    and y_at(going, going.start) == y_at(coming, coming.end)
    and if coming.wall is :left | :right {
      going.heading.x == -coming.heading.x and going.heading.y == coming.heading.y
    } else {
      going.heading.x == coming.heading.x and going.heading.y == -coming.heading.y
    }
}

// Seen in its mirrored copy, the leg's line is at the shooter at time 0, and at the aim at time 1.
pub spec fn unfolds_straight(yard: Yard, shooter: Spot, aim: Spot, leg: Leg) -> Bool {
  unfolded_line(yard, leg) == (shooter.x, shooter.y, aim.x, aim.y)
}

pub spec fn unfolded_line(yard: Yard, leg: Leg) -> (Int, Int, Int, Int) {
  (
    reflected(leg.source.x, yard.width, leg.tile.column),
    reflected(leg.source.y, yard.height, leg.tile.row),
    reflected(leg.source.x + leg.heading.x, yard.width, leg.tile.column),
    reflected(leg.source.y + leg.heading.y, yard.height, leg.tile.row),
  )
}

// Along one axis, a shot that starts between the walls stays there until it reaches the one ahead.
proof fn stays_between_walls(
  source: Int,
  speed: Int,
  side: Int,
  start: Fraction,
  time: Fraction,
  arrival: Fraction,
) {
  require speed != 0
  require source * arrival.bottom + speed * arrival.top
    == (if speed > 0 { side } else { 0 }) * arrival.bottom

  claim if 0 <= source * start.bottom + speed * start.top <= side * start.bottom
      and is_no_later(start, time)
      and is_no_later(time, arrival) {
    0 <= source * time.bottom + speed * time.top <= side * time.bottom
  }
}

pub spec fn is_during(leg: Leg, time: Fraction) -> Bool {
  is_no_later(leg.start, time) and is_no_later(time, leg.end)
}

pub spec fn stays_in_yard(yard: Yard, leg: Leg) -> Bool {
  every time: Fraction {
    if is_during(leg, time) { is_in_yard(yard, leg, time) }
  }
}

// A leg whose ends are in the yard doesn't leave it between them.
proof fn ends_keep_it_in(yard: Yard, leg: Leg) {
  about stays_in_yard(yard, leg)
  claim if runs_to_wall(yard, leg) { stays_in_yard(yard, leg) }

  prove every time: Fraction {
    if runs_to_wall(yard, leg) and is_during(leg, time) { is_in_yard(yard, leg, time) }
  } by {
    stays_between_ends(leg.source.x, leg.heading.x, yard.width, leg.start, time, leg.end)
    stays_between_ends(leg.source.y, leg.heading.y, yard.height, leg.start, time, leg.end)
  }
}

proof fn stays_between_ends(
  source: Int,
  speed: Int,
  side: Int,
  start: Fraction,
  time: Fraction,
  end: Fraction,
) {
  require is_no_later(start, time), is_no_later(time, end)
  require 0 <= source * start.bottom + speed * start.top <= side * start.bottom
  require 0 <= source * end.bottom + speed * end.top <= side * end.bottom

  claim 0 <= source * time.bottom + speed * time.top <= side * time.bottom
}

pub spec fn ends_at(leg: Leg, spot: Spot) -> Bool {
  x_at(leg, leg.end) == spot.x * leg.end.bottom and y_at(leg, leg.end) == spot.y * leg.end.bottom
}

pub spec fn ends_at_a_crossing(leg: Leg) -> Bool {
  x_at(leg, leg.end) % leg.end.bottom == 0 and y_at(leg, leg.end) % leg.end.bottom == 0
}

pub proof fn first_wall_is_the_aim(yard: Yard, shooter: Spot, aim: Spot, legs: [Leg]) {
  require is_off_the_walls(yard, shooter),
    is_on_a_wall(yard, aim),
    is_course(yard, shooter, aim, legs)

  claim ends_at(legs[0], aim)

  prove runs_to_wall(yard, legs[0])
}

// This is multiplied by the square of the time's denominator.
pub spec fn distance_squared_at(leg: Leg, spot: Spot, time: Fraction) -> Int {
  x = x_at(leg, time) - spot.x * time.bottom
  y = y_at(leg, time) - spot.y * time.bottom
  x * x + y * y
}

pub spec fn is_no_nearer(leg: Leg, spot: Spot, time: Fraction, other: Fraction) -> Bool {
  distance_squared_at(leg, spot, time) * (other.bottom * other.bottom)
    >= distance_squared_at(leg, spot, other) * (time.bottom * time.bottom)
}

// This is negative while the shot is closing on the spot, and positive once it has passed it.
spec fn recession(leg: Leg, spot: Spot, time: Fraction) -> Int {
  (leg.heading.x * leg.heading.x + leg.heading.y * leg.heading.y) * time.top
    - ((spot.x - leg.source.x) * leg.heading.x + (spot.y - leg.source.y) * leg.heading.y)
      * time.bottom
}

// A shot only gets farther from a spot on either side of the foot of the perpendicular.
proof fn distance_grows_from_foot(leg: Leg, spot: Spot, time: Fraction, near: Fraction) {
  claim if (recession(leg, spot, near) <= 0 or is_no_later(near, time))
      and (recession(leg, spot, near) >= 0 or is_no_later(time, near)) {
    is_no_nearer(leg, spot, time, near)
  }

  later = time.top * near.bottom - near.top * time.bottom
  speed_squared = leg.heading.x * leg.heading.x + leg.heading.y * leg.heading.y
  prove distance_squared_at(leg, spot, time) * (near.bottom * near.bottom)
      - distance_squared_at(leg, spot, near) * (time.bottom * time.bottom)
    == speed_squared * (later * later) + 2 * time.bottom * (later * recession(leg, spot, near))
}

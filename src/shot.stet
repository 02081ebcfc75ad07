// What becomes of a shot among the marbles, and whether a pupil could tell with a pencil and ruler.

import ./course {
  Leg, distance_squared_at, ends_at_a_crossing, is_course, is_during, is_no_later, is_no_nearer,
  unfolds_straight,
}
import ./fraction { Fraction }
import ./yard { Spot, Yard }

// A marble's radius is 1/2 of a square. A shot has to pass 1/4 of a square inside or outside its
// edge, and 1/2 of a square from a corner. These are the squares of the distances that follow.
const plain_hit = Fraction(1, 16)
const plain_miss = Fraction(9, 16)
const corner_room = Fraction(1, 4)

// A slip of the pencil at the aim grows with the length of the shot. At ten times the distance to
// the aim, a slip of 1/4 mm has used up the margin of 1/4 of a square.
const longest_time = Fraction(10)

pub data Scene { yard: Yard, shooter: Spot, target: Spot, blockers: List<Spot>, bounces: Size }

pub type Ending =
  | scored         // It reached the target after the stated number of bounces.
  | blocked(Spot)  // It was stopped by this blocker.
  | too_soon       // It reached the target after fewer bounces.
  | missed         // It reached the wall after its last bounce.
  | unfair(Flaw)   // It can't be offered to a pupil.

pub type Flaw = near_corner | too_long | too_close

// The legs go as far as the one on which the shot ends.
pub data Shot { aim: Spot, legs: List<Leg>, ending: Ending }

pub type Pass = hit | miss | too_close

pub fn pass(leg: Leg, marble: Spot) -> Pass {
  claim if result is :hit and is_no_later(leg.start, leg.end) { plainly_hits(leg, marble) }
  claim if result is :miss { plainly_misses(leg, marble) }

  proof nearest_decides(leg, marble, leg.nearest_time(marble), 3)
  gap = leg.gap_squared(marble)
  if not plain_hit.is_below(gap) {
    :hit
  } else if not gap.is_below(plain_miss) {
    :miss
  } else {
    :too_close
  }
}

fn clears_corners(yard: Yard, leg: Leg) -> Bool {
  claim if result { keeps_from_corners(yard, leg) }

  yard.corners().all(corner => clears(leg, corner))
}

fn clears(leg: Leg, corner: Spot) -> Bool {
  claim if result { keeps_away(leg, corner, 2) }

  proof nearest_decides(leg, corner, leg.nearest_time(corner), 2)
  not leg.gap_squared(corner).is_below(corner_room)
}

pub fn follow(scene: Scene, aim: Spot) -> Shot {
  require scene.yard.is_inside(scene.shooter), course.is_slanted(scene.shooter, aim)

  claim result.aim == aim and is_true_account(scene, result)
  claim if result.ending is not :unfair(_) { can_be_ruled_in_full(scene, aim) }

  // These look at the whole course, since a pupil may rule it all before looking at the marbles.
  legs = course.plot(scene.yard, scene.shooter, aim, scene.bounces)
  if not legs.all(leg => clears_corners(scene.yard, leg)) {
    return Shot { aim, legs, ending: :unfair(:near_corner) }
  }

  if longest_time.is_below(legs[scene.bounces].end) {
    return Shot { aim, legs, ending: :unfair(:too_long) }
  }

  for bounces, leg in legs {
    if ending_on(scene, leg, bounces) is some(ending) {
      return Shot { aim, legs: copy legs[..bounces + 1], ending }
    }
  }

  Shot { aim, legs, ending: :missed }
}

// Whether all of the shot's bounces are where grid lines cross, even if a marble stops it sooner.
pub fn bounces_on_grid(scene: Scene, aim: Spot) -> Bool {
  require scene.yard.is_inside(scene.shooter), course.is_slanted(scene.shooter, aim)

  claim if result {
    can_be_counted(scene.yard, scene.shooter, aim, scene.bounces)
  }

  legs = course.plot(scene.yard, scene.shooter, aim, scene.bounces)
  legs[..scene.bounces].all(leg => leg.ends_on_grid())
}

// Returns none if the leg plainly misses every marble.
fn ending_on(scene: Scene, leg: Leg, bounces: Size) -> Ending? {
  proved require is_no_later(leg.start, leg.end)

  claim match result {
    none => misses_all(scene, leg)
    some(:scored) => stops_at(scene, leg, scene.target) and bounces == scene.bounces
    some(:too_soon) => stops_at(scene, leg, scene.target) and bounces != scene.bounces
    some(:blocked(blocker)) => stops_at(scene, leg, blocker) and scene.blockers.has(blocker)
    some(:missed) => false
    some(:unfair(_)) => true
  }

  at_target = pass(leg, scene.target)
  if at_target is :too_close or scene.blockers.any(blocker => pass(leg, blocker) is :too_close) {
    return :unfair(:too_close)
  }

  if first_hit(leg, scene.blockers) is some(blocker) {
    target_is_first = progress(leg, scene.target) < progress(leg, blocker)
    if not (at_target is :hit and target_is_first) { return :blocked(blocker) }
  }

  if at_target is :miss { none } else if bounces == scene.bounces { :scored } else { :too_soon }
}

fn first_hit(leg: Leg, marbles: [Spot]) -> Spot? {
  marbles.filter(marble => pass(leg, marble) is :hit).min_by(marble => progress(leg, marble))
}

// Grows in the direction of the leg. Of two marbles that a leg hits, it touches first the one that
// it draws level with first, as contact.stet proves.
fn progress(leg: Leg, marble: Spot) -> Int { marble.x * leg.heading.x + marble.y * leg.heading.y }

// A shot that isn't called unfair follows its course clear of the corners, plainly misses every
// marble until its last leg, and there ends as it says.
pub spec fn is_true_account(scene: Scene, shot: Shot) -> Bool {
  if shot.ending is :unfair(_) { return true }
  if not is_course(scene.yard, scene.shooter, shot.aim, shot.legs) { return false }

  bounces = shot.legs.size - 1
  last = shot.legs[bounces]
  every leg in shot.legs { unfolds_straight(scene.yard, scene.shooter, shot.aim, leg) }
    and every leg in shot.legs { keeps_from_corners(scene.yard, leg) }
    and every i in 0..bounces { misses_all(scene, shot.legs[i]) }
    and match shot.ending {
      :scored => bounces == scene.bounces and stops_at(scene, last, scene.target)
      :too_soon => bounces < scene.bounces and stops_at(scene, last, scene.target)
      :blocked(blocker) =>
        bounces <= scene.bounces and scene.blockers.has(blocker) and stops_at(scene, last, blocker)
      :missed => bounces == scene.bounces and misses_all(scene, last)
      :unfair(_) => true
    }
}

// Even past the marble that stops it, as far as the wall after its last bounce, the shot's course
// keeps clear of the corners and is at most ten times as long as the way to its aim.
pub spec fn can_be_ruled_in_full(scene: Scene, aim: Spot) -> Bool {
  any legs: List<Leg> {
    is_course(scene.yard, scene.shooter, aim, legs)
      and legs.size == scene.bounces + 1
      and legs[scene.bounces].end.top <= 10 * legs[scene.bounces].end.bottom
      and every leg in legs { keeps_from_corners(scene.yard, leg) }
  }
}

// In an empty yard, the shot makes this many bounces where grid lines cross.
pub spec fn can_be_counted(yard: Yard, shooter: Spot, aim: Spot, bounces: Int) -> Bool {
  any legs: List<Leg> {
    is_course(yard, shooter, aim, legs)
      and legs.size == bounces + 1
      and every i in 0..bounces { ends_at_a_crossing(legs[i]) }
  }
}

pub spec fn misses_all(scene: Scene, leg: Leg) -> Bool {
  plainly_misses(leg, scene.target)
    and every blocker in scene.blockers { plainly_misses(leg, blocker) }
}

pub spec fn stops_at(scene: Scene, leg: Leg, marble: Spot) -> Bool {
  plainly_hits(leg, marble)
    and is_out_of_the_way(leg, scene.target, marble)
    and every blocker in scene.blockers { is_out_of_the_way(leg, blocker, marble) }
}

// The leg plainly misses the other marble, or else plainly hits it, but no sooner than this one.
pub spec fn is_out_of_the_way(leg: Leg, other: Spot, marble: Spot) -> Bool {
  ahead = (other.x - marble.x) * leg.heading.x + (other.y - marble.y) * leg.heading.y
  plainly_misses(leg, other) or (plainly_hits(leg, other) and ahead >= 0)
}

// No point of the leg is nearer to the spot than this many quarters of a square.
pub spec fn keeps_away(leg: Leg, spot: Spot, quarters: Int) -> Bool {
  every time: Fraction {
    if is_during(leg, time) {
      16 * distance_squared_at(leg, spot, time) >= quarters * quarters * (time.bottom * time.bottom)
    }
  }
}

pub spec fn plainly_misses(leg: Leg, marble: Spot) -> Bool { keeps_away(leg, marble, 3) }

pub spec fn plainly_hits(leg: Leg, marble: Spot) -> Bool {
  any time: Fraction { is_during(leg, time) and is_well_inside(leg, marble, time) }
}

// The shot is within a quarter of a square of the marble's center.
pub spec fn is_well_inside(leg: Leg, marble: Spot, time: Fraction) -> Bool {
  16 * distance_squared_at(leg, marble, time) <= time.bottom * time.bottom
}

pub spec fn keeps_from_corners(yard: Yard, leg: Leg) -> Bool {
  keeps_away(leg, Spot { x: 0, y: 0 }, 2)
    and keeps_away(leg, Spot { x: yard.width, y: 0 }, 2)
    and keeps_away(leg, Spot { x: 0, y: yard.height }, 2)
    and keeps_away(leg, Spot { x: yard.width, y: yard.height }, 2)
}

// If a leg's nearest point is far enough from a spot, then all of its points are.
proof fn nearest_decides(leg: Leg, spot: Spot, near: Fraction, quarters: Int) {
  require every time: Fraction {
    if is_during(leg, time) { is_no_nearer(leg, spot, time, near) }
  }

  claim if 16 * distance_squared_at(leg, spot, near)
      >= quarters * quarters * (near.bottom * near.bottom) {
    keeps_away(leg, spot, quarters)
  }
}

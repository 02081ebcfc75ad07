// A shot is judged by the order of the marbles' centers. This proves that it touches them in that
// order too.

import ./course { Leg, distance_squared_at, is_during, is_no_later, x_at, y_at }
import ./fraction { Fraction }
import ./shot { Scene, Shot, is_out_of_the_way, is_true_account, is_well_inside }
import ./yard { Spot }

// On its last leg, the shot gets to the marble that it's said to end on before it nears another.
pub spec fn touches_no_other_first(scene: Scene, fired: Shot) -> Bool {
  last = fired.legs.last() else return false
  match fired.ending {
    :scored => every other in scene.blockers { is_reached_before(last, scene.target, other) }
    :blocked(blocker) => is_reached_before(last, blocker, scene.target)
      and every other in scene.blockers {
        if other != blocker { is_reached_before(last, blocker, other) }
      }
    else => false
  }
}

// Up to any time when the leg is well inside the marble, it has plainly missed the other one.
pub spec fn is_reached_before(leg: Leg, marble: Spot, other: Spot) -> Bool {
  every arrival: Fraction {
    every time: Fraction {
      if is_well_inside(leg, marble, arrival)
          and is_during(leg, time)
          and is_no_later(time, arrival) {
        is_well_outside(leg, other, time)
      }
    }
  }
}

// The shot is at least three quarters of a square from the marble's center.
pub spec fn is_well_outside(leg: Leg, marble: Spot, time: Fraction) -> Bool {
  16 * distance_squared_at(leg, marble, time) >= 9 * (time.bottom * time.bottom)
}

pub proof fn ends_on_first_marble(scene: Scene, fired: Shot) {
  require is_true_account(scene, fired), fired.ending is :scored | :blocked(_)
  require not scene.blockers.has(scene.target)

  claim touches_no_other_first(scene, fired)

  last = fired.legs[fired.legs.size - 1]
  marble = if fired.ending is :blocked(blocker) { blocker } else { scene.target }
  centers_give_the_order(last, marble, scene.target)

  // The same goes for each blocker.
  prove every other in scene.blockers {
    if other != marble { is_reached_before(last, marble, other) }
  } by {
    // A blocker that the leg also hits has its center farther on, so it's touched later.
    centers_give_the_order(last, marble, other)
  }
}

proof fn centers_give_the_order(leg: Leg, marble: Spot, other: Spot) {
  claim if other != marble and is_out_of_the_way(leg, other, marble) {
    is_reached_before(leg, marble, other)
  }

  ahead = (other.x - marble.x) * leg.heading.x + (other.y - marble.y) * leg.heading.y
  prove every arrival: Fraction {
    every time: Fraction {
      if other != marble
          and ahead >= 0
          and is_well_inside(leg, marble, arrival)
          and is_no_later(time, arrival) {
        is_well_outside(leg, other, time)
      }
    }
  } by {
    stays_short(leg, marble, other, arrival, time)
  }
}

// Measure along the step from the marble's center to the other's, which is a square or longer.
proof fn stays_short(leg: Leg, marble: Spot, other: Spot, arrival: Fraction, time: Fraction) {
  require other != marble, is_well_inside(leg, marble, arrival), is_no_later(time, arrival)
  require (other.x - marble.x) * leg.heading.x + (other.y - marble.y) * leg.heading.y >= 0

  claim is_well_outside(leg, other, time)

  (dx, dy) = (other.x - marble.x, other.y - marble.y)

  // On arrival, the shot is at most a quarter of the way along.
  (ax, ay) =
    (x_at(leg, arrival) - marble.x * arrival.bottom, y_at(leg, arrival) - marble.y * arrival.bottom)
  within_a_quarter(dx, dy, ax, ay, arrival.bottom)

  // It was no farther along at any earlier time.
  at_firing = dx * (leg.source.x - marble.x) + dy * (leg.source.y - marble.y)
  speed = dx * leg.heading.x + dy * leg.heading.y
  was_no_farther(at_firing, speed, dx * dx + dy * dy, time, arrival)

  // So it was still three quarters short of the other center.
  (x, y) = (x_at(leg, time) - other.x * time.bottom, y_at(leg, time) - other.y * time.bottom)
  three_quarters_short(dx, dy, x, y, time.bottom)
}

// Here and below, x and y are multiplied by `scale`.
proof fn within_a_quarter(dx: Int, dy: Int, x: Int, y: Int, scale: Int) {
  require scale > 0, dx != 0 or dy != 0, 16 * (x * x + y * y) <= scale * scale
  claim 4 * (dx * x + dy * y) <= (dx * dx + dy * dy) * scale

  (u, v) = (dx * scale - 4 * x, dy * scale - 4 * y)
  prove u * u + v * v >= 0
}

proof fn three_quarters_short(dx: Int, dy: Int, x: Int, y: Int, scale: Int) {
  require scale > 0, dx != 0 or dy != 0, 4 * (dx * x + dy * y) <= -3 * (dx * dx + dy * dy) * scale
  claim 16 * (x * x + y * y) >= 9 * (scale * scale)

  (u, v) = (3 * dx * scale + 4 * x, 3 * dy * scale + 4 * y)
  prove u * u + v * v >= 0
}

proof fn was_no_farther(start: Int, speed: Int, whole: Int, time: Fraction, later: Fraction) {
  require speed >= 0, is_no_later(time, later)
  require 4 * (start * later.bottom + speed * later.top) <= whole * later.bottom
  claim 4 * (start * time.bottom + speed * time.top) <= whole * time.bottom
}

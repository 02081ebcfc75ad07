// The rules across a whole set, which keep pupils from copying or guessing.

import ./puzzle { Puzzle }
import ./yard { Spot, Yard }

data WinningShot { shooter: Spot, target: Spot, aim: Spot }

// Whether one more puzzle can join these, without repeating a winning shot or going over the cap.
pub fn has_room_for(chosen: [Puzzle], next: Puzzle, cap: Int) -> Bool {
  claim if result and is_varied(chosen, cap) { is_varied(chosen + [next], cap) }

  chosen.count(other => other.answer == next.answer) < cap
    and (not answer_is_farthest(next) or chosen.count(other => answer_is_farthest(other)) < cap)
    and not chosen.any(other => repeats(next, other))
}

fn repeats(solved: Puzzle, other: Puzzle) -> Bool {
  claim result == is_same_shot(solved, other)

  yard = solved.scene.yard
  (mine, theirs) = (winning_shot(solved), winning_shot(other))
  if is_flip_of(yard, mine, theirs) { return true }

  // A square yard also fits onto itself after a flip over its diagonal.
  yard.width == yard.height
    and is_flip_of(yard, mine.moved(spot => Spot { x: spot.y, y: spot.x }), theirs)
}

fn winning_shot(solved: Puzzle) -> WinningShot {
  aim = solved.shots[solved.answer].aim
  WinningShot { shooter: solved.scene.shooter, target: solved.scene.target, aim }
}

fn WinningShot.moved(self, move: fn(Spot) -> Spot) -> WinningShot {
  WinningShot { shooter: move(@shooter), target: move(@target), aim: move(@aim) }
}

// It may be flipped left to right, top to bottom, both ways or not at all.
fn is_flip_of(yard: Yard, mine: WinningShot, theirs: WinningShot) -> Bool {
  theirs == mine
    or theirs == mine.moved(spot => Spot { ..spot, x: yard.width - spot.x })
    or theirs == mine.moved(spot => Spot { ..spot, y: yard.height - spot.y })
    or theirs == mine.moved(spot => Spot { x: yard.width - spot.x, y: yard.height - spot.y })
}

fn answer_is_farthest(solved: Puzzle) -> Bool {
  claim result == is_guessable(solved)

  blockers = solved.scene.blockers
  answer = solved.shots[solved.answer].aim
  room = blockers.map(blocker => answer.distance_squared(blocker)).min()
    else panic("a puzzle has a blocker")
  solved.shots.all(each => {
    each.aim == answer or blockers.any(blocker => each.aim.distance_squared(blocker) < room)
  })
}

pub spec fn is_varied(puzzles: [Puzzle], cap: Int) -> Bool {
  every i in 0..puzzles.size {
    every j in 0..i { not is_same_shot(puzzles[i], puzzles[j]) }
  }
    and every letter: Int { puzzles.count(each => each.answer == letter) <= cap }
    and puzzles.count(each => is_guessable(each)) <= cap
}

// Some way of laying the yard onto itself takes one puzzle's shooter, target and winning aim to the
// other's. It may be flipped over, and then turned by halves, or by quarters if it's square.
pub spec fn is_same_shot(a: Puzzle, b: Puzzle) -> Bool {
  is_turn_of(a, b, false) or is_turn_of(a, b, true)
}

pub spec fn is_turn_of(a: Puzzle, b: Puzzle, is_flipped: Bool) -> Bool {
  is_square = a.scene.yard.width == a.scene.yard.height
  lies_on(a, b, is_flipped, 0)
    or lies_on(a, b, is_flipped, 2)
    or (is_square and (lies_on(a, b, is_flipped, 1) or lies_on(a, b, is_flipped, 3)))
}

pub spec fn lies_on(a: Puzzle, b: Puzzle, is_flipped: Bool, quarters: Int) -> Bool {
  yard = a.scene.yard
  goes_to(yard, a.scene.shooter, b.scene.shooter, is_flipped, quarters)
    and goes_to(yard, a.scene.target, b.scene.target, is_flipped, quarters)
    and goes_to(yard, a.shots[a.answer].aim, b.shots[b.answer].aim, is_flipped, quarters)
}

// This measures in half squares from the middle of the yard, about which it turns.
pub spec fn goes_to(yard: Yard, from: Spot, to: Spot, is_flipped: Bool, quarters: Int) -> Bool {
  x = if is_flipped { yard.width - 2 * from.x } else { 2 * from.x - yard.width }
  y = 2 * from.y - yard.height
  (2 * to.x - yard.width, 2 * to.y - yard.height) == match quarters {
    0 => (x, y)
    1 => (-y, x)
    2 => (-x, -y)
    else => (y, -x)
  }
}

// Each wrong aim has a blocker that's nearer to it than any blocker is to the answer.
pub spec fn is_guessable(solved: Puzzle) -> Bool {
  answer = solved.shots[solved.answer].aim
  every i, wrong in solved.shots {
    i == solved.answer or any near in solved.scene.blockers {
      every far in solved.scene.blockers {
        span_squared(wrong.aim, near) < span_squared(answer, far)
      }
    }
  }
}

pub spec fn span_squared(a: Spot, b: Spot) -> Int {
  (a.x - b.x) * (a.x - b.x) + (a.y - b.y) * (a.y - b.y)
}

// Which walls a hint names. The aim is the first bounce, so to name a wall that has only one aim
// would be to name the answer.

import ./course { Leg, ends_at, runs_to_wall }
import ./puzzle { Puzzle }
import ./yard { Spot, Wall, Yard }

const clockwise: [Wall] = [:top, :right, :bottom, :left]

pub fn walls(solved: Puzzle) -> List<Wall> {
  claim is_fair(solved, result)

  firsts = solved.shots.map(each => each.legs[0].wall)
  named = walls_for(firsts, solved.answer)
  proof has_a_double(firsts, solved.answer)
  prove every i in 0..firsts.size {
    if named.has(firsts[i]) { is_on_one_of(solved.scene.yard, solved.shots[i].aim, named) }
  } by {
    ends_on_its_wall(solved.scene.yard, solved.shots[i].legs[0], solved.shots[i].aim, named)
  }

  named
}

// `firsts` has the wall of each shot's first bounce.
fn walls_for(firsts: [Wall], answer: Size) -> List<Wall> {
  require firsts.size >= 2, answer < firsts.size

  claim never panics
  claim result.has(firsts[answer]) and result.size < 4

  // It's the one wall if that has another aim, unless exactly one aim is alone on its wall.
  claim if firsts.count(wall => wall == firsts[answer]) > 1
      and Wall.all.count(wall => firsts.count(each => each == wall) == 1) != 1 {
    result == [firsts[answer]]
  }

  pools(firsts).first_where(pool => pool.has(firsts[answer])) else [firsts[answer]]
}

// A pool is a group of walls that are only ever named together. Each lone wall, which is one with a
// single aim, is in a pool. This isn't told the answer, so that the form of a hint can't give it
// away either.
fn pools(firsts: [Wall]) -> List<List<Wall>> {
  require firsts.size >= 2

  claim never panics
  claim every pool in result {
    pool.size < 4 and every wall in pool {
      firsts.has(wall) and any other in pool { other != wall }
    }
  }

  claim every wall: Wall {
    if aims_on(firsts, wall) == 1 {
      any pool in result { pool.has(wall) }
    }
  }

  // No wall is in two pools.
  claim every i in 0..result.size {
    every j in 0..i {
      every wall in result[i] { not result[j].has(wall) }
    }
  }

  lone = clockwise.filter(wall => aims_on(firsts, wall) == 1)
  match lone.size {
    0 => []
    1 => [with_partner(firsts, lone[0])]
    2 | 3 => [lone]
    else => [[:top, :right], [:bottom, :left]]  // To name all four walls would say nothing.
  }
}

// The only lone wall has no other to be named with, so it takes a partner. The partner's aims get
// the same hint when they win, or pupils could learn that a wider hint means the lone aim. It's the
// wall with the next fewest aims, so that the hint rules out as many as it can.
fn with_partner(firsts: [Wall], lone: Wall) -> List<Wall> {
  require clockwise.any(wall => aims_on(firsts, wall) > 1)

  claim never panics
  claim result.has(lone) and result.size <= 2
  claim every wall in result { wall == lone or aims_on(firsts, wall) > 1 }
  claim any partner in result { aims_on(firsts, partner) > 1 }

  shared_walls = clockwise.filter(wall => aims_on(firsts, wall) > 1)
  partner = shared_walls.min_by(wall => aims_on(firsts, wall)) else panic("a puzzle has two aims")
  clockwise.filter(wall => wall == lone or wall == partner)
}

fn aims_on(firsts: [Wall], wall: Wall) -> Int { firsts.count(each => each == wall) }

// The winning aim is on one of the named walls, and so is a wrong one. Some wall isn't named.
pub spec fn is_fair(solved: Puzzle, named: [Wall]) -> Bool {
  is_on_one_of(solved.scene.yard, solved.shots[solved.answer].aim, named)
    and not (named.has(:top) and named.has(:right) and named.has(:bottom) and named.has(:left))
    and any i in 0..solved.shots.size {
      i != solved.answer and is_on_one_of(solved.scene.yard, solved.shots[i].aim, named)
    }
}

pub spec fn is_on_one_of(yard: Yard, spot: Spot, named: [Wall]) -> Bool {
  (spot.y == yard.height and named.has(:top))
    or (spot.x == yard.width and named.has(:right))
    or (spot.y == 0 and named.has(:bottom))
    or (spot.x == 0 and named.has(:left))
}

// Another aim would get the very same hint if it were the answer, so knowing how hints are chosen
// doesn't single one out.
pub proof fn has_a_double(firsts: [Wall], answer: Size) {
  require firsts.size >= 2, answer < firsts.size

  claim any other in 0..firsts.size {
    other != answer and walls_for(firsts, other) == walls_for(firsts, answer)
  }

  if pools(firsts) returns groups {
    if groups.find_where(pool => pool.has(firsts[answer])) is some(at) {
      pool = groups[at]
      prove any wall in pool { wall != firsts[answer] and firsts.has(wall) }
      prove every other in 0..firsts.size {
        if pool.has(firsts[other]) { walls_for(firsts, other) == pool }
      }
    } else {
      prove aims_on(firsts, firsts[answer]) != 1
      prove any other in 0..firsts.size { other != answer and firsts[other] == firsts[answer] }
    }
  }
}

proof fn ends_on_its_wall(yard: Yard, leg: Leg, aim: Spot, named: [Wall]) {
  require runs_to_wall(yard, leg), ends_at(leg, aim)

  claim if named.has(leg.wall) { is_on_one_of(yard, aim, named) }
}

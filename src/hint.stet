// Which walls a hint names. The aim is the first bounce, so to name a wall that has only one aim
// would be to name the answer.

import ./puzzle { Puzzle }
import ./yard { Wall }

const clockwise: [Wall] = [:top, :right, :bottom, :left]

// The winning shot's first bounce is on one of these, and so is some wrong shot's.
pub fn walls(solved: Puzzle) -> List<Wall> {
  walls_for(solved.shots.map(each => each.legs[0].wall), solved.answer)
}

// `firsts` has the wall of each shot's first bounce.
fn walls_for(firsts: [Wall], answer: Size) -> List<Wall> {
  pool = pooled(firsts)
  if pool.has(firsts[answer]) { pool } else { [firsts[answer]] }
}

// Returns the walls that are only ever named together. This isn't told the answer, so that the form
// of a hint can't give it away either.
fn pooled(firsts: [Wall]) -> List<Wall> {
  lone = clockwise.filter(wall => aims_on(firsts, wall) == 1)
  if lone.size != 1 { return lone }

  shared_walls = clockwise.filter(wall => aims_on(firsts, wall) > 1)
  partner = shared_walls.min_by(wall => aims_on(firsts, wall)) else panic("a puzzle has two aims")
  clockwise.filter(wall => wall == lone[0] or wall == partner)
}

fn aims_on(firsts: [Wall], wall: Wall) -> Int { firsts.count(each => each == wall) }

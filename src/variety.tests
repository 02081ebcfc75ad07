import ./samples { at }
import ./shot { Scene }

// The shooter and the target are level, and the blockers spoil the bounce above them.
fn layout(yard: Yard, blockers: [Spot], move: fn(Spot) -> Spot) -> Puzzle {
  scene = Scene {
    yard,
    shooter: move(at(1, 4)),
    target: move(at(9, 4)),
    blockers: blockers.map(spot => move(spot)),
    bounces: 1,
  }

  puzzle.check(scene, [move(at(5, yard.height)), move(at(5, 0))]) catch e { panic("{e}") }
}

const oblong = Yard { width: 16, height: 8 }
const square = Yard { width: 12, height: 12 }

// The answer is the farthest from the blocker.
fn plain(shift: Int = 0) -> Puzzle {
  layout(oblong, [at(7, 6)], spot => at(spot.x + shift, spot.y))
}

// The answer is just as near to a blocker as the other aim is.
fn tied(shift: Int = 0) -> Puzzle {
  layout(oblong, [at(7, 6), at(5, 6), at(5, 2)], spot => at(spot.x + shift, spot.y))
}

test "a winning shot repeats however the yard is flipped, and whatever the blockers are" {
  (across, up) = (each(false, true), each(false, true))
  flipped = layout(oblong, [at(8, 5)], spot => {
    at(if across { 16 - spot.x } else { spot.x }, if up { 8 - spot.y } else { spot.y })
  })

  expect not has_room_for([plain(1), plain()], flipped, 9)
  expect has_room_for([plain(1)], flipped, 9)
}

test "in a square yard, it repeats after any turn too" {
  (quarters, is_flipped) = (each(0..4), each(false, true))
  turned = layout(square, [at(7, 8)], spot => {
    var moved = if is_flipped { at(spot.x, 12 - spot.y) } else { spot }
    for _ in 0..quarters { moved = at(moved.y, 12 - moved.x) }
    moved
  })

  expect not has_room_for([layout(square, [at(7, 8)], spot => spot)], turned, 9)
}

test "a letter may win as often as the cap, and no more" {
  expect has_room_for([tied(0), tied(1)], tied(2), 3)
  expect not has_room_for([tied(0), tied(1)], tied(2), 2)
}

test "the answer may be strictly the farthest as often as the cap, and no more" {
  expect answer_is_farthest(plain()) and not answer_is_farthest(tied())

  // This one is lettered the other way, so that no letter reaches the cap.
  other = puzzle.check(plain(1).scene, [at(6, 0), at(6, 8)]) catch e { panic("{e}") }
  expect has_room_for([plain(), other], plain(2), 3)
  expect not has_room_for([plain(), other], plain(2), 2)
  expect has_room_for([plain(), other], tied(2), 2)
}

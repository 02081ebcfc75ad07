import ./samples { at }

// The shot from (1, 3) to (6, 8) goes on to (10, 4), (6, 0) and (0, 6).
fn shoot(target: Spot, blockers: [Spot], bounces: Size) -> Shot {
  yard = Yard { width: 10, height: 8 }
  follow(Scene { yard, shooter: at(1, 3), target, blockers: copy blockers, bounces }, at(6, 8))
}

test "the target counts only after the stated number of bounces" {
  expect shoot(at(8, 2), [], 1).ending == :missed
  expect shoot(at(8, 2), [], 2).ending == :scored
  expect shoot(at(8, 2), [], 3).ending == :too_soon
  expect shoot(at(8, 2), [], 3).legs.size == 3
}

test "a shot stops at the first marble on its way, in whatever order they're listed" {
  expect shoot(at(8, 2), [at(8, 6)], 2).ending == :blocked(at(8, 6))
  expect shoot(at(7, 1), [at(9, 3)], 2).ending == :blocked(at(9, 3))
  expect shoot(at(9, 3), [at(7, 1)], 2).ending == :scored
  expect shoot(at(8, 2), [at(7, 7), at(9, 5)], 2).ending == :blocked(at(7, 7))
  expect shoot(at(8, 2), [at(9, 5), at(7, 7)], 2).ending == :blocked(at(7, 7))
}

test "a near thing is too close to judge, unless the shot ended on an earlier leg" {
  // These spots are 0.71 of a square from the line.
  expect shoot(at(8, 3), [], 2).ending == :unfair(:too_close)
  expect shoot(at(8, 2), [at(8, 5)], 2).ending == :unfair(:too_close)
  expect shoot(at(8, 3), [at(8, 6)], 2).ending == :blocked(at(8, 6))
}

test "a hit is within 1/4 of a square of the center, and a miss is 3/4 or more away" {
  // On a slope of 4 in 3, the gaps are whole fifths of a square.
  leg = course.plot(Yard { width: 16, height: 13 }, at(1, 1), at(10, 13), 0)[0]
  expect [at(4, 5), at(5, 6), at(3, 3), at(4, 4), at(5, 5)].map(marble => pass(leg, marble))
    == [:hit, :hit, :too_close, :too_close, :miss]
}

fn open_scene(shooter: Spot, bounces: Size) -> Scene {
  Scene { yard: Yard { width: 16, height: 16 }, shooter, target: at(2, 2), blockers: [], bounces }
}

test "a shot into a corner or near one is unfair, even at its last wall" {
  // After one bounce, these reach the bottom wall 0, 1/3 and 2/3 of a square from the corner.
  expect follow(open_scene(at(1, 12), 1), at(4, 16)).ending == :unfair(:near_corner)
  expect follow(open_scene(at(11, 4), 1), at(13, 16)).ending == :unfair(:near_corner)
  expect follow(open_scene(at(6, 4), 1), at(10, 16)).ending == :missed
}

test "a shot can't run more than ten times as far as its aim" {
  expect follow(open_scene(at(2, 15), 1), at(4, 16)).ending == :missed
  expect follow(open_scene(at(2, 15), 2), at(4, 16)).ending == :unfair(:too_long)
}

// The shot from (2, 3) to (5, 8) goes on to (9 4/5, 0).
test "every stated bounce has to be on the grid, but not the wall after the last" {
  scene = Scene {
    yard: Yard { width: 12, height: 8 },
    shooter: at(2, 3),
    target: at(8, 5),
    blockers: [],
    bounces: 1,
  }

  expect bounces_on_grid(scene, at(5, 8))
  expect not bounces_on_grid(Scene { ..scene, bounces: 2 }, at(5, 8))
  expect bounces_on_grid(Scene { ..scene, bounces: 5 }, at(7, 8))

  // A marble that stops the shot sooner makes no difference.
  blocked = Scene { ..scene, blockers: [at(8, 3)], bounces: 2 }
  expect follow(blocked, at(5, 8)).ending == :blocked(at(8, 3))
  expect not bounces_on_grid(blocked, at(5, 8))
}

import ./samples { at }
import ./yard { Yard }

// The shooter and the target are level, so a bounce halfway between them scores, above or below.
const above = at(6, 8)
const below = at(6, 0)

fn scene_with(blockers: [Spot]) -> Scene {
  Scene {
    yard: Yard { width: 12, height: 8 },
    shooter: at(2, 4),
    target: at(10, 4),
    blockers: copy blockers,
    bounces: 1,
  }
}

test "the answer is the aim that no blocker spoils" {
  expect check(scene_with([at(8, 6)]), [above, below]).answer == 1
  expect check(scene_with([at(8, 2)]), [above, below]).answer == 0
}

test "there's exactly one answer" {
  expect check(scene_with([]), [above, below]) fails :unspoiled
  expect check(scene_with([at(8, 6), at(8, 2)]), [above, below]) fails :no_answer
  expect check(scene_with([]), []) fails :no_answer
}

test "every wrong aim is plainly blocked, after a bounce" {
  expect check(scene_with([at(4, 6)]), [above, below]) fails :unspoiled  // before the bounce
  expect check(scene_with([at(8, 5)]), [above, below]) fails :unspoiled  // too close to judge
  expect check(scene_with([at(8, 6)]), [above, below, at(0, 5)]) fails :unspoiled  // a plain miss
  expect check(scene_with([at(8, 6)]), [above, below, at(7, 0)]) fails :unspoiled  // by a corner
}

test "the blockers have to matter" {
  expect check(scene_with([at(6, 4)]), [below]) fails :no_rival
}

test "aims are different spots on the walls, and none is a corner or square on" {
  expect check(scene_with([at(8, 6)]), [
    above,
    below,
    each(above, at(0, 0), at(5, 5), at(2, 8)),
  ]) fails :bad_aim
}

test "marbles are inside the yard, and touch neither each other nor the shooter" {
  extra = each(at(8, 6), at(7, 6), at(10, 5), at(1, 4), at(0, 7), at(13, 4))
  expect check(scene_with([at(8, 6), extra]), [above, below]) fails :crowded
}

// A layout that has passed every rule. Only `check` can make one, and only one can be drawn.

import ./course
import ./shot { Scene, Shot, is_true_account }
import ./yard { Spot }

// The shots are in the order of their aims, and `answer` is the position of the one that scores.
pub type Puzzle {
  pub readonly scene: Scene,
  pub readonly shots: List<Shot>,
  pub readonly answer: Size,
}
  claim every each in @shots { is_true_account(@scene, each) }
  claim @answer < @shots.size and @shots[@answer].ending is :scored
  claim every i, each in @shots {
    if i != @answer { each.ending is :blocked(_) and each.legs.size > 1 }
  }

pub type Rejection =
  | crowded  // The shooter or a marble is outside the yard, or too near another.
  | bad_aim  // An aim is marked twice, or isn't a slanted shot at a wall.
  | no_answer
  | unspoiled  // A second aim scores, or is unfair, or isn't blocked after a bounce.
  | no_rival   // Only the answer would score without the blockers, so they don't matter.

pub fn check(scene: Scene, aims: [Spot]) -> Puzzle {
  claim if succeeds {
    result.scene == scene and result.shots.map(each => each.aim) == aims
  }

  if not is_roomy(scene) { fail Rejection.crowded }
  if not aims.all(aim => can_aim(scene, aim) and aims.count(other => other == aim) == 1) {
    fail Rejection.bad_aim
  }

  shots = aims.map(aim => shot.follow(scene, aim))
  answer = shots.find_where(each => each.ending is :scored) else fail Rejection.no_answer
  for i, each in shots {
    if i != answer and not is_spoiled(each) { fail Rejection.unspoiled }
  }

  if aims.count(aim => scores_unblocked(scene, aim)) < 2 { fail Rejection.no_rival }

  Puzzle { scene, shots, answer }
}

pub fn can_aim(scene: Scene, aim: Spot) -> Bool {
  scene.yard.wall_at(aim) is not none and course.is_slanted(scene.shooter, aim)
}

// A shot that's blocked before its first bounce could be ruled out without any reflection.
pub fn is_spoiled(wrong: Shot) -> Bool { wrong.ending is :blocked(_) and wrong.legs.size > 1 }

// Whether the aim would score if the blockers were taken away.
pub fn scores_unblocked(scene: Scene, aim: Spot) -> Bool {
  shot.follow(Scene { ..scene, blockers: [] }, aim).ending is :scored
}

// Marbles on neighboring spots would touch. Diagonal neighbors don't.
pub fn are_apart(a: Spot, b: Spot) -> Bool { a.distance_squared(b) > 1 }

fn is_roomy(scene: Scene) -> Bool {
  var spots: List<Spot> = [scene.shooter, scene.target]
  spots.extend(scene.blockers)
  for i, spot in spots {
    if not scene.yard.is_inside(spot) { return false }
    if not spots[..i].all(other => are_apart(spot, other)) { return false }
  }

  true
}

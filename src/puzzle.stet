// A layout that has passed every rule. Only `check` can make one, and only one can be drawn.

import ./contact { touches_no_other_first }
import ./course { ends_at, stays_in_yard }
import ./shot { Scene, Shot, can_be_ruled_in_full, is_true_account }
import ./yard { Spot, is_off_the_walls, is_on_a_wall }

// The shots are in the order of their aims, and `answer` is the position of the one that scores.
pub type Puzzle {
  pub readonly scene: Scene,
  pub readonly shots: List<Shot>,
  pub readonly answer: Size,
}
  claim has_room(@scene)
  claim every each in @shots { is_on_a_wall(@scene.yard, each.aim) }
  claim every i in 0..@shots.size {
    every j in 0..i { @shots[i].aim != @shots[j].aim }
  }
  claim @shots.size >= 2
  claim every each in @shots { is_true_account(@scene, each) }
  claim every each in @shots { touches_no_other_first(@scene, each) }
  claim every each in @shots { can_be_ruled_in_full(@scene, each.aim) }
  claim every each in @shots { each.legs.size > 0 and ends_at(each.legs[0], each.aim) }
  claim every each in @shots {
    every leg in each.legs { stays_in_yard(@scene.yard, leg) }
  }
  claim @answer < @shots.size and @shots[@answer].ending is :scored
  claim every i, each in @shots {
    if i != @answer { each.ending is :blocked(_) and each.legs.size > 1 }
  }
  claim any each in @shots { each.ending is :blocked(_) and would_score(@scene, each.aim) }

pub type Rejection =
  | crowded  // The shooter or a marble is outside the yard, or too near another.
  | bad_aim  // An aim is marked twice, or isn't a slanted shot at a wall.
  | no_answer
  | unspoiled  // A second aim scores, or is unfair, or isn't blocked after a bounce.
  | no_rival   // Only the answer would score without the blockers, so they don't matter.

pub fn check(scene: Scene, aims: [Spot]) -> Puzzle {
  claim if succeeds {
    result.scene == scene and result.shots.map(each => each.aim) == aims
  }

  if not is_roomy(scene) { fail Rejection.crowded }
  if not aims.all(aim => can_aim(scene, aim) and aims.count(other => other == aim) == 1) {
    fail Rejection.bad_aim
  }

  shots = aims.map(aim => shot.follow(scene, aim))
  answer = shots.find_where(each => each.ending is :scored) else fail Rejection.no_answer
  for i, each in shots {
    if i != answer and not is_spoiled(each) { fail Rejection.unspoiled }
  }

  if not shots.any(each => is_spoiled(each) and scores_unblocked(scene, each.aim)) {
    fail Rejection.no_rival
  }

  prove every each in shots { touches_no_other_first(scene, each) } by {
    contact.ends_on_first_marble(scene, each)
  }

  prove every each in shots { ends_at(each.legs[0], each.aim) } by {
    course.first_wall_is_the_aim(scene.yard, scene.shooter, each.aim, each.legs)
  }

  Puzzle { scene, shots, answer }
}

pub fn can_aim(scene: Scene, aim: Spot) -> Bool {
  scene.yard.wall_at(aim) is not none and course.is_slanted(scene.shooter, aim)
}

// A shot that's blocked before its first bounce could be ruled out without any reflection.
pub fn is_spoiled(wrong: Shot) -> Bool { wrong.ending is :blocked(_) and wrong.legs.size > 1 }

// Whether the aim would score if the blockers were taken away.
pub fn scores_unblocked(scene: Scene, aim: Spot) -> Bool {
  claim if result { would_score(scene, aim) }

  shot.follow(Scene { ..scene, blockers: [] }, aim).ending is :scored
}

// Marbles on neighboring spots would touch. Diagonal neighbors don't.
pub fn are_apart(a: Spot, b: Spot) -> Bool {
  claim result == is_clear_of(a, b)

  a.distance_squared(b) > 1
}

fn is_roomy(scene: Scene) -> Bool {
  claim result == has_room(scene)

  var spots: List<Spot> = [scene.shooter, scene.target]
  spots.extend(scene.blockers)
  prove every i, blocker in scene.blockers { spots[i + 2] == blocker }
  for i, spot in spots {
    if not scene.yard.is_inside(spot) { return false }
    if not spots[..i].all(other => are_apart(spot, other)) { return false }
  }

  true
}

// With no blockers in the yard, this aim would hit the target after the stated number of bounces.
pub spec fn would_score(scene: Scene, aim: Spot) -> Bool {
  any fired: Shot {
    fired.aim == aim
      and fired.ending is :scored
      and is_true_account(Scene { ..scene, blockers: [] }, fired)
  }
}

// The shooter and the marbles are all clear of the walls, and of each other.
pub spec fn has_room(scene: Scene) -> Bool {
  is_off_the_walls(scene.yard, scene.shooter)
    and is_off_the_walls(scene.yard, scene.target)
    and is_clear_of(scene.target, scene.shooter)
    and every i, blocker in scene.blockers {
      is_off_the_walls(scene.yard, blocker)
        and is_clear_of(blocker, scene.shooter)
        and is_clear_of(blocker, scene.target)
        and every j in 0..i { is_clear_of(blocker, scene.blockers[j]) }
    }
}

// It takes at least two steps along the grid's lines to get from one spot to the other.
pub spec fn is_clear_of(a: Spot, b: Spot) -> Bool { (a.x - b.x).abs() + (a.y - b.y).abs() >= 2 }

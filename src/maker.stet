// Searches for a layout. It only proposes one, and `puzzle.check` decides.

import random { Rng }
import ./puzzle { Puzzle }
import ./shot { Scene, Shot }
import ./yard { Spot, Yard }

// With more bounces or aims than these, the smallest yard has hardly any fair layouts.
pub type Bounces = Int where 1 <= it <= 5
pub type AimCount = Int where 2 <= it <= 8

pub data Recipe { yard: Yard, bounces: Bounces, aims: AimCount, seed: u64 }

pub const usual_attempts = 5_000

// Returns none if the search gives up.
pub fn make(recipe: Recipe, max_attempts: Size = usual_attempts) -> Puzzle? {
  var rng = random.new(recipe.seed)
  for _ in 0..max_attempts {
    if attempt(recipe, edit rng) is some(made) { return made }
  }

  none
}

fn attempt(recipe: Recipe, edit rng: Rng) -> Puzzle? {
  var spots = recipe.yard.inner_spots()
  rng.shuffle(edit spots)
  var scene = try empty_scene(recipe, spots)

  // The aims that would score come first. One is the answer, and the rest make the best decoys.
  var candidates = usable_aims(scene)
  rng.shuffle(edit candidates)
  candidates.sort_by(aim => not puzzle.scores_unblocked(scene, aim))
  answer = try candidates.first()
  if not puzzle.scores_unblocked(scene, answer) { return none }

  var decoys = List<Spot>()
  for aim in candidates[1..] {
    rng.shuffle(edit spots)
    decoys.push(aim)
    if not spoil(edit scene, answer, decoys, spots) { _ = decoys.pop() }
    if decoys.size + 1 == recipe.aims { break }
  }

  if decoys.size + 1 < recipe.aims { return none }

  // The aims go clockwise, so that a letter says nothing about the answer.
  aims = recipe.yard.wall_spots().filter(aim => aim == answer or decoys.has(aim))
  puzzle.check(scene, aims) catch _ { none }
}

// Puts the shooter on the first spot, and the target where the most aims would score.
fn empty_scene(recipe: Recipe, spots: [Spot]) -> Scene? {
  shooter = try spots.first()
  scenes = spots.filter(target => target.distance_squared(shooter) >= 3 * 3).map(target => Scene {
    yard: recipe.yard,
    shooter,
    target,
    blockers: [],
    bounces: recipe.bounces,
  })

  scenes.max_by(scene => {
    min(usable_aims(scene).count(aim => shot.follow(scene, aim).ending is :scored), recipe.aims)
  })
}

fn usable_aims(scene: Scene) -> List<Spot> {
  scene.yard.wall_spots().filter(aim => puzzle.can_aim(scene, aim))
}

// Tries to stop the last decoy, if need be with a new blocker on the first of `spots` that will do.
// Returns false, and changes nothing, if that would upset the answer or another decoy.
fn spoil(edit scene: Scene, answer: Spot, decoys: [Spot], spots: [Spot]) -> Bool {
  if only_answer_scores(scene, answer, decoys) { return true }

  for spot in spots {
    if not is_free(scene, spot) { continue }
    scene.blockers.push(spot)
    if only_answer_scores(scene, answer, decoys) { return true }
    _ = scene.blockers.pop()
  }

  false
}

fn is_free(scene: Scene, spot: Spot) -> Bool {
  puzzle.are_apart(spot, scene.shooter)
    and puzzle.are_apart(spot, scene.target)
    and scene.blockers.all(blocker => puzzle.are_apart(spot, blocker))
}

fn only_answer_scores(scene: Scene, answer: Spot, decoys: [Spot]) -> Bool {
  decoys.reversed().all(aim => puzzle.is_spoiled(shot.follow(scene, aim)))
    and shot.follow(scene, answer).ending is :scored
}

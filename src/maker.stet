// Searches for a layout. It only proposes one, and `puzzle.check` decides.

import random { Rng }
import ./puzzle { Puzzle }
import ./shot { Scene, Shot, can_be_counted }
import ./yard { Spot, Yard, goes_clockwise }

// With more bounces or aims than these, the smallest yard has hardly any fair layouts.
pub type Bounces = Int where 1 <= it <= 5
pub type AimCount = Int where 2 <= it <= 8

pub data Recipe { yard: Yard, bounces: Bounces, aims: AimCount, seed: u64, on_grid: Bool = false }

// A seed that the program picks is below this, and so is short enough to copy from a printed page.
pub const short_seeds = 1_000_000

pub const usual_attempts = 5_000

// Returns none if the search gives up.
pub fn make(recipe: Recipe, max_attempts: Size = usual_attempts) -> Puzzle? {
  claim if result is some(made) { is_as_asked(made, recipe) }

  var rng = random.new(recipe.seed)
  for _ in 0..max_attempts {
    if attempt(recipe, edit rng) is some(made) { return made }
  }

  none
}

fn attempt(recipe: Recipe, edit rng: Rng) -> Puzzle? {
  claim if result is some(made) { is_as_asked(made, recipe) }

  var spots = recipe.yard.inner_spots()
  rng.shuffle(edit spots)
  var scene = try empty_scene(recipe, spots)

  candidates = ranked_aims(recipe, scene, edit rng)
  answer = candidates[0]
  if not puzzle.scores_unblocked(scene, answer) { return none }

  var decoys = List<Spot>()
  for tried, aim in candidates[1..] {
    invariant follows_recipe(scene, recipe) and decoys.size + 1 < recipe.aims
    invariant every decoy in decoys {
      any i in 1..tried + 1 { candidates[i] == decoy }
    }

    rng.shuffle(edit spots)
    decoys.push(aim)
    if not spoil(edit scene, answer, decoys, spots) { _ = decoys.pop() }
    if decoys.size + 1 == recipe.aims { break }
  }

  if decoys.size + 1 < recipe.aims { return none }

  prove every aim in candidates { suits_the_grid(recipe, scene, aim) }
  prove every decoy in decoys { suits_the_grid(recipe, scene, decoy) }
  puzzle.check(scene, lettered(scene.yard, answer, decoys)) catch _ { none }
}

// The aims that would score come first. One is the answer, and the rest make the best decoys.
fn ranked_aims(recipe: Recipe, scene: Scene, edit rng: Rng) -> List<Spot> {
  claim result.all_distinct(aim => aim) and every aim in result { scene.yard.wall_spots().has(aim) }
  claim every aim in result { suits_the_grid(recipe, scene, aim) }

  var aims = usable_aims(recipe, scene)
  rng.shuffle(edit aims)
  aims.sort_by(aim => not puzzle.scores_unblocked(scene, aim))
  aims
}

// The aims go clockwise, so that their order doesn't depend on which is the answer.
fn lettered(yard: Yard, answer: Spot, decoys: [Spot]) -> List<Spot> {
  proved require decoys.all_distinct(decoy => decoy), not decoys.has(answer)
  proved require yard.wall_spots().has(answer),
    every decoy in decoys { yard.wall_spots().has(decoy) }

  claim goes_clockwise(yard, result) and result.size == decoys.size + 1
  claim every aim in result { aim == answer or decoys.has(aim) }

  aims = yard.wall_spots().filter(aim => aim == answer or decoys.has(aim))
  proof pigeonhole(aims, aim => aim, decoys + [answer])
  proof pigeonhole(decoys + [answer], aim => aim, aims)
  aims
}

// Puts the shooter on the first spot, and the target where the most aims would score. Returns none
// if the shooter has too few aims, as it may on the grid.
fn empty_scene(recipe: Recipe, spots: [Spot]) -> Scene? {
  claim if result is some(scene) { follows_recipe(scene, recipe) }

  shooter = spots[0]
  scenes = spots.filter(target => target.distance_squared(shooter) >= 3 * 3).map(target => Scene {
    yard: recipe.yard,
    shooter,
    target,
    blockers: [],
    bounces: recipe.bounces,
  })

  first =
    scenes.first() else panic("even the smallest yard has a spot three squares from the shooter")
  aims = usable_aims(recipe, first)
  if aims.size < recipe.aims { return none }

  // Layouts on the grid are so few that a set needs every target that has an answer and a rival.
  enough = if recipe.on_grid { 2 } else { recipe.aims }
  scenes.max_by(scene => min(aims.count(aim => shot.follow(scene, aim).ending is :scored), enough))
}

// These don't depend on where the marbles are.
fn usable_aims(recipe: Recipe, scene: Scene) -> List<Spot> {
  claim goes_clockwise(scene.yard, result)
  claim every aim in result { suits_the_grid(recipe, scene, aim) }

  scene.yard.wall_spots().filter(aim => {
    puzzle.can_aim(scene, aim) and (not recipe.on_grid or is_usable_on_grid(scene, aim))
  })
}

// Many shots on the grid run into a corner. Leaving them out here makes a hopeless attempt quick.
fn is_usable_on_grid(scene: Scene, aim: Spot) -> Bool {
  shot.bounces_on_grid(scene, aim)
    and shot.follow(scene, aim).ending is not :unfair(:near_corner | :too_long)
}

// Tries to stop the last decoy, if need be with a new blocker on the first of `spots` that will do.
// Returns false, and changes nothing, if that would upset the answer or another decoy.
fn spoil(edit scene: Scene, answer: Spot, decoys: [Spot], spots: [Spot]) -> Bool {
  claim scene == Scene { ..old scene, blockers: scene.blockers }

  if only_answer_scores(scene, answer, decoys) { return true }

  for spot in spots {
    if not is_free(scene, spot) { continue }
    scene.blockers.push(spot)
    if only_answer_scores(scene, answer, decoys) { return true }
    _ = scene.blockers.pop()
  }

  false
}

fn is_free(scene: Scene, spot: Spot) -> Bool {
  puzzle.are_apart(spot, scene.shooter)
    and puzzle.are_apart(spot, scene.target)
    and scene.blockers.all(blocker => puzzle.are_apart(spot, blocker))
}

fn only_answer_scores(scene: Scene, answer: Spot, decoys: [Spot]) -> Bool {
  decoys.reversed().all(aim => puzzle.is_spoiled(shot.follow(scene, aim)))
    and shot.follow(scene, answer).ending is :scored
}

pub spec fn is_as_asked(made: Puzzle, recipe: Recipe) -> Bool {
  follows_recipe(made.scene, recipe)
    and made.shots.size == recipe.aims
    and goes_clockwise(recipe.yard, made.shots.map(each => each.aim))
    and every each in made.shots { suits_the_grid(recipe, made.scene, each.aim) }
}

pub spec fn suits_the_grid(recipe: Recipe, scene: Scene, aim: Spot) -> Bool {
  if recipe.on_grid {
    can_be_counted(scene.yard, scene.shooter, aim, scene.bounces)
  }
}

pub spec fn follows_recipe(scene: Scene, recipe: Recipe) -> Bool {
  (across, up) = (scene.target.x - scene.shooter.x, scene.target.y - scene.shooter.y)
  scene.yard == recipe.yard and scene.bounces == recipe.bounces and across * across + up * up >= 9
}

// A set of puzzles for a class. The search only proposes a seed for each sheet, and `check`
// decides.

import random
import ./maker { Recipe }
import ./plan { Plan, is_planned }
import ./puzzle { Puzzle }
import ./variety { is_varied }

// Sheet 1 is first in both lists.
pub type ClassSet {
  pub readonly plan: Plan,
  pub readonly recipes: List<Recipe>,
  pub readonly puzzles: List<Puzzle>,
}
  claim @recipes.size == @plan.sheets and @puzzles.size == @plan.sheets
  claim every i, recipe in @recipes { is_planned(@plan, i + 1, recipe) }
  claim every i, recipe in @recipes { maker.make(recipe) == @puzzles[i] }
  claim is_varied(@puzzles, @plan.cap())

// This takes about three seconds, and is some four times what the usual yard has been seen to need.
// Raising it changes no set, but lowering it could lose one whose footer has been printed.
pub const usual_effort = 35_000_000

// Returns none if the search gives up.
pub fn make(plan: Plan, max_effort: Int = usual_effort) -> ClassSet? {
  claim if result is some(made) { made.plan == plan }

  seeds = try find_seeds(plan, max_effort)
  check(plan, seeds) else panic("a seed makes the puzzle that it made in the search")
}

// Makes each puzzle just as its own footer would.
fn check(plan: Plan, seeds: [u64]) -> ClassSet? {
  require seeds.size == plan.sheets

  var recipes = List<Recipe>(), puzzles = List<Puzzle>()
  for i, seed in seeds {
    recipe = plan.recipe(i + 1, seed)
    solved = try maker.make(recipe)
    if not variety.has_room_for(puzzles, solved, plan.cap()) { return none }
    recipes.push(recipe)
    puzzles.push(solved)
  }

  ClassSet { plan, recipes, puzzles }
}

fn find_seeds(plan: Plan, max_effort: Int) -> List<u64>? {
  // The caps leave the last sheets to be filled little choice of letter, so the order is random.
  var rng = random.new(plan.easiest.seed)
  var positions = List.filled_by(plan.sheets, i => i)
  rng.shuffle(edit positions)

  var seeds = List.filled(plan.sheets, u64(0)), chosen = List<Puzzle>(), effort = 0
  while positions.get(chosen.size) is some(position) {
    recipe = plan.recipe(position + 1, u64(rng.below(maker.short_seeds)))
    effort += effort_of_attempt(recipe)
    if effort > max_effort { return none }

    // Each seed gets one attempt, so that the work can be counted.
    solved = maker.make(recipe, max_attempts: 1) else continue
    if variety.has_room_for(chosen, solved, plan.cap()) {
      seeds[position] = recipe.seed
      chosen.push(solved)
    }
  }

  seeds
}

// This is fitted to measured times. An attempt tries each aim with each target, but on the grid,
// few aims are left after a second bounce.
fn effort_of_attempt(recipe: Recipe) -> Int {
  (width, height) = (recipe.yard.width, recipe.yard.height)
  weight = if recipe.on_grid and recipe.bounces > 1 { 2 } else { recipe.bounces + recipe.aims }
  width * height * (width + height) * weight
}

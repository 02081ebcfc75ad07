import ./samples { usual_recipe }

fn made(recipe: Recipe) -> Puzzle { make(recipe) else panic("no puzzle for {recipe}") }

test "every recipe off the grid gets the puzzle that it asks for" (drawn: Recipe) {
  set_time_limit(120s)
  recipe = Recipe { ..drawn, on_grid: false }
  result = made(recipe)
  expect result.scene.yard == recipe.yard and result.shots.size == recipe.aims
  expect result.shots[result.answer].legs.size == recipe.bounces + 1
}

test "the usual yard always has a puzzle on the grid" (seed: u64, bounces: Bounces) {
  set_time_limit(120s)
  result = made(Recipe { ..usual_recipe(seed), bounces, on_grid: true })
  expect result.shots.size == 5
  expect result.shots.all(each => shot.bounces_on_grid(result.scene, each.aim))
}

test "the most crowded recipe works" {
  recipe = Recipe { yard: Yard { width: 8, height: 8 }, bounces: 5, aims: 8, seed: u64(each(0..5)) }
  expect made(recipe).shots.size == 8
}

test "a seed repeats its puzzle, and another seed makes another" {
  expect made(usual_recipe(1)) == made(usual_recipe(1))
  expect made(usual_recipe(1)).scene != made(usual_recipe(2)).scene
}

test "with the default options, no letter is a good guess" {
  set_time_limit(120s)
  var wins = [0; 5]
  for seed in 0..200 { wins[made(usual_recipe(u64(seed))).answer] += 1 }
  expect wins.all(count => 25 <= count <= 55)
}

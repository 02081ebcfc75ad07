import ./samples { usual_recipe }

fn two_levels(seed: u64, sheets: Int) -> Plan {
  Plan { easiest: Recipe { ..usual_recipe(seed), bounces: 1 }, up_to: 2, sheets }
}

fn made(plan: Plan) -> ClassSet { make(plan) else panic("no set for {plan}") }

test "a seed repeats its set, and the next seed shares no puzzle with it" {
  first = made(two_levels(1, 6))
  expect first == made(two_levels(1, 6))
  expect made(two_levels(2, 6)).puzzles.all(each => not first.puzzles.has(each))
}

test "the sheets rise through the levels, and each is the single puzzle for its recipe" {
  result = made(two_levels(3, 5))
  expect result.puzzles.map(each => each.scene.bounces) == [1, 1, 1, 2, 2]
  for i, recipe in result.recipes { expect maker.make(recipe) == result.puzzles[i] }
}

test "the check refuses a repeated puzzle" {
  plan = Plan { ..two_levels(0, 2), up_to: 1 }
  expect check(plan, [1, 2]) is not none
  expect check(plan, [1, 1]) is none
}

test "a search that runs out of effort makes no set" {
  plan = two_levels(1, 6)
  expect make(plan, max_effort: 5 * effort_of_attempt(plan.easiest)) is none
}

test "in the usual yard, the hardest sets need under half of the effort" {
  set_time_limit(120s)
  (bounces, aims, on_grid, sheets) = each((5, 8, false, 40), (1, 2, false, 40), (5, 5, true, 8))
  easiest = Recipe { ..usual_recipe(u64(each(0..2))), bounces, aims, on_grid }
  expect make(Plan { easiest, up_to: bounces, sheets }, usual_effort / 2) is not none
}

import ./maker

fn worked_example() -> Text {
  yard = Yard { width: 12, height: 8 }
  scene = Scene {
    yard,
    shooter: Spot { x: 2, y: 4 },
    target: Spot { x: 10, y: 4 },
    blockers: [Spot { x: 8, y: 6 }],
    bounces: 1,
  }

  solved = puzzle.check(scene, [Spot { x: 6, y: 8 }, Spot { x: 6, y: 0 }]) catch e { panic("{e}") }
  draw(Recipe { yard, bounces: 1, aims: 2, seed: 0 }, solved, is_hinted: false, number: none).xml()
}

test "the key names the answer, and says where it bounces" {
  page = worked_example()
  expect page.contains(">Bank Shot key: aim B<")
  expect page.contains(">Bounce 1 (aim B): bottom wall, 6 squares from the left<")
}

test "the key says what becomes of the wrong aim, and of no other" {
  page = worked_example()
  expect page.contains(">A: 1 bounce, blocked<") and page.count("blocked") == 1
}

test "a bounce between grid lines is given exactly" {
  legs = course.plot(Yard { width: 10, height: 8 }, Spot { x: 2, y: 3 }, Spot { x: 5, y: 8 }, 2)
  expect describe_bounce(legs[1]) == "bottom wall, 9 4/5 squares from the left"
  expect describe_bounce(legs[2]) == "right wall, 1/3 square from the bottom"
}

test "there's a copy of the yard for each leg, and a picture for each wrong aim" (drawn: Recipe) {
  set_time_limit(120s)
  recipe = Recipe { ..drawn, on_grid: false }  // Some recipes have no layout on the grid.
  page =
    draw(recipe, maker.make(recipe) else panic("no puzzle"), is_hinted: false, number: none).xml()
  expect page.count("class='copy'") == recipe.bounces + 1
  expect page.count("class='wrong'") == recipe.aims - 1
}

test "labels keep off each other" {
  var taken = List<Disc>()
  choices = [Place { x: 0.0, y: 0.0 }, Place { x: 3.0, y: 0.0 }, Place { x: 6.0, y: 0.0 }]
  expect place_label(choices, edit taken).x == 0.0
  expect place_label(choices, edit taken).x == 6.0
}

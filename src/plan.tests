import ./samples { usual_recipe }

fn ladder(sheets: SheetCount, bounces: Bounces, up_to: Bounces) -> Plan {
  Plan { easiest: Recipe { ..usual_recipe(0), bounces }, up_to, sheets }
}

fn summaries(plan: Plan) -> Text { plan.levels().map(level => level.summary()).join("; ") }

test "sheets that are left over go one each to the easiest levels" {
  expect summaries(ladder(30, 2, 2)) == "Sheets 1 to 30: 2 bounces"
  expect summaries(ladder(2, 4, 5)) == "Sheet 1: 4 bounces; Sheet 2: 5 bounces"
  expect summaries(ladder(8, 1, 3))
    == "Sheets 1 to 3: 1 bounce; Sheets 4 to 6: 2 bounces; Sheets 7 to 8: 3 bounces"
}

test "the levels are what dealing the sheets out, easiest first, would give" (plan: Plan) {
  count = plan.up_to - plan.easiest.bounces + 1
  dealt = List.filled_by(plan.sheets, i => plan.easiest.bounces + i % count).sorted()
  for i, bounces in dealt { expect plan.recipe(i + 1, 7).bounces == bounces }
}

test "the cap is the sheets for each aim, rounded up, and one more" {
  expect [2, 5, 6, 30, 31, 40].map(sheets => ladder(sheets, 2, 2).cap()) == [2, 2, 3, 7, 8, 9]
}

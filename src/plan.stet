// What a class set is asked to be, and how its sheets are shared among the levels.

import ./maker { Bounces, Recipe }

pub type SheetCount = Int where 2 <= it <= 40

// `easiest` has the first level's bounces, and the seed of the whole set.
pub data Plan { easiest: Recipe, up_to: Bounces, sheets: SheetCount }
  where easiest.bounces <= up_to < easiest.bounces + sheets

// The sheets that have this many bounces. They're numbered from 1.
pub data Level { bounces: Bounces, first: Int, last: Int }

pub fn Plan.levels(self) -> List<Level> {
  claim result.size == @up_to - @easiest.bounces + 1
  claim result[0].first == 1 and result[result.size - 1].last == @sheets
  claim every i in 1..result.size { result[i].first == result[i - 1].last + 1 }
  claim every i, level in result {
    left_over = if i < @sheets % result.size { 1 } else { 0 }
    level.bounces == @easiest.bounces + i
      and level.last - level.first + 1 == @sheets / result.size + left_over
      and level.first <= level.last
  }

  count = @up_to - @easiest.bounces + 1
  (share, extra) = (@sheets / count, @sheets % count)
  List.filled_by(count, i => Level {
    bounces: @easiest.bounces + i,
    first: i * share + min(i, extra) + 1,
    last: (i + 1) * share + min(i + 1, extra),
  })
}

// On how many sheets one letter may win, or the answer be the farthest aim from the blockers.
pub fn Plan.cap(self) -> Int {
  claim (result - 2) * @easiest.aims < @sheets <= (result - 1) * @easiest.aims

  @sheets.ceil_div(@easiest.aims) + 1
}

// Returns the recipe of the sheet with this number.
pub fn Plan.recipe(self, number: Int, seed: u64) -> Recipe {
  require 1 <= number <= @sheets

  claim is_planned(self, number, result) and result.seed == seed

  level = @levels().first_where(level => level.first <= number <= level.last)
    else panic("every sheet is in a level")
  Recipe { ..@easiest, bounces: level.bounces, seed }
}

pub fn Level.summary(self) -> Text {
  sheets = if @first == @last { "Sheet {@first}" } else { "Sheets {@first} to {@last}" }
  "{sheets}: {@bounces.with_noun("bounce", "bounces")}"
}

// The recipe has the set's options, and the bounces of the level that this sheet is in.
pub spec fn is_planned(plan: Plan, number: Int, recipe: Recipe) -> Bool {
  recipe == Recipe { ..plan.easiest, bounces: recipe.bounces, seed: recipe.seed }
    and any level in plan.levels() {
      level.first <= number <= level.last and level.bounces == recipe.bounces
    }
}

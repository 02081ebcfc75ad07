// A puzzle's two pages, for a single puzzle or for one sheet of a set.

import markup
import ./hint
import ./key
import ./maker { Recipe }
import ./puzzle { Puzzle }
import ./sheet

// Each page is drawn only when it's asked for, since a single puzzle may not need its key.
pub data Pages { recipe: Recipe, solved: read Puzzle, is_hinted: Bool, number: Int? = none }

// The sheet gets the puzzle without its answer, and package.stet keeps it from finding that.
pub fn Pages.draw_sheet(self) -> Html {
  aims = @solved.shots.map(each => each.aim)
  hint_walls = if @is_hinted { hint.walls(@solved) } else { none }
  sheet.draw(@recipe, @solved.scene, aims, hint_walls, @number)
}

pub fn Pages.draw_key(self) -> Html { key.draw(@recipe, @solved, @is_hinted, @number) }

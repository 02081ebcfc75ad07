// What tells one page from another: its sheet number, and a footer with the command that makes it
// again. A footer also pairs a sheet with its key.

import markup
import ./maker { Recipe }
import ./plan { Plan }
import ./svg { Font, Place }

const footer_font = Font { size: 2.6, color: svg.soft_ink }

// A single puzzle has no number, and then this draws nothing.
pub fn sheet_number(baseline: Place, number: Int?) -> Html {
  shown = number else return ""
  svg.text(baseline, "Sheet {shown}", Font { size: 7.5, is_bold: true })
}

pub fn puzzle_footer(baseline: Place, recipe: Recipe, is_hinted: Bool) -> Html {
  svg.text(baseline, puzzle_command(recipe, is_hinted), footer_font)
}

pub fn set_footer(baseline: Place, plan: Plan, is_hinted: Bool) -> Html {
  svg.text(baseline, set_command(plan, is_hinted), footer_font)
}

fn puzzle_command(recipe: Recipe, is_hinted: Bool) -> Text {
  options = "--seed {recipe.seed} --bounces {recipe.bounces} --aims {recipe.aims}"
  size = "--width {recipe.yard.width} --height {recipe.yard.height}"
  on_grid = if recipe.on_grid { " --on-grid" } else { "" }
  hint = if is_hinted { " --hint" } else { "" }
  "bank-shot {options} {size}{on_grid}{hint}"
}

// The real folder isn't named, since it's no longer empty.
fn set_command(plan: Plan, is_hinted: Bool) -> Text {
  up_to = if plan.up_to > plan.easiest.bounces { " --up-to {plan.up_to}" } else { "" }
  "{puzzle_command(plan.easiest, is_hinted)} --set {plan.sheets}{up_to} --dir FOLDER"
}

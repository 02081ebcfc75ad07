part saving

import cli
import io
import ./answers
import ./bundle
import ./class_set
import ./hint
import ./key
import ./maker { AimCount, Bounces, Recipe }
import ./pages { Pages }
import ./plan { Plan, SheetCount }
import ./puzzle { Puzzle }
import ./sheet
import ./shot { Scene }
import ./yard { Side, Spot, Wall, Yard }

// Makes a marble-shooting puzzle as an SVG page and its answer key as another, or a set for a
// class.
data Options {
  out: cli.File?,        // save the puzzle here, and don't print it
  key: cli.File?,        // save the answer key here
  seed: u64?,            // make this puzzle or set again, and not a new one
  bounces: Bounces = 2,  // how many walls the shot bounces off
  aims: AimCount = 5,    // how many aims to choose from
  width: Side = 12,      // the yard's width in squares
  height: Side = 10,     // the yard's height in squares
  on_grid: Bool,         // make every shot bounce only where grid lines cross
  hint: Bool,            // say on the sheet where the first bounce is
  set: SheetCount?,      // make a class set of this many puzzles
  dir: cli.File?,        // save the set in this new or empty folder
  up_to: Bounces?,       // have the set rise from --bounces to this many
}
  where (set is none) == (dir is none), "--set and --dir go together",
    set is not none or up_to is none, "--up-to needs --set",
    set is none or (out is none and key is none), "--set can't be used with --out or --key",
    bounces <= (up_to else bounces), "--up-to can't be below --bounces",
    (up_to else bounces) < bounces + (set else 1), "--set needs at least one sheet for each level"

Options is cli.Cli { dir as "--dir FOLDER" }

// Both pages are drawn from the puzzle that was made for the recipe in their footers. In a set,
// that's the puzzle with their number.
claim before sheet.draw(recipe, scene, aims, hint_walls, number) {
  if number is some(shown) {
    any class_set.make(_, _) returned some(made) {
      1 <= shown <= made.plan.sheets
        and made.recipes[shown - 1] == recipe
        and is_shown(made.puzzles[shown - 1], scene, aims, hint_walls)
    }
  } else {
    any maker.make(asked, _) returned some(made) {
      asked == recipe and is_shown(made, scene, aims, hint_walls)
    }
  }
}

claim before key.draw(recipe, solved, _, number) {
  if number is some(shown) {
    any class_set.make(_, _) returned some(made) {
      1 <= shown <= made.plan.sheets
        and made.recipes[shown - 1] == recipe
        and made.puzzles[shown - 1] == solved
    }
  } else {
    any maker.make(asked, _) returned some(made) { asked == recipe and made == solved }
  }
}

claim before answers.draw(listed, _) {
  any class_set.make(_, _) returned some(made) { made == listed }
}

// One puzzle is made, or else one set, from the options that were given.
claim before maker.make(recipe, _) {
  any cli.read<Options>(_, _, _, _, _) returned options {
    if options.set is none { not maker.make called and follows_options(recipe, options) }
  }
}

claim before class_set.make(plan, _) {
  not class_set.make called and any cli.read<Options>(_, _, _, _, _) returned options {
    follows_options(plan.easiest, options)
      and options.set == plan.sheets
      and plan.up_to == (options.up_to else options.bounces)
  }
}

// Nothing of a set is written until the folder has been found free, and the search has succeeded.
claim before save_set(folder, _) {
  is_new_or_empty(folder) returned true and class_set.make(_, _) returned some(_)
}

spec fn is_shown(made: Puzzle, scene: Scene, aims: [Spot], hint_walls: List<Wall>?) -> Bool {
  made.scene == scene
    and made.shots.map(each => each.aim) == aims
    and if hint_walls is some(named) { hint.is_fair(made, named) }
}

spec fn follows_options(recipe: Recipe, options: Options) -> Bool {
  recipe.yard.width == options.width
    and recipe.yard.height == options.height
    and recipe.bounces == options.bounces
    and recipe.aims == options.aims
    and recipe.on_grid == options.on_grid
    and (options.seed is none or options.seed == recipe.seed)
}

fn main() -> u8 { make_puzzle_or_set(maker.usual_attempts) }

// Returns the exit code.
fn make_puzzle_or_set(max_attempts: Size) -> u8 {
  options = cli.read<Options>("bank-shot") catch e { return cli.report(e) }
  recipe = Recipe {
    yard: Yard { width: options.width, height: options.height },
    bounces: options.bounces,
    aims: options.aims,
    seed: options.seed else u64(Random.below(maker.short_seeds)),
    on_grid: options.on_grid,
  }

  if options.set is some(sheets) and options.dir is some(dir) {
    plan = Plan { easiest: recipe, up_to: options.up_to else options.bounces, sheets }
    return make_set(plan, dir.path(), options.hint)
  }

  make_puzzle(recipe, options, max_attempts)
}

// Returns the exit code.
fn make_puzzle(recipe: Recipe, options: Options, max_attempts: Size) -> u8 {
  (out, key_file) = (options.out?.path(), options.key?.path())
  if key_file is some(file) {
    refuse_shared_file(out, file) catch e { return report_unwritten(e) }
  }

  made = maker.make(recipe, max_attempts) else return io.report(
    1,
    "bank-shot: seed {recipe.seed} found no fair layout, so try {easier_options(recipe)}",
  )

  pages = Pages { recipe, solved: made, is_hinted: options.hint }
  match key_file {
    none => write_puzzle(out, pages.draw_sheet().xml())
    some(file) => write_both(out, pages.draw_sheet().xml(), file, pages.draw_key().xml())
  } catch e {
    return report_unwritten(e)
  }

  0
}

// Returns the exit code.
fn make_set(plan: Plan, folder: Path, is_hinted: Bool) -> u8 {
  claim never uses files except [is_new_or_empty, save_set]

  // A set that's saved isn't reported as a failure. Losing a buffered print would make it one.
  claim if save_set returned true { result == 0 or result == closed_pipe_code }
  claim never uses Console except [io.write_stdout]

  is_free = is_new_or_empty(folder) catch e { return report_incomplete(e) }
  if not is_free { return refuse_folder() }

  made = class_set.make(plan) else {
    lower: LogLine = if plan.up_to > plan.easiest.bounces { "--set or --up-to" } else { "--set" }
    advice: LogLine = "a lower {lower}, {easier_options(plan.easiest)}"
    return io.report(
      1,
      "bank-shot: seed {plan.easiest.seed} found too few fair layouts, so try {advice}",
    )
  }

  is_saved = save_set(folder, bundle.draw(made, is_hinted)) catch e { return report_incomplete(e) }
  if not is_saved { return refuse_folder() }

  io.write_stdout(plan.levels().map(level => "{level.summary()}\n").join("")) catch e {
    if e.reason is :closed { return closed_pipe_code }
    Log.line("bank-shot: the set is saved, but its levels couldn't be printed: {e}")
  }

  0
}

fn easier_options(recipe: Recipe) -> LogLine {
  usual: LogLine = "fewer --bounces or --aims, or another --width or --height"
  if recipe.on_grid { "{usual}, or leave out --on-grid" } else { usual }
}

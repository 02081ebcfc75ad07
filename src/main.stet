import cli
import io
import ./key
import ./maker { AimCount, Bounces, Recipe }
import ./sheet
import ./yard { Side, Yard }

// Makes a marble-shooting puzzle as an SVG page, and its answer key as another.
data Options {
  out: cli.File?,        // save the puzzle here, and don't print it
  key: cli.File?,        // save the answer key here
  seed: u64?,            // make this puzzle again, and not a new one
  bounces: Bounces = 2,  // how many walls the shot bounces off
  aims: AimCount = 5,    // how many aims to choose from
  width: Side = 12,      // the yard's width in squares
  height: Side = 10,     // the yard's height in squares
  on_grid: Bool,         // make every shot bounce only where grid lines cross
}

Options is cli.Cli

// Both pages are drawn from the puzzle that was made for the recipe in their footers.
claim before sheet.draw(recipe, scene, aims) {
  any maker.make(asked, _) returned some(made) {
    asked == recipe and made.scene == scene and made.shots.map(each => each.aim) == aims
  }
}

claim before key.draw(recipe, solved) {
  any maker.make(asked, _) returned some(made) { asked == recipe and made == solved }
}

// One puzzle is made, from the options that were given.
claim before maker.make(recipe, _) {
  not maker.make called and any cli.read<Options>(_, _, _, _, _) returned options {
    recipe.yard.width == options.width
      and recipe.yard.height == options.height
      and recipe.bounces == options.bounces
      and recipe.aims == options.aims
      and recipe.on_grid == options.on_grid
      and (options.seed is none or options.seed == recipe.seed)
  }
}

fn main() -> u8 { make_pages(maker.usual_attempts) }

// Returns the exit code.
fn make_pages(max_attempts: Size) -> u8 {
  options = cli.read<Options>("bank-shot") catch e { return cli.report(e) }
  if refuse_shared_file(options) is some(code) { return code }

  recipe = Recipe {
    yard: Yard { width: options.width, height: options.height },
    bounces: options.bounces,
    aims: options.aims,
    seed: options.seed else u64(Random.below(maker.short_seeds)),
    on_grid: options.on_grid,
  }

  made = maker.make(recipe, max_attempts) else return io.report(
    1,
    "bank-shot: seed {recipe.seed} found no fair layout, so try {easier_options(recipe)}",
  )

  page = sheet.draw(recipe, made.scene, made.shots.map(each => each.aim))
  io.save_or_print(options.out?.path(), add => add(page)) catch e {
    return io.report(3, "bank-shot: can't write the puzzle: {e}")
  }

  key_file = options.key else return 0

  // If the puzzle's file is new, it couldn't be recognized under another name until now.
  if refuse_shared_file(options) is some(code) { return code }

  io.save_or_print(key_file.path(), add => add(key.draw(recipe, made))) catch e {
    return io.report(3, "bank-shot: can't write the key: {e}")
  }

  0
}

fn easier_options(recipe: Recipe) -> LogLine {
  usual: LogLine = "fewer --bounces or --aims, or another --width or --height"
  if recipe.on_grid { "{usual}, or leave out --on-grid" } else { usual }
}

// Returns none if each page has a place of its own, or else says why not and returns the exit code.
fn refuse_shared_file(options: Options) -> u8? {
  key_file = try options.key
  is_shared = share_a_file(options.out, key_file) catch e {
    return io.report(3, "bank-shot: can't write the pages: {e}")
  }

  if not is_shared { return none }
  io.report(2, "bank-shot: the puzzle and its key can't go to the same file")
}

fn share_a_file(out: cli.File?, key_file: cli.File) -> Bool {
  if out is some(file) { return io.is_same_file(file.path(), key_file.path()) }

  // The key may follow a printed puzzle down a pipe or a terminal, since that loses neither.
  io.is_same_file("/dev/stdout", key_file.path()) and io.stat(key_file.path())?.kind == :file
}

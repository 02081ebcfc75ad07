import cli
import io
import ./key
import ./maker { AimCount, Bounces, Recipe }
import ./sheet
import ./yard { Side, Yard }

// Makes a marble-shooting puzzle as an SVG page, and its answer key as another.
data Options {
  out: cli.File?,        // save the puzzle here, and don't print it
  key: cli.File?,        // save the answer key here
  seed: u64?,            // make this puzzle again, and not a new one
  bounces: Bounces = 2,  // how many walls the shot bounces off
  aims: AimCount = 5,    // how many aims to choose from
  width: Side = 12,      // the yard's width in squares
  height: Side = 10,     // the yard's height in squares
}

Options is cli.Cli

// A new seed is short enough to copy from a printed page.
const fresh_seeds = 1_000_000

// Both pages are drawn from the puzzle that was made for the recipe in their footers.
claim before sheet.draw(recipe, scene, aims) {
  any maker.make(asked, _) returned some(made) {
    asked == recipe and made.scene == scene and made.shots.map(each => each.aim) == aims
  }
}

claim before key.draw(recipe, solved) {
  any maker.make(asked, _) returned some(made) { asked == recipe and made == solved }
}

// One puzzle is made, from the options that were given.
claim before maker.make(recipe, _) {
  not maker.make called and any cli.read<Options>(_, _, _, _, _) returned options {
    recipe.yard.width == options.width
      and recipe.yard.height == options.height
      and recipe.bounces == options.bounces
      and recipe.aims == options.aims
      and (options.seed is none or options.seed == recipe.seed)
  }
}

fn main() -> u8 { make_pages(maker.usual_attempts) }

// Returns the exit code.
fn make_pages(max_attempts: Size) -> u8 {
  options = cli.read<Options>("bank-shot") catch e { return cli.report(e) }
  recipe = Recipe {
    yard: Yard { width: options.width, height: options.height },
    bounces: options.bounces,
    aims: options.aims,
    seed: options.seed else u64(Random.below(fresh_seeds)),
  }

  made = maker.make(recipe, max_attempts)
    else return io.report(1, "bank-shot: seed {recipe.seed} found no fair layout, so try another")

  page = sheet.draw(recipe, made.scene, made.shots.map(each => each.aim))
  io.save_or_print(options.out?.path(), add => add(page)) catch e {
    return io.report(3, "bank-shot: can't write the puzzle: {e}")
  }

  key_file = options.key else return 0

  // This comes after the puzzle is saved, since two names can only be compared once there's a file.
  {
    if options.out is some(out) and io.is_same_file(out.path(), key_file.path()) {
      return io.report(2, "bank-shot: --out and --key are the same file, so the key wasn't saved")
    }

    io.save_or_print(key_file.path(), add => add(key.draw(recipe, made)))
  } catch e {
    return io.report(3, "bank-shot: can't write the key: {e}")
  }

  0
}

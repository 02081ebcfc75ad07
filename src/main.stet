import cli
import io
import ./maker { AimCount, Bounces, Recipe }
import ./sheet
import ./yard { Side, Yard }

// Makes a marble-shooting puzzle as an SVG page.
data Options {
  seed: u64?,            // make this puzzle again, and not a new one
  bounces: Bounces = 2,  // how many walls the shot bounces off
  aims: AimCount = 5,    // how many aims to choose from
  width: Side = 12,      // the yard's width in squares
  height: Side = 10,     // the yard's height in squares
}

Options is cli.Cli

// A new seed is short enough to copy from a printed page.
const fresh_seeds = 1_000_000

fn main() -> u8 {
  options = cli.read<Options>("bank-shot") catch e { return cli.report(e) }
  recipe = Recipe {
    yard: Yard { width: options.width, height: options.height },
    bounces: options.bounces,
    aims: options.aims,
    seed: options.seed else u64(Random.below(fresh_seeds)),
  }

  made = maker.make(recipe)
    else return io.report(1, "bank-shot: seed {recipe.seed} found no fair layout, so try another")

  page = sheet.draw(recipe, made.scene, made.shots.map(each => each.aim))
  io.with_stdout(add => add(page)) catch e { return io.report(3, "bank-shot: {e}") }

  0
}

// Values that the tests of several modules start from.

import ./maker { Recipe }
import ./yard { Spot, Yard }

pub fn at(x: Int, y: Int) -> Spot { Spot { x, y } }

// This is what the command's default options ask for.
pub fn usual_recipe(seed: u64) -> Recipe {
  Recipe { yard: Yard { width: 12, height: 10 }, bounces: 2, aims: 5, seed }
}

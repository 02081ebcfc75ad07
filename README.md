# Bank Shot Puzzles

Makes marble-shooting puzzles for practicing reflection on squared paper: which lettered aim bounces
off a set number of walls and reaches the target, without touching another marble?

The puzzle is an A4 page in SVG. Print it at full size, and its squares are 1 cm. The key is a second
page. It shows the bouncing path beside the mirrored yards in which it becomes straight, gives each
bounce as an exact fraction, and shows where each wrong aim is blocked.

## Running it

Build it with `stet build`, which writes tmp/main.

    tmp/main --out puzzle.svg --key key.svg
    tmp/main --seed 7 --bounces 4 --aims 8 --width 16 --height 12 > hard.svg

| Option | Meaning | Default |
|-|-|-|
| `--out FILE` | Save the puzzle here | print it |
| `--key FILE` | Save the key here | no key |
| `--bounces N` | 1 to 5 | 2 |
| `--aims N` | 2 to 8 | 5 |
| `--width N`, `--height N` | The yard's size, 8 to 16 squares | 12 by 10 |
| `--on-grid` | Every shot bounces only where grid lines cross | anywhere |
| `--seed N` | Make the same puzzle again | a new one |

Each page's footer has the options that make it again, so you can get a key later. The exit code is 1
if the search finds no fair layout, 2 for a wrong option, and 3 if a page can't be written. A closed pipe
ends it quietly with 141.

## Guessing

With the default options, each letter is the answer about as often as any other. That isn't so with
all options, least of all with many aims in a small yard. Every combination was tried once with seeds
0 to 399. The most uneven was `--width 8 --height 9 --bounces 5 --aims 8`, where C was the answer 120
times and D 4 times, against an even share of 50. Tests repeat the count for the defaults, and for the
four most uneven combinations, where no letter may win more than 3 times in 10.

The layout is a better clue than the letter, since blockers are put in the wrong aims' way. Small yards
also have few layouts, so different seeds often make the same puzzle. These were counted once, with seeds
1,000 to 4,999, and no test repeats them:

| Options | A guess that needs no ruler | It wins | By luck | Different puzzles |
|-|-|-|-|-|
| the defaults | the aim farthest from any blocker | 34% | 20% | 3,911 |
| `--bounces 1` | the same | 44% | 20% | 3,938 |
| `--bounces 1 --aims 2` | the same | 87% | 50% | 2,375 |
| `--bounces 4 --aims 8 --width 8 --height 8` | the aim farthest from any other | 61% | 13% | 171 |

## What's proved

Whenever a page is drawn, it's from the one puzzle that was made for the options, and these hold.

The layout:

- It has the yard, the number of bounces and the number of aims that were asked for.
- The shooter and the marbles' centers are at least a square from the walls, and no two of them are on
  the same or neighboring spots, except diagonally. The target's center is at least three squares from
  the shooter.
- The aims are different points on the walls, in clockwise order from the top left corner, and none is
  a corner.
- At least one wrong aim would score if the blockers were taken away.

Each shot:

- It leaves the shooter, first meets a wall at its aim, stays in the yard, and leaves each wall at the
  angle at which it came in.
- As far as the wall after its last allowed bounce, even if a marble stops it sooner, it keeps at least
  half a square from every corner, and is at most ten times as long as the way to its aim.
- The answer hits the target after exactly the stated number of bounces. Every other shot hits a
  blocker, after at least one bounce.
- That's the first marble on its way: until the shot is a quarter of a square inside it, it stays at
  least a quarter of a square outside every other marble.
- On each leg that it travels, it passes every marble at least a quarter of a square inside or outside
  the edge.
- Seen in the mirrored copies, all of the legs that it travels lie on the line from the shooter through
  the aim.

The proofs stop in two places. The search isn't proved to find a layout, nor the check to accept a good
one: each layout that's proposed is checked on every run, and what's proved is that one which passes has
these properties. And they end where drawing begins, so they say nothing of what's in the SVG, or of
saving it.

## What's only checked or tested

Checked on every run: an overflow in the arithmetic would stop the program.

Checked by the compiler, from the limits in package.stet: the code that draws the puzzle page can't call
the code that follows a shot or finds the answer, and only main can draw a fresh seed or read the clock.

Only tested:

- **Both pages.** test/solve.py measures 210 puzzles from their SVG, and solves them with its own exact
  arithmetic. It checks each sheet's walls, grid, letters, instructions, worked bounces, legend and
  footer, and compares each key's paths, mirrored marbles, bounce labels, fractions and footer with what
  it found. It reads the shapes and doesn't render them, so it can't tell if one hides another.
- **That the puzzle page doesn't show the answer.** No aim is drawn differently from another, and the
  page around the yard is the same whichever letter wins.
- **That the search succeeds, and that a seed keeps its puzzle.** test/every_recipe.py makes one puzzle
  for each of the 2,835 combinations of options, and checks that none has changed.
- **Saving, and the exit codes.** test/outputs.py checks that neither page is lost under the other, with
  links and redirections. No options are known that make the search give up, so the test of exit code 1
  allows it one attempt in place of 5,000.
- **How often each letter wins,** as far as Guessing says.

`stet prove` checks the proofs, and `stet test --scripts` runs the tests. The scripts need python3.

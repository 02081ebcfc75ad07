# Bank Shot Puzzles

Makes marble-shooting puzzles for practicing reflection on squared paper: which lettered aim bounces
off a set number of walls and reaches the target, without touching another marble?

The puzzle is an A4 page in SVG. Print it at full size, and its squares are 1 cm. The key is a second
page. It shows the bouncing path beside the mirrored yards in which it becomes straight, gives each
bounce as an exact fraction, and shows where each wrong aim is blocked.

## Running it

Build it with `stet build`, which writes tmp/main.

    tmp/main --out puzzle.svg --key key.svg
    tmp/main --seed 7 --bounces 4 --aims 8 --width 16 --height 12 > hard.svg

| Option | Meaning | Default |
|-|-|-|
| `--out FILE` | Save the puzzle here | print it |
| `--key FILE` | Save the key here | no key |
| `--bounces N` | 1 to 5 | 2 |
| `--aims N` | 2 to 8 | 5 |
| `--width N`, `--height N` | The yard's size, 8 to 16 squares | 12 by 10 |
| `--seed N` | Make the same puzzle again | a new one |

Each page's footer has the options that make it again, so you can get a key later. The exit code is 1
if the search finds no fair layout, 2 for a wrong option, and 3 if a page can't be written.

## Guessing

With the default options, each letter is the answer about as often as any other. That isn't so with
all options, least of all with many aims in a small yard. Every combination was tried once with seeds
0 to 399. The most uneven was `--width 8 --height 9 --bounces 5 --aims 8`, where C was the answer 120
times and D 4 times, against an even share of 50. Tests repeat the count for the defaults, and for the
four most uneven combinations, where no letter may win more than 3 times in 10.

## What's proved

For every shot in every puzzle, before it's drawn:

- It leaves the shooter toward its aim, stays in the yard, and leaves each wall at the angle at which
  it came in.
- It keeps at least half a square from every corner.
- The answer hits the target after exactly the stated number of bounces. Every other shot hits a
  blocker, after at least one bounce. In each case, that's the first marble on its way.
- On each leg that it travels, it passes every marble at least a quarter of a square inside or outside
  the edge.
- Seen in the mirrored copies, all of its legs lie on the line from the shooter through the aim.

The search isn't proved to find such a layout. Each one that it proposes is checked on every run, and
what's proved is that a layout which passes that check has these properties.

## What's only checked or tested

Checked on every run, and tested: marbles don't touch, aims are different points on the walls, no shot
is too long to rule, and at least one wrong aim would score without the blockers.

Only tested: the drawing and wording of both pages, that the puzzle page doesn't show the answer, that a seed repeats its puzzle, and that the search succeeds. test/solve.py
measures 210 puzzles from their SVG, solves them with its own exact arithmetic, and compares each
key's paths, mirrored marbles and fractions with what it found.

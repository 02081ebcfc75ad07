# Bank Shot Puzzles

This program makes puzzles with which geometry pupils can practice reflection on squared paper. Each
puzzle shows a walled yard with a shooter, a target, some blocking marbles and several lettered aims on the
walls. The pupil uses a pencil and ruler to find the one aim that bounces off a set number of walls and
reaches the target, without touching another marble.

You can make a single puzzle, or a class set in which every pupil gets a different one. Each puzzle is a
page of A4, and has a second page as its key. The key shows the bouncing path beside the mirrored yards in
which it becomes straight. It also gives each bounce as an exact fraction, and shows where each wrong aim is
blocked.

## Make and print a puzzle

You need Stet to build the program. Run these commands in this folder. The first writes the program to
tmp/main, and you only need it once.

    stet build
    tmp/main --seed 7 --out puzzle.svg --key key.svg

That saves a puzzle in `puzzle.svg` and its key in `key.svg`, and replaces any files that have those names.
This puzzle has two bounces and five aims, and its answer is A. The *seed* is the number that picks the
puzzle, so leave out `--seed 7` to get a new one each time.

To print a page, open its SVG file in the Chromium browser and print it with the default settings. It comes
out as one page of A4 at full size, and a key comes out sideways. If you've changed those settings, or use
another program, choose A4, 100% and no margins, and landscape for a key. Then check that a puzzle's squares
are 1 cm wide.

Each page's footer has the command that makes it again, so you can get a key later. The footer calls the
program `bank-shot`, so type `tmp/main` in its place, and add `--out` and `--key`.

## Make and print a class set

This command makes 30 different sheets, which rise from one bounce to three. It saves them in the folder
`class`, which has to be new or empty. Here too, leave out `--seed 7` to get a new set.

    tmp/main --set 30 --dir class --bounces 1 --up-to 3 --seed 7

It tells you which sheets are at each level. The levels get equally many sheets, and any that are left over
go one each to the easiest.

    Sheets 1 to 10: 1 bounce
    Sheets 11 to 20: 2 bounces
    Sheets 21 to 30: 3 bounces

For the pupils, open `class/sheets.html` in a browser, and print it on A4, at 100% and with no margins. For
yourself, print `class/answers.svg` as you would a puzzle. Any one sheet or key prints in that way too.

| File | Who it's for | What it holds |
|-|-|-|
| `sheets.html` | The pupils | It has every sheet, in order. |
| `sheet-01.svg` onward | The pupils | Each is one sheet. Its footer makes that puzzle again, without the number. |
| `key-01.svg` onward | The teacher | Each is the key to the sheet with its number. |
| `answers.svg` | The teacher | It lists each sheet's bounces, letter and seed. Its footer makes the whole set again, once you put a new folder in place of the word FOLDER. |

Before marking a sheet, match the seed in its footer with the seed in its row of `answers.svg`. If they
differ, the list belongs to another set. Two sets made with the same `--seed` and different options can
share sheets' seeds and still have different answers, so give each set its own seed, or else compare the
rest of the footers too.

No two sheets have the same shooter, target and winning aim, however the yard is flipped or turned. A set
also has a *cap* on how often one letter wins, which [Guessing](#guessing) explains.

## Give a hint

Add `--hint` for pupils who need a start. It puts a line like this one under a sheet's instructions:

    Hint: the first bounce is on the top wall.

The line covers nothing and moves nothing, and the only other change is that every footer says `--hint`. The
puzzles, the letters and the sheet numbers stay the same, so you mark hinted sheets from the same answers.

To make a hinted copy of a set that's already printed, copy the options from the footer of its
`answers.svg`, add `--hint`, and put a new folder in place of FOLDER. The set above has this footer:

    bank-shot --seed 7 --bounces 1 --aims 5 --width 12 --height 10 --set 30 --up-to 3 --dir FOLDER

So run this, and print `helped/sheets.html`, or just the sheets that you need:

    tmp/main --seed 7 --bounces 1 --aims 5 --width 12 --height 10 --set 30 --up-to 3 --dir helped --hint

A sheet's own footer, with `--hint`, makes a hinted copy of that one puzzle, without its number.

A hint never gives the answer away. Naming a wall with only one aim would, so such a wall is named along
with others: `Hint: the first bounce is on the top or left wall.` The same goes for one more wall if just
one aim is alone, or pupils could learn that a wider hint means that aim. A hint never names all four
walls: with one aim on each, it says `top or right` or else `bottom or left`. NOTES.md has the exact rule.

Hints work best with many aims. In seeds 0 to 999 of the usual yard, counted once, 49% named a single wall
with five aims, and 72% with eight. A hint may rule out no aim, and with two or three aims it never rules
one out.

## Options

| Option | What it does | Without it |
|-|-|-|
| `--out FILE` | Saves the puzzle in this file. | The SVG goes to standard output. |
| `--key FILE` | Saves the key in this file. | There's no key. |
| `--bounces N` | Sets the number of bounces, from 1 to 5. | There are 2. |
| `--aims N` | Sets the number of aims, from 2 to 8. | There are 5. |
| `--width N`, `--height N` | Set the yard's sides, from 8 to 16 squares. | The yard is the usual one, 12 by 10. |
| `--on-grid` | Makes every shot bounce only where grid lines cross. | A shot may bounce between them. |
| `--hint` | Says on the sheet which wall the first bounce is on. | There's no hint. |
| `--seed N` | Makes the same puzzle or set again. | It makes a new one. |
| `--set N` | Makes a class set of 2 to 40 puzzles. | It makes one puzzle. |
| `--dir FOLDER` | Saves the set in this new or empty folder. | A set can't be made. |
| `--up-to B` | Has the set rise from `--bounces` to B, which is at most 5. | The set has one level. |

`--set` needs `--dir`, and doesn't go with `--out` or `--key`. For example, this makes one hard puzzle:

    tmp/main --seed 7 --bounces 4 --aims 8 --width 16 --height 12 > hard.svg

## If something goes wrong

**It finds no fair layout, or too few.** It writes nothing, and exits with 1. Try another seed, or the easier
options that it suggests. Without `--on-grid`, the usual yard fills every set, but yards up to about 10 by 10
or 8 by 11 may have too few layouts for a large one. With `--on-grid`, see the next section.

**It refuses an option or a folder.** It exits with 2 for a wrong option, or for a folder that isn't empty. A
hidden file counts. If you stop a set with Ctrl-C while it's being saved, that can leave a hidden file whose
name ends in `.saving~`, so the folder looks empty and is still refused. Delete that file, or choose a new
folder. Of two runs that race for one folder, one saves its set, and the other is refused and changes nothing.

**It can't save a set.** It says that the set is incomplete, and exits with 3. Empty the folder, and run the
command again. If only the levels can't be printed, it says that the set is saved, and exits with 0.

**It can't write a puzzle or its key.** It exits with 3, and both files stay as they were, or absent if they
were absent. That has limits, and after one of these, check that the two pages' footers match:

- A page that was already printed, to a pipe, a terminal or a file named with `>`, can't be taken back.
- A run that's killed, or loses power, may have replaced only one of the files.
- Two runs at once with the same files may leave one's puzzle beside the other's key.
- If a save fails at its very last step, what was replaced is put back as a copy. Should that fail too,
  the message says `can't put a file back as it was`.

**Its output goes to a pipe that has closed.** It ends quietly with 141. If it was making a set, the set is saved.

## Which yards suit `--on-grid`

The usual 12 by 10 yard suits it. With five aims, that yard always has a single puzzle, and fills every set of
up to eight sheets a level. Any yard with a side of 16 suits it too, and so does one with a side of 12, unless
the other is 11. Sides of 11 and 13 are the worst.

For each width and height, this table gives the highest `--up-to` for a set with five aims and eight sheets a
level, from `--bounces 1`. Each was tried with 40 seeds.

| | 8 | 9 | 10 | 11 | 12 | 13 | 14 | 15 | 16 |
|-|-|-|-|-|-|-|-|-|-|
| **8** | 3 | 3 | 4 | 3 | 5 | 4 | 5 | 5 | 5 |
| **9** | 3 | 2 | 3 | 2 | 5 | 3 | 3 | 5 | 5 |
| **10** | 4 | 3 | 3 | 3 | 5 | 4 | 5 | 5 | 5 |
| **11** | 3 | 2 | 3 | 2 | 4 | 2 | 5 | 4 | 5 |
| **12** | 5 | 5 | 5 | 4 | 5 | 5 | 5 | 5 | 5 |
| **13** | 4 | 3 | 4 | 2 | 5 | 2 | 4 | 4 | 5 |
| **14** | 5 | 3 | 5 | 5 | 5 | 4 | 5 | 5 | 5 |
| **15** | 5 | 5 | 5 | 4 | 5 | 4 | 5 | 4 | 5 |
| **16** | 5 | 5 | 5 | 5 | 5 | 5 | 5 | 5 | 5 |

A seed can miss a set that the table allows. If yours does, try another. For example, `--seed 5007` misses the
set of 40 in the 11 by 14 yard, and `--seed 5008` finds it.

A single puzzle with five aims works in every yard but these, either way round, which have no layout:

- At three bounces or more, 11 by 11, 11 by 13 and 13 by 13 have none.
- At five bounces, 8 by 11, 9 by 9, 9 by 10, 9 by 11, 10 by 11 and 15 by 15 have none either.

More aims rule out more yards, but one or two bounces always work.

## Guessing

A pupil can do better than luck without a ruler, so ask to see the path as well as the letter.

### In a class set

A set's cap is its sheets divided by the aims, rounded up, plus one, so it's 7 for 30 sheets with five aims. No
letter wins on more sheets than that, and nor does the aim that's strictly the farthest from the blockers.

Apart from the letters, the cap covers that one guess only. In one-bounce sets, the aim nearest the target wins
about 35% of sheets, against 20% by luck.

The cap doesn't allow for hints. In one-bounce sets with hints, picking the farthest from the blockers of the
aims that the hint leaves wins about 53% of sheets, against 40% by luck.

Those figures were counted once, in sets of 30 with five aims and seeds 0 to 99, and no test repeats them.

### In single puzzles

These figures are for puzzles without `--on-grid` or `--hint`.

With the default options, each letter is the answer about as often as any other. That isn't so with
all options, least of all with many aims in a small yard. Every combination was tried once with seeds
0 to 399. The most uneven was `--width 8 --height 9 --bounces 5 --aims 8`, where C was the answer 120
times and D 4 times, against an even share of 50. Tests repeat the count for the defaults, and for the
four most uneven combinations, where no letter may win more than 3 times in 10.

The layout is a better clue than the letter, since blockers are put in the wrong aims' way. Small yards
also have few layouts, so different seeds often make the same puzzle. These were counted once, with seeds
1,000 to 4,999, and no test repeats them:

| Options | A guess that needs no ruler | It wins | By luck | Different puzzles |
|-|-|-|-|-|
| the defaults | the aim farthest from any blocker | 34% | 20% | 3,911 |
| `--bounces 1` | the same | 44% | 20% | 3,938 |
| `--bounces 1 --aims 2` | the same | 87% | 50% | 2,375 |
| `--bounces 4 --aims 8 --width 8 --height 8` | the aim farthest from any other | 61% | 13% | 171 |

## What's proved

A proof covers every input, while a test tries only some. Stet's compiler checks the proofs.

A run makes one puzzle or one set, from the options that you gave. A sheet and its key are drawn from that
same puzzle, or in a set, from the puzzle with their number. These rules hold for every puzzle.

This is proved of the layout:

- It has the yard, the number of bounces and the number of aims that were asked for.
- The shooter and the marbles' centers are at least a square from the walls, and no two of them are on
  the same or neighboring spots, except diagonally. The target's center is at least three squares from
  the shooter.
- The aims are different points on the walls, in clockwise order from the top left corner, and none is
  a corner.
- At least one wrong aim would score if the blockers were taken away.

This is proved of each shot:

- It leaves the shooter, first meets a wall at its aim, stays in the yard, and leaves each wall at the
  angle at which it came in.
- As far as the wall after its last allowed bounce, even if a marble stops it sooner, it keeps at least
  half a square from every corner, and is at most ten times as long as the way to its aim.
- The answer hits the target after exactly the stated number of bounces. Every other shot hits a
  blocker, after at least one bounce.
- That's the first marble on its way: until the shot is a quarter of a square inside it, it stays at
  least a quarter of a square outside every other marble.
- On each leg that it travels, it passes every marble at least a quarter of a square inside or outside
  the edge.
- Seen in the mirrored copies, all of the legs that it travels lie on the line from the shooter through
  the aim.
- With `--on-grid`, it makes all of the stated number of bounces where grid lines cross, even past the
  marble that stops it.

This is proved of a hint:

- It's true: the winning aim, which is the first bounce, is on a wall that it names.
- It leaves a choice: at least one wrong aim is on a named wall too.
- It never names all four walls.
- The search for a puzzle or a set gets the same options and seed, with or without `--hint`.

Two more things are proved of the rule that chooses a hint's walls:

- Knowing the rule doesn't reveal the answer: some other aim would get the very same hint if it won.
- If the answer shares its wall with another aim, the rule names only that wall. The exception is a puzzle
  in which exactly one aim has a wall to itself.

That a sheet's hint follows this rule is only tested: the proofs would allow a hint that named more walls
than it needs to, up to three. It's also only tested which pair is named when each wall has one aim, that
`--hint` puts the line on the sheet, and how it's worded.

This is proved of a set:

- It has as many sheets as were asked for, rising through the levels, which are shared out as said above.
- Each of its puzzles can be made again alone, from the options chosen for its sheet's and key's footers.
- No two have the same shooter, target and winning aim, however the yard is flipped or turned onto itself.
- No letter wins on more sheets than the cap, and the answer is strictly the farthest aim from the
  blockers on no more than the cap.
- The list of answers is drawn from the same set as the sheets and the keys.
- Nothing is saved until the whole set has been found, and the folder has been judged new or empty.
  That it's judged rightly is only tested.
- Once its save has reported success, the exit code is 0 or 141. That the save reports rightly, even in a
  race, and that 141 is only for a closed pipe, are only tested.

Two gaps apply to all of these rules:

- The search isn't proved to succeed. Every layout or set that it proposes is checked, on every run. What's
  proved is that one which passes the check follows the rules, and not that a good one always passes.
- The proofs end where drawing begins. What a page shows, including its answer letter and its footer, and
  which file it's saved in, are only tested.

## What's only checked or tested

The arithmetic is checked on every run, so an overflow would stop the program.

The compiler checks the limits in package.stet. By those, the code that draws the puzzle page can't call
the code that follows a shot, finds the answer or chooses a hint, and only main can draw a fresh seed or
read the clock.

The rest is only tested:

- **Both pages.** test/solve.py measures 375 puzzles, 60 on the grid and 105 with hints, from their SVG,
  and solves them with its own exact arithmetic. It checks each sheet's walls, grid, letters,
  instructions, worked bounces, legend and footer, and compares each key's paths, mirrored marbles,
  bounce labels, fractions and footer with what it found. It reads the shapes and doesn't render them, so
  it can't tell if one hides another.
- **That the puzzle page doesn't show the answer.** No aim is drawn differently from another, and the
  page around the yard is the same whichever letter wins, apart from any hint.
- **A hint's line.** test/solve.py checks its walls against the picture, and that it's in the
  instructions' type and ends above the yard's letters. Other tests compare hinted pages with plain ones,
  which differ only in that line and the footers.
- **That the search succeeds, and that a seed keeps its puzzle.** test/every_recipe.py makes one puzzle
  for each of the 2,835 combinations of options, and checks that none has changed.
- **Saving, and the exit codes.** test/outputs.py checks that neither page is lost under the other, with
  links, pipes and redirections. Off the grid, no options are known that make a single puzzle's search give
  up, so the test of exit code 1 there allows it one attempt in place of 5,000.
- **That a run saves both pages or neither.** A simulated disk fails at each step in turn, and
  test/lost_pages.py loses each page to real size limits, missing folders and closed pipes.
- **A set's files.** test/sets.py makes sets of several kinds and solves every sheet. It compares each sheet's
  key and its row in the list of answers, checks the repeats and the caps from the pictures, and runs each
  set's and sheet's footer. It also tries failures, their times, and several runs into one folder.
- **Printing.** test/printing.py prints `sheets.html` and each kind of single page to PDF from Chromium, if
  that's installed, and measures the pages. No other browser was tried, and no real printer.
- **That a set is found, and that a seed keeps its set.** test/every_set.py makes the largest set for each
  range of levels and each number of aims in the usual yard, and for each range on the grid with five
  aims. test/grid_yards.py tries each yard above with one seed. That the listed yards have no layout at
  all, and that one or two bounces always work, come from an exhaustive search that was run once.
- **That a set's letters follow no pattern.** test/patterns.py tries to learn them from 200 sets, by a
  sheet's number, its seed and the earlier answers. No clue may be right one time in four.
- **How often each letter wins,** as far as Guessing says.

`stet prove` checks the proofs, and `stet test --scripts` runs the tests. The scripts need python3.
AGENTS.md says where things are in the code, and NOTES.md has the rules that a change has to keep.

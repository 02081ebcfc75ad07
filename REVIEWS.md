# Reviews

## 2027-01-09, at 9def5f0

No bug found.

### Tried

- 5,000 random choices of options and seed, with `--hint`. The 4,883 that made a puzzle were solved from their
  pictures by test/solve.py, and differ from the plain pages only in the hint and the footers. The rest were
  on the grid, and gave up with exit code 1 within a second.
- 17,000 more hinted sheets, single and in sets, read by a script of my own. No hint was false, or left only one aim.
- README.md's promises that a search succeeds, with new seeds: about 21,000 sets and 42,000 single puzzles.
  One set from the table was missed (5 below). The slowest failure took 4 s.
- 300 puzzles and a set of 40 against the build from before `--hint`. They're the same, byte for byte.
- Sheets and keys for the largest, the tallest and the widest yards, and a list of 40 answers, in Chromium.
- Folders and files by links, `..` and odd names, wrong options, a write cut short, a full or closed standard
  output, a kill during a save, and hinted and plain sets racing into one folder. Two sets never mixed.

### For the owner to decide

NOTES.md or README.md allows each of these, but they could hurt a user.

1. **Half of the usual hints aren't the ticket's line, and some say nothing.** This is the open question in
   NOTES.md. In seeds 0 to 999, 51% name several walls, and 19% do so though the answer shares its wall, as with
   `--hint --seed 9`. A hint rules out no aim on 3.5% of sheets with five aims, 19% with four, and all with two
   or three, and the teacher isn't told. `--hint --aims 4 --seed 8` prints "Hint: the first bounce is on the
   top, right, bottom or left wall."
2. **A new puzzle can be left beside an old key.** After `--seed 1 --out p.svg --key k.svg`, I ran the same with
   `--seed 2` and too little room for the key. It said so and exited with 3, but p.svg was seed 2's and k.svg was
   still seed 1's. Only their footers show it.
3. **After Ctrl-C, a set's folder can look empty and still be refused.** Of 30 sets interrupted while saving, 18
   left a hidden file such as `.sheet-02.svg.89c887dbbc92dc7d.saving~`. After `rm class/*`, the same command exits
   with 2 and "--dir must be empty or a new folder", and doesn't name the file.
4. **A set's cap on guessing doesn't allow for hints.** In `--set 30 --bounces 1 --hint`, seeds 0 to 99, picking the
   hinted aim that's farthest from the blockers wins on 53% of sheets, against 40% by luck. Without the hint it
   wins on 27%, against 20%. For single puzzles with one bounce and a hint, it wins on 65%.
5. **A set from README.md's table can be missed.** `--on-grid --width 11 --height 14 --set 40 --bounces 1 --up-to 5
   --seed 5007 --dir class` exits with 1. The 99 other seeds that I tried work, but the message doesn't suggest
   another seed.
6. **A whole set can be reported as a failure.** With `> /dev/full`, a set is saved in full and the exit code is 101,
   which README.md doesn't list. And a run that loses a race for a folder says "the set is incomplete", though the
   winner's set there is whole, and README.md's advice is then to empty the folder.

## 2027-01-09, a second look, at ba14b3a

No bug found. The code is as it was for the review above, so this one looked elsewhere.

### Tried

- What hides what on 17,000 keys, which no test measures. No bounce label covers another label, a bounce, the path,
  a caption or the shooter. Under 1% cover a marble's edge, as NOTES.md allows, and none covers its center.
  I also looked at a sheet in gray, as if photocopied.
- The figures in README.md's Guessing and Hints that were counted only once. All came out the same.
- README.md's nine yards with no layout on the grid, by an exhaustive search of my own. None has one.
- One and two bounces on the grid in every yard, with 2, 6, 7 and 8 aims: all 1,944 runs worked. Of 540 sets of 40
  off the grid, in yards of every size, the 26 that failed were all in the small yards that README.md warns of.
- 2,000 random options and seeds against the first finished build, 22950fb. The layouts and answers are the same.
- 22 guesses that need no ruler, on 600 sets with 15 choices of options (1 below).
- Single SVG pages printed from Chromium (3 below).
- Repeated and misspelled options, `-`, empty and non-UTF-8 names, nested new folders, named pipes, `/dev/fd`,
  a private key file, a deleted working folder, another locale, and single puzzles made at the same time (4 below).

### For the owner to decide

None of these breaks a rule, but they could hurt a user.

1. **A one-bounce set can be guessed by picking the aim nearest the target.** The cap covers only the aim farthest
   from the blockers, and README.md's Guessing says just "A set has its caps". In `--set 30 --bounces 1`, seeds 0
   to 99, the nearest aim wins on 35% of sheets, against 20% by luck, and on more than the cap of 7 in 93 sets.
   With `--aims 2` it wins on 76%. In `--set 30 --bounces 1 --on-grid --seed 2`, it wins on 18 of the 30.
2. **Nothing on paper ties a list of answers to its sheets.** The list has only the set's seed, and a sheet has only
   its own. With `--set 30 --seed 1`, the list says seed 1, and sheet 1 says 83777. A teacher who prints sets for two
   classes can mark one from the other's list, and can tell them apart only by the keys or the saved files.
3. **A single SVG page doesn't print at full size from a browser by default.** With Chromium's defaults, which were
   US Letter here, a sheet has 9.4 mm squares and spills onto a second page, and a key is upright at 67%.
   `sheets.html` prints rightly. README.md gives print settings only for that file, though it also suggests
   printing "just the sheets that you need".
4. **Two runs at once can leave one's puzzle beside the other's key, and both exit with 0.** I ran `--seed 1` and
   `--seed 2` together, both with `--out p --key k`, and the pages didn't match in 82 of 200 tries. Only their
   footers show it. NOTES.md gives this outcome only for a failed or killed save.

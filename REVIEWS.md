# Reviews

## 2027-01-09, at 9def5f0

No bug found.

### Tried

- 5,000 random choices of options and seed, with `--hint`. The 4,883 that made a puzzle were solved from their
  pictures by test/solve.py, and differ from the plain pages only in the hint and the footers. The rest were
  on the grid, and gave up with exit code 1 within a second.
- 17,000 more hinted sheets, single and in sets, read by a script of my own. No hint was false, or left only one aim.
- README.md's promises that a search succeeds, with new seeds: about 21,000 sets and 42,000 single puzzles.
  One set from the table was missed (5 below). The slowest failure took 4 s.
- 300 puzzles and a set of 40 against the build from before `--hint`. They're the same, byte for byte.
- Sheets and keys for the largest, the tallest and the widest yards, and a list of 40 answers, in Chromium.
- Folders and files by links, `..` and odd names, wrong options, a write cut short, a full or closed standard
  output, a kill during a save, and hinted and plain sets racing into one folder. Two sets never mixed.

### For the owner to decide

NOTES.md or README.md allows each of these, but they could hurt a user.

1. **Half of the usual hints aren't the ticket's line, and some say nothing.** This is the open question in
   NOTES.md. In seeds 0 to 999, 51% name several walls, and 19% do so though the answer shares its wall, as with
   `--hint --seed 9`. A hint rules out no aim on 3.5% of sheets with five aims, 19% with four, and all with two
   or three, and the teacher isn't told. `--hint --aims 4 --seed 8` prints "Hint: the first bounce is on the
   top, right, bottom or left wall."
2. **A new puzzle can be left beside an old key.** After `--seed 1 --out p.svg --key k.svg`, I ran the same with
   `--seed 2` and too little room for the key. It said so and exited with 3, but p.svg was seed 2's and k.svg was
   still seed 1's. Only their footers show it.
3. **After Ctrl-C, a set's folder can look empty and still be refused.** Of 30 sets interrupted while saving, 18
   left a hidden file such as `.sheet-02.svg.89c887dbbc92dc7d.saving~`. After `rm class/*`, the same command exits
   with 2 and "--dir must be empty or a new folder", and doesn't name the file.
4. **A set's cap on guessing doesn't allow for hints.** In `--set 30 --bounces 1 --hint`, seeds 0 to 99, picking the
   hinted aim that's farthest from the blockers wins on 53% of sheets, against 40% by luck. Without the hint it
   wins on 27%, against 20%. For single puzzles with one bounce and a hint, it wins on 65%.
5. **A set from README.md's table can be missed.** `--on-grid --width 11 --height 14 --set 40 --bounces 1 --up-to 5
   --seed 5007 --dir class` exits with 1. The 99 other seeds that I tried work, but the message doesn't suggest
   another seed.
6. **A whole set can be reported as a failure.** With `> /dev/full`, a set is saved in full and the exit code is 101,
   which README.md doesn't list. And a run that loses a race for a folder says "the set is incomplete", though the
   winner's set there is whole, and README.md's advice is then to empty the folder.

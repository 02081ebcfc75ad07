# Notes

## Open questions about the spec

None.

## Rules that must always hold

1. Exactly one marked aim reaches the target after the stated number of bounces, touching no other
   marble on its way, and the key names that aim.
2. A shot stays in the yard, and leaves each wall at the angle at which it came in.
3. Every hit and every miss is plain enough to judge with a pencil and ruler, and no offered shot strikes
   a corner or comes near one. README.md gives the margins.
4. The straight line in the key is the bouncing path, seen in the mirrored yards.
5. With `--on-grid`, every offered shot makes all of the stated number of bounces where grid lines cross,
   including those that it would make if no marble stopped it.
6. Nothing that a pupil is handed gives an answer away. A hint is never false, never names all four walls,
   and always leaves at least two aims to try, even for a pupil who knows how hints are chosen.
7. The same options and seed give the same puzzles, letters and sheet numbers, with or without `--hint`,
   and in later versions too, since a printed footer is the way back to its keys. A sheet from a set is
   the single puzzle that its own footer makes.
8. A set's list of answers, its keys and its sheets agree, and each row gives the seed in its sheet's footer.
9. No two sheets of a set have the same shooter, target and winning aim, even after the yard is flipped
   or turned onto itself.
10. A set's cap is its sheets divided by the aims, rounded up, plus one. No letter wins on more sheets
    than that. Nor is the answer strictly the farthest aim from its nearest blocker's center on more.
11. A search that fails relaxes no rule and writes nothing.
12. Old keys never end up beside new sheets. A set is only saved in a new or empty folder, and a run that
    can't write one of a puzzle's two files changes neither, within the limits that README.md gives.
13. A set that was saved in full is never reported as incomplete, by its own run or by one that lost its folder.

## Other rules

Layouts and shots:

- The shooter, the marbles' centers and the aims are all where grid lines cross. A marble is one square
  wide. No aim is square on to its wall.
- A shot is over at the first marble that it touches, or else at the wall after its last allowed bounce.
  Whether it would find the target or a corner later on doesn't count. With `--on-grid`, that wall may be
  met between grid lines.
- A shot may pass back over the shooter, which is only a point.
- A blocker may be in no shot's way, if one that was placed later stops its shot sooner.
- In the key's mirrored yards, a bounce's label may cover the edge of a marble where there's no room.

Searching:

- A search gives up after a fixed amount of work, and not by the clock, so that a footer works on a slow
  machine too. It takes under ten seconds, and may miss a rare layout that another seed finds.
- A set that fails for want of layouts says "too few", even if it found none.

Saving:

- If the two pages would go to one file, by any names or by redirection, the command is refused and the
  file is left as it was, or absent. Without `--out`, `--key /dev/stdout` may print the key after the
  puzzle, to a pipe or a terminal.
- A printed puzzle comes out before its key is tried. A key is printed only once its puzzle has been
  printed or written in full, though the puzzle's file is replaced after that.
- A set never replaces a file. If its save fails or is killed, the files so far stay, and `answers.svg`,
  which is saved last, is missing.

Sets:

- Two sheets of a set may share a shooter and a target, if different aims win.
- A sheet's footer doesn't count as giving its answer away, though a pupil who has the program can make
  that sheet's key from it. The set's own seed is only on the list of answers.
- A set's letters follow no pattern: nothing in a sheet's number, its seed or its neighbors' letters tells
  its own, beyond what the cap implies. So one may win twice running, and one may not win at all.

Hints:

- A hint names just the wall of the winning shot's first bounce, unless that wall is *pooled*, and then it
  names all of the walls in its pool, clockwise from the top. The walls that have one aim each are a pool.
  If there's only one of those, it's pooled with the wall that has the next fewest aims, not counting empty
  walls, and the first clockwise from the top if two tie. If there are four, they make two pools: top and
  right, and bottom and left.

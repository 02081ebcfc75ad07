# Notes

## Open questions about the spec

None.

## Rules that must always hold

1. Exactly one marked aim reaches the target after the stated number of bounces, touching no other
   marble on its way, and the key names that aim.
2. A shot stays in the yard, and leaves each wall at the angle at which it came in.
3. No offered shot strikes a corner, or comes near one.
4. Every hit and every miss is plain enough to judge with a pencil and ruler.
5. The straight line in the key is the bouncing path, seen in the mirrored yards.
6. Nothing that a pupil is handed gives an answer away. So a hint always leaves at least two aims to try,
   even for a pupil who knows how hints are chosen.
7. The same options and seed make the same puzzle or set, in later versions too, since a printed footer
   is the way back to its keys. A sheet from a set is the single puzzle that its own footer makes.
8. With `--on-grid`, every offered shot makes all of the stated number of bounces where grid lines cross,
   including those that it would make if no marble stopped it.
9. A set's list of answers, its keys and its sheets agree, and each row gives the seed in its sheet's footer.
10. No two sheets of a set have the same shooter, target and winning aim, even after the yard is flipped
    or turned onto itself.
11. A set's cap is its sheets divided by the aims, rounded up, plus one. No letter wins on more sheets
    than that. Nor is the answer strictly the farthest aim from its nearest blocker's center on more.
12. A set is only saved in a new or empty folder, so that old keys never end up beside new sheets.
13. A search that fails relaxes no rule and writes nothing.
14. A hint is never false, and never names all four walls.
15. The same options and seed give the same puzzles, letters and sheet numbers, with or without `--hint`.
16. A run that can't write one of its two files changes neither. README.md gives the limits.
17. A set that was saved in full is never reported as incomplete, by its own run or by one that lost its folder.

## Other rules

- Too close to judge is within a quarter of a square (2.5 mm on the printed sheet) of a marble's edge, on
  either side, or half a square of a corner.
- A shot is over at the first marble that it touches, or else at the wall after its last allowed bounce.
  Whether it would find the target or a corner later on doesn't count.
- A blocker spoils every wrong aim: none merely misses, or reaches the target too soon.
- Among single puzzles, some letters may win more often than others, the layout may hint at the answer,
  and two seeds may make the same puzzle.
- The shooter, the marbles' centers and the aims are all where grid lines cross. A marble is one square
  wide, and none is on a spot next to another or to the shooter, except diagonally.
- The aim itself is the first bounce. No aim is square on to its wall.
- A shot may pass back over the shooter, which is only a point.
- A shot's whole course, as far as the wall after its last allowed bounce, keeps clear of the corners
  even if a marble stops it sooner. That course is at most ten times as long as the way to its aim,
  since a slip of the ruler grows with the distance.
- The target is at least three squares from the shooter.
- At least one wrong aim would score if the blockers were taken away.
- A blocker may be in no shot's way, if one that was placed later stops its shot sooner.
- In the key's mirrored yards, a bounce's label may cover the edge of a marble where there's no room.
- Aims are lettered clockwise from the top left corner.
- `--out` and `--key` replace files that are already there. If the two pages would go to one file, by
  any names or by redirection, the command is refused and the file is left as it was, or absent.
  Without `--out`, `--key /dev/stdout` may print the key after the puzzle, to a pipe or a terminal.
- A printed puzzle comes out before its key is tried. A key is printed only once its puzzle has been
  printed or written in full, though the puzzle's file is replaced after that.
- With `--on-grid`, the wall after a shot's last bounce may be met between grid lines.
- A search gives up after a fixed amount of work, and not by the clock, so that a footer works on a slow
  machine too. It takes under ten seconds, and may miss a rare layout or set that another seed finds.
- In the 12 by 10 yard, every set without `--on-grid` succeeds. With it and five aims, so do single
  puzzles, and sets of up to eight sheets a level.
- A set that fails for want of layouts says "too few", even if it found none.
- Two sheets of a set may share a shooter and a target, if different aims win.
- A folder that holds only hidden files isn't empty.
- A set never replaces a file. If its save fails or is killed, the files so far stay, and `answers.svg`,
  which is saved last, is missing.
- A sheet's footer doesn't count as giving its answer away, though a pupil who has the program can make
  that sheet's key from it. The set's own seed is only on the list of answers.
- A set's letters follow no pattern: nothing in a sheet's number, its seed or its neighbors' letters tells
  its own, beyond what the cap implies. So one may win twice running, and one may not win at all.
- The footer of the list of answers says `--dir FOLDER`, word for word.
- A hint names just the wall of the winning shot's first bounce, unless that wall is *pooled*, and then it
  names all of the pooled walls, clockwise from the top. The walls that have one aim each are pooled. If
  there's only one of those, so is the wall with the next fewest aims, not counting empty walls, and the
  first clockwise from the top if two tie. But where each of the four walls has one aim, a hint names
  "the top or right wall" or "the bottom or left wall", whichever has the winning aim.
- A hint may rule out no aim. With two or three aims it never rules one out.
- A hint covers nothing, even with the largest yard, and moves nothing else on the sheet.

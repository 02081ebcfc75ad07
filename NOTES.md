# Notes

## Open questions about the spec

- **How close is "too close to judge"?** Taken as a quarter of a square (2.5 mm on the printed sheet)
  on either side of a marble's edge, and half a square from a corner.
- **When is a shot over?** Taken as at the first marble that it touches, or else at the wall after its
  last allowed bounce. Whether it would find the target or a corner later on doesn't count.
- **Does a blocker have to spoil every wrong aim?** Taken as yes: none merely misses, or reaches the
  target too soon.
- **How large may a puzzle be?** The spec gives no limits. The largest yard is what fits on A4. The
  other limits are about where the smallest yard runs out of fair layouts.
- **Should every letter be the answer equally often?** Taken as no: with many aims in a small yard,
  some are far likelier than others (see README.md). Evening them out would take another search or
  another lettering, and either would give the sheets that are already printed the wrong keys.
- **May the layout hint at the answer, and may two seeds make the same puzzle?** Taken as yes: the aim
  farthest from the blockers wins more than its share, and small yards repeat themselves (see
  README.md). A search that avoided either would break rule 7, unless the footer named the search too.
- **Must the puzzle and its key be saved together or not at all?** Taken as no: the puzzle is saved
  first. If saving the key then fails, or the command is killed, an older key stays beside the new
  puzzle, and only their footers show it. The alternative is to remove the old key first.

## Rules that must always hold

1. Exactly one marked aim reaches the target after the stated number of bounces, touching no other
   marble on its way, and the key names that aim.
2. A shot stays in the yard, and leaves each wall at the angle at which it came in.
3. No offered shot strikes a corner, or comes near one.
4. Every hit and every miss is plain enough to judge with a pencil and ruler.
5. The straight line in the key is the bouncing path, seen in the mirrored yards.
6. The puzzle sheet doesn't give the answer away.
7. The same options and seed make the same puzzle, in later versions too, since a printed sheet's
   footer is the way back to its key.

## Other rules

- The shooter, the marbles' centers and the aims are all where grid lines cross. A marble is one square
  wide, and none is on a spot next to another or to the shooter, except diagonally.
- The aim itself is the first bounce. No aim is square on to its wall.
- A shot may pass back over the shooter, which is only a point.
- A shot's whole course, as far as the wall after its last allowed bounce, keeps clear of the corners
  even if a marble stops it sooner. That course is at most ten times as long as the way to its aim,
  since a slip of the ruler grows with the distance.
- The target is at least three squares from the shooter.
- At least one wrong aim would score if the blockers were taken away.
- A blocker may be in no shot's way, if one that was placed later stops its shot sooner.
- In the key's mirrored yards, a bounce's label may cover the edge of a marble where there's no room.
- Aims are lettered clockwise from the top left corner.
- `--out` and `--key` replace files that are already there. If the two pages would go to one file, by
  any names or by redirection, the command is refused and the file is left as it was. If that file
  is new, it gets the puzzle first. Without `--out`, `--key /dev/stdout` may print the key after the
  puzzle, to a pipe or a terminal.

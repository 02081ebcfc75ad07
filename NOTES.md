# Notes

## Open questions about the spec

- **How close is "too close to judge"?** Taken as a quarter of a square (2.5 mm on the printed sheet)
  on either side of a marble's edge, and half a square from a corner.
- **When is a shot over?** Taken as at the first marble that it touches, or else at the wall after its
  last allowed bounce. Whether it would find the target or a corner later on doesn't count.
- **Does a blocker have to spoil every wrong aim?** Taken as yes: none merely misses, or reaches the
  target too soon.

## Rules that must always hold

1. Exactly one marked aim reaches the target after the stated number of bounces, touching no other
   marble on its way, and the key names that aim.
2. A shot stays in the yard, and leaves each wall at the angle at which it came in.
3. No offered shot strikes a corner, or comes near one.
4. Every hit and every miss is plain enough to judge with a pencil and ruler.
5. The straight line in the key is the bouncing path, seen in the mirrored yards.
6. The puzzle sheet doesn't give the answer away.
7. The same options and seed make the same puzzle.

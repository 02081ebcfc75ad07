const small = Yard { width: 10, height: 8 }

type Bounces = Int where 0 <= it <= 8

fn end_of(leg: Leg) -> Text {
  point = leg.point_at(leg.end)
  "{leg.wall.name} ({point.x.mixed_number()}, {point.y.mixed_number()})"
}

test "a course worked out by hand" {
  legs = plot(small, Spot { x: 2, y: 3 }, Spot { x: 5, y: 8 }, 3)
  expect legs.map(end_of)
    == ["top (5, 8)", "bottom (9 4/5, 0)", "right (10, 1/3)", "top (5 2/5, 8)"]
  expect legs.map(leg => (leg.tile.column, leg.tile.row)) == [(0, 0), (0, 1), (0, 2), (1, 2)]
}

test "a shot into a corner comes straight back" {
  legs = plot(small, Spot { x: 1, y: 7 }, Spot { x: 2, y: 8 }, 3)
  expect legs.map(end_of) == ["top (2, 8)", "bottom (10, 0)", "right (10, 0)", "top (2, 8)"]
}

// Rolls a shot in steps so small that it lands on each wall, and lists where it does.
fn rolled(yard: Yard, shooter: Spot, aim: Spot, count: Int) -> List<Text> {
  var dx = aim.x - shooter.x, dy = aim.y - shooter.y
  scale = (dx * dy).abs()
  var x = shooter.x * scale, y = shooter.y * scale, strikes = List<Text>()
  while strikes.size < count {
    x += dx
    y += dy
    place = "({Fraction(x, scale).mixed_number()}, {Fraction(y, scale).mixed_number()})"
    if y == 0 or y == yard.height * scale {
      strikes.push(if y == 0 { "bottom {place}" } else { "top {place}" })
      dy = -dy
    }

    if x == 0 or x == yard.width * scale {
      strikes.push(if x == 0 { "left {place}" } else { "right {place}" })
      dx = -dx
    }
  }

  copy strikes[..count]
}

test "a course matches a shot that's rolled step by step" (
  yard: Yard,
  shooter_pick: u8,
  aim_pick: u8,
  bounces: Bounces,
) {
  inner = yard.inner_spots()
  shooter = inner[shooter_pick % inner.size]
  aims = yard.wall_spots().filter(aim => is_slanted(shooter, aim))
  aim = aims[aim_pick % aims.size]

  legs = plot(yard, shooter, aim, bounces)
  expect legs.map(end_of) == rolled(yard, shooter, aim, bounces + 1)

  // In its mirrored copy, each leg lies on the line from the shooter through the aim.
  for leg in legs {
    ahead = Spot { x: leg.source.x + leg.heading.x, y: leg.source.y + leg.heading.y }
    expect yard.image(leg.source, leg.tile) == shooter and yard.image(ahead, leg.tile) == aim
  }
}

test "the gap to a spot is square to the leg, or else to its nearer end" {
  leg = plot(small, Spot { x: 2, y: 4 }, Spot { x: 5, y: 8 }, 0)[0]
  expect leg.gap_squared(Spot { x: 4, y: 6 }).mixed_number() == "4/25"
  expect leg.gap_squared(Spot { x: 1, y: 2 }).mixed_number() == "5"
  expect leg.gap_squared(Spot { x: 10, y: 8 }).mixed_number() == "25"
}

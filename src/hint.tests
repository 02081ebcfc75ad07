import ./maker
import ./samples { usual_recipe }

// Returns the hint that each aim would get if it were the answer.
fn hints(firsts: [Wall]) -> List<Text> {
  List.filled_by(firsts.size, answer => walls_for(firsts, answer).map(wall => wall.name).join(" "))
}

test "a hint names the wall of the winning aim" {
  expect walls(maker.make(usual_recipe(3)) else panic("no puzzle")) == [:left]
  expect hints([:top, :top, :left, :left]) == ["top", "top", "left", "left"]
}

test "walls with one aim each are named together" {
  expect hints([:top, :left]) == ["top left", "top left"]
  expect hints([:top, :right, :right, :left]) == ["top left", "right", "right", "top left"]
}

test "four walls with one aim each are named in pairs" {
  expect hints([:top, :right, :bottom, :left])
    == ["top right", "top right", "bottom left", "bottom left"]
}

test "the only wall with one aim is named with the next emptiest, whichever of them wins" {
  expect hints([:top, :top, :top, :right, :left, :left])
    == ["top", "top", "top", "right left", "right left", "right left"]
  expect hints([:top, :top, :bottom, :bottom, :left])
    == ["top left", "top left", "bottom", "bottom", "top left"]
}

test "however the aims lie, a hint is true, fits at least two of them, and leaves out a wall" {
  for top in 0..=8 {
    for right in 0..=8 - top {
      for bottom in 0..=8 - top - right {
        for left in max(2 - top - right - bottom, 0)..=8 - top - right - bottom {
          firsts = List.filled(top, Wall.top)
            + List.filled(right, Wall.right)
            + List.filled(bottom, Wall.bottom)
            + List.filled(left, Wall.left)
          given = hints(firsts)
          for answer, words in given {
            expect words.contains(firsts[answer].name)
            expect given.count(other => other == words) >= 2
            expect Wall.all.any(wall => not words.contains(wall.name))
          }
        }
      }
    }
  }
}

// The pupil's page: upright A4, with squares of one centimeter.

import markup
import ./maker { Recipe }
import ./page_labels
import ./scenery { View }
import ./shot { Scene }
import ./svg { Font, Pen, Place }
import ./yard { Spot, Wall }

const square = 10.0
const paper_side = 18  // The squared paper has room for the largest yard and its letters.
const paper_corner = Place { x: 15.0, y: 236.0 }
const body = Font { size: 3.7 }

// This is given only the scene, the aims and any hint's walls, so it can't show which aim is the
// answer.
pub fn draw(
  recipe: Recipe,
  scene: Scene,
  aims: [Spot],
  hint_walls: List<Wall>?,
  number: Int?,
) -> Html {
  svg.page(:portrait, "Bank Shot Puzzle", [
    heading(scene.bounces),
    hint_line(Place { x: 15.0, y: 53.5 }, hint_walls),
    page_labels.sheet_number(Place { x: 80.0, y: 22.0 }, number),
    yard_on_paper(scene, aims),
    legend(Place { x: 15.0, y: 246.0 }),
    bounce_diagram(Place { x: 172.0, y: 273.0 }),
    answer_line(Place { x: 15.0, y: 278.0 }, aims.size),
    page_labels.puzzle_footer(
      Place { x: 15.0, y: 288.0 },
      recipe,
      is_hinted: hint_walls is not none,
    ),
  ])
}

fn heading(bounces: Size) -> Html {
  left = Place { x: 15.0, y: 22.0 }
  question = "Which aim reaches the target after exactly {bounces.with_noun("bounce", "bounces")}?"
  Html.join([
    svg.text(left, "Bank Shot", Font { size: 10.0, is_bold: true }),
    svg.text(left.moved(110.0, 0.0), "Name", body),
    svg.line(left.moved(122.0, 0.5), left.moved(180.0, 0.5), Pen {
      color: svg.soft_ink,
      width: 0.2,
    }),
    svg.text(left.moved(0.0, 13.0), question, Font { size: 5.4, is_bold: true }),
    svg.text(
      left.moved(0.0, 20.5),
      "Rule a line from the shooter to a lettered dot, and follow it from wall to wall. That dot is bounce 1.",
      body,
    ),
    svg.text(
      left.moved(0.0, 26.0),
      "The shot is as thin as your line, and stops at the first marble that it touches.",
      body,
    ),
  ])
}

// This follows the instructions, and ends just above the letters of the tallest yard.
fn hint_line(baseline: Place, walls: List<Wall>?) -> Html {
  named = walls else return ""
  svg.text(baseline, "Hint: the first bounce is on the {one_of(named)} wall.", body)
}

// Gives "top", "top or left" or "top, right or left".
fn one_of(walls: [Wall]) -> Text {
  names = walls.map(wall => wall.name)
  last = names.size - 1
  if last == 0 { names[0] } else { "{names[..last].join(", ")} or {names[last]}" }
}

fn yard_on_paper(scene: Scene, aims: [Spot]) -> Html {
  paper = View { origin: paper_corner, square }
  corner = Spot { x: (paper_side - scene.yard.width) / 2, y: (paper_side - scene.yard.height) / 2 }
  view = View { origin: paper.spot(corner), square }
  svg.group("yard", [
    scenery.grid(paper, Spot { x: 0, y: 0 }, Spot { x: paper_side, y: paper_side }),
    scenery.walled_floor(view, scene.yard),
    scenery.pieces(view, scene),
    scenery.aims(view, scene.yard, aims),
  ])
}

fn legend(left: Place) -> Html {
  svg.group("legend", [
    scenery.shooter(left.moved(3.0, 0.0), 7.0),
    svg.text(left.moved(8.0, 1.3), "shooter", body),
    scenery.target(left.moved(33.0, 0.0), 6.0),
    svg.text(left.moved(38.0, 1.3), "target", body),
    scenery.blocker(left.moved(60.0, 0.0), 6.0),
    svg.text(left.moved(65.0, 1.3), "blocking marble", body),
    svg.text(
      left.moved(0.0, 10.5),
      "A wall is a mirror: a shot leaves it at the angle at which it came in.",
      body,
    ),
    svg.text(
      left.moved(0.0, 16.0),
      "At the bottom wall, 3 right for 4 down becomes 3 right for 4 up.",
      body,
    ),
    svg.text(
      left.moved(0.0, 21.5),
      "At the right wall, 3 right for 4 down becomes 3 left for 4 down.",
      body,
    ),
  ])
}

// Shows the legend's bounce off the bottom wall, which lands at `foot`.
fn bounce_diagram(foot: Place) -> Html {
  view = View { origin: foot, square: 5.5 }
  path = Pen { color: scenery.aim_color, width: 0.5 }
  count = Pen { color: svg.soft_ink, width: 0.3, dashes: "0.8 0.8" }
  number = Font { size: 3.2, anchor: :middle }
  var shapes: List<Html> = [
    scenery.grid(view, Spot { x: -4, y: 0 }, Spot { x: 4, y: 5 }),
    svg.rectangle(view.at(-4.0, 0.0), 8.0 * view.square, 1.4, scenery.wall_color),
  ]

  for side in [-1.0, 1.0] {
    shapes.extend([
      svg.line(foot, view.at(3.0 * side, 4.0), path),
      svg.line(view.at(3.0 * side, 0.0), view.at(3.0 * side, 4.0), count),
      svg.text(view.at(3.5 * side, 1.8), "4", number),
      svg.text(view.at(1.5 * side, -0.9), "3", number),
    ])
  }

  shapes.push(svg.line(view.at(3.0, 4.0), view.at(2.45, 3.75), path))
  shapes.push(svg.line(view.at(3.0, 4.0), view.at(2.92, 3.4), path))
  svg.group("diagram", shapes)
}

fn answer_line(left: Place, aim_count: Size) -> Html {
  var shapes: List<Html> = [
    svg.text(left, "Circle your answer:", Font { size: 4.2, is_bold: true }),
  ]
  for position in 0..aim_count {
    font = Font { size: 5.0, color: scenery.aim_color, is_bold: true, anchor: :middle }
    shapes.push(
      svg.text(left.moved(47.0 + 10.0 * F64(position), 0.2), scenery.letter(position), font)
    )
  }

  Html.join(shapes)
}

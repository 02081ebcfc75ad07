// The teacher's list of a set's answers: upright A4, with a row for each sheet.

import markup
import ./class_set { ClassSet }
import ./page_labels
import ./puzzle { Puzzle }
import ./scenery
import ./svg { Font, Place }

const row_height = 6.0  // The largest set's rows end just above the footer.
const plain = Font { size: 4.0 }
const bold = Font { size: 4.0, is_bold: true }

pub fn draw(made: ClassSet, is_hinted: Bool) -> Html {
  var rows = List<Html>()
  for i, solved in made.puzzles {
    left = Place { x: 15.0, y: 46.0 + row_height * F64(i) }
    rows.push(row(left, i + 1, solved, made.recipes[i].seed))
  }

  svg.page(:portrait, "Bank Shot Answers", [
    svg.text(Place { x: 15.0, y: 22.0 }, "Bank Shot answers", Font { size: 10.0, is_bold: true }),
    svg.text(
      Place { x: 15.0, y: 31.0 },
      "The winning aim on each sheet. Keep this page from the pupils.",
      plain,
    ),
    svg.text(
      Place { x: 15.0, y: 37.0 },
      "Before marking a sheet, match the seed in its footer with the seed in its row.",
      plain,
    ),
    Html.join(rows),
    page_labels.set_footer(Place { x: 15.0, y: 288.0 }, made.plan, is_hinted),
  ])
}

fn row(left: Place, number: Int, solved: Puzzle, seed: u64) -> Html {
  stripe = if number % 2 == 1 { "#e9f0f6" } else { "white" }
  svg.group("answer", [
    svg.rectangle(left.moved(0.0, -4.4), 110.0, row_height, stripe),
    svg.text(left.moved(2.0, 0.0), "Sheet {number}", plain),
    svg.text(left.moved(32.0, 0.0), solved.scene.bounces.with_noun("bounce", "bounces"), plain),
    svg.text(left.moved(68.0, 0.0), scenery.letter(solved.answer), bold),
    svg.text(left.moved(82.0, 0.0), "seed {seed}", plain),
  ])
}

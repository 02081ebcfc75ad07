// The files that a class set is saved as.

import markup
import ./answers
import ./booklet
import ./class_set { ClassSet }
import ./hint
import ./key
import ./sheet

pub data File { name: Text, contents: Text }

// Returns them in the order in which to save them. A folder that has the list of answers is whole.
pub fn draw(made: ClassSet, is_hinted: Bool) -> List<File> {
  var files = List<File>(), pages = List<Html>()
  for i, solved in made.puzzles {
    (recipe, number) = (made.recipes[i], i + 1)
    hint_walls = if is_hinted { hint.walls(solved) } else { none }
    page = sheet.draw(recipe, solved.scene, solved.shots.map(each => each.aim), hint_walls, number)
    key_page = key.draw(recipe, solved, is_hinted, number)
    files.push(File { name: "sheet-{number.zero_pad(2)}.svg", contents: page.xml() })
    files.push(File { name: "key-{number.zero_pad(2)}.svg", contents: key_page.xml() })
    pages.push(page)
  }

  files.push(File { name: "sheets.html", contents: booklet.draw(pages) })
  files.push(File { name: "answers.svg", contents: answers.draw(made, is_hinted).xml() })
  files
}

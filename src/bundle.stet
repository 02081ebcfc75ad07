// The files that a class set is saved as.

import markup
import ./answers
import ./booklet
import ./class_set { ClassSet }
import ./pages { Pages }

pub data File { name: Text, contents: Text }

// Returns them in the order in which to save them. A folder that has the list of answers is whole.
pub fn draw(made: ClassSet, is_hinted: Bool) -> List<File> {
  var files = List<File>(), sheets = List<Html>()
  for i, solved in made.puzzles {
    number = i + 1
    pages = Pages { recipe: made.recipes[i], solved, is_hinted, number }
    sheet = pages.draw_sheet()
    files.push(File { name: "sheet-{number.zero_pad(2)}.svg", contents: sheet.xml() })
    files.push(File { name: "key-{number.zero_pad(2)}.svg", contents: pages.draw_key().xml() })
    sheets.push(sheet)
  }

  files.push(File { name: "sheets.html", contents: booklet.draw(sheets) })
  files.push(File { name: "answers.svg", contents: answers.draw(made, is_hinted).xml() })
  files
}

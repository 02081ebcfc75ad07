// All of a set's sheets in one file, which a browser prints as a page of A4 for each.

import markup

// This is given only the drawn sheets, so it shows nothing that they don't.
//
// A section is a millimeter short of the paper, which cuts off only margin. At the full height, a
// browser's rounding could spill it onto a blank page.
pub fn draw(sheets: [Html]) -> Text {
  var sections = List<Html>()
  for page in sheets { sections.push("<section>\n{page}</section>\n") }

  whole: Html = """
    <!doctype html>
    <html lang="en">
    <head>
    <meta charset="utf-8">
    <title>Bank Shot Puzzles</title>
    <style>
    @page \{ size: A4 portrait; margin: 0 }
    body \{ margin: 0 }
    section \{ width: 210mm; height: 296mm; overflow: hidden; break-inside: avoid }
    section + section \{ break-before: page }
    svg \{ display: block }
    </style>
    </head>
    <body>
    {sections}</body>
    </html>

    """
  whole.into_text()
}

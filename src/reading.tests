// Reads the pages that the command's tests get back.

import server/scenarios { read_file }

pub fn saved(path: Str) -> Text { read_file(path) else panic("{path} wasn't saved") }

// Returns the letter that a key gives as the answer.
pub fn answer_on(key_page: Str) -> Text { rest_of_text(key_page, "Bank Shot key: aim ") }

pub fn footer_options(page: Str) -> Text { rest_of_text(page, "bank-shot ") }

pub fn without_lines_that_have(page: Str, words: Str) -> Text {
  page.split('\n').filter(line => not line.contains(words)).join("\n")
}

// Finds the piece of text on the page that begins with `start`, and returns what follows that.
fn rest_of_text(page: Str, start: Str) -> Text {
  (_, some(rest)) = page.cut_text(">{start}") else panic("no text begins with {start}")
  rest.cut('<').0
}

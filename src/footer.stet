// The line at the foot of every page. Sheets can share a number, so it gives the options too.
import markup
import ./svg
import ./wording
import ./worksheet { Worksheet }

const usual_size = 11
const right = 816  // This is 6 mm from the edge of A4.

pub fn draw(sheet: Worksheet, left: Int) -> Html {
  words = "Sheet {sheet.request.seed}. To make it again: {wording.recipe(sheet)}"
  size_that_fits = (right - left) * 1000 / words.char_list().sum(letter_width)
  svg.text(left, svg.page_height - 42, words, min(usual_size, size_that_fits), svg.faint)
}

// How wide a letter is in Helvetica and Arial, in thousandths of the font's size. This only knows
// those that a footer can have.
table letter_width(letter: Char) -> Int {
  'i' or 'l'                      => 222
  ' ' or '.' or ':' or '/' or 't' => 278
  '-' or 'r'                      => 333
  'c' or 'k' or 's' or 'x' or 'y' => 500
  '+'                             => 584
  'T'                             => 611
  'S'                             => 667
  'm'                             => 833
  else                            => 556
}

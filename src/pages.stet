// The worksheet and its answer key. Both have the calculator at the top, and a row for each target.
import markup
import ./keypad
import ./puzzles { Puzzle }
import ./svg { Area }
import ./wording
import ./worksheet { Worksheet }

const left = 50
const right = 790
const rules_left = 330
const first_row_top = 446
const footer_height = 60
const hairline = "#c5ccd2"

// Each press gets a cell, and a long solution wraps onto more lines.
const cells_left = 254
const cells_per_line = 10
const cell_width = 49
const cell_height = 50
const cell_gap = 5
const line_height = 60
const caption_height = 25

// A page of the worksheet, and the page of the key that answers it.
pub data Page { worksheet: Text, key: Text }

pub fn draw(sheet: Worksheet) -> List<Page> {
  [Page { worksheet: worksheet_page(sheet), key: key_page(sheet) }]
}

fn worksheet_page(sheet: Worksheet) -> Text {
  rows = sheet.puzzles.map(puzzle => blank_cells(puzzle, sheet.request.has_hints))
  page(
    sheet,
    corner: "Name ________________________",
    footer: "Sheet {sheet.request.seed}",
    rows: rows,
  )
}

fn key_page(sheet: Worksheet) -> Text {
  footer = "Sheet {sheet.request.seed}. To make it again: {wording.recipe(sheet)}"
  rows = sheet.puzzles.map(solved_cells)
  page(sheet, corner: "Answer key, with the display under each press", footer: footer, rows: rows)
}

fn page(sheet: Worksheet, corner: Str, footer: Str, rows: [List<Html>]) -> Text {
  var shapes: List<Html> = [
    svg.text(left, 80, "The Broken Calculator", 34, bold: true),
    svg.text(right, 80, corner, 16, anchor: :end),
    svg.place(left, 108, keypad.picture(sheet.calculator, sheet.request.seed)),
    svg.place(rules_left, 108, instructions(sheet)),
  ]

  var top = first_row_top
  for at, puzzle in sheet.puzzles {
    shapes.push(svg.place(0, top, question(at + 1, puzzle) + rows[at]))
    top += caption_height + line_height * puzzle.par().ceil_div(cells_per_line)
  }

  height = max(top + footer_height, svg.a4_height)
  shapes.push(svg.text(left, height - 42, footer, 11, svg.faint))
  svg.document("The Broken Calculator", height, shapes)
}

fn instructions(sheet: Worksheet) -> List<Html> {
  var shapes: List<Html> = [
    svg.text(0, 22, "Somebody dropped it! Only these keys still work:", 18, bold: true),
  ]
  for at, button in sheet.calculator.working_keys() {
    shapes.push(keypad.working_key(Area { x: at * 54, y: 40, width: 44, height: 40 }, button))
  }

  shapes.push(svg.text(0, 118, "Get each target onto the display.", 18, bold: true))
  lines: List<Text> = [
    "Par is the fewest presses possible. Can you match it?",
    "Start each target afresh, and write one press in each box.",
    "•  Every press counts, even the = at the end.",
    "•  It works from left to right: 2 + 3 × 4 = used to give 20.",
    "•  You can type numbers with more than one digit.",
    "•  It only shows whole numbers from 0 to {sheet.calculator.largest}, so every",
    "\u{a0}\u{a0}step has to give one of those.",
    "•  Shortcuts such as × = and = = don't work.",
  ]
  for at, line in lines { shapes.push(svg.text(0, 144 + at * 24, line, 16)) }

  shapes
}

fn question(number: Int, puzzle: Puzzle) -> List<Html> {
  par_badge = Area { x: 176, y: 36, width: 62, height: 28 }
  [
    svg.stroke("M{left} 0 H{right}", hairline),
    svg.text(left, 18, "{number}. Make", 13, svg.faint),
    svg.text(left, 64, "{puzzle.target}", 40, bold: true),
    svg.box(par_badge, svg.ink, radius: 14),
    svg.label(par_badge, "par {puzzle.par()}", 14, svg.white),
  ]
}

fn cell(at: Int) -> Area {
  Area {
    x: cells_left + at % cells_per_line * (cell_width + cell_gap),
    y: caption_height + at / cells_per_line * line_height,
    width: cell_width,
    height: cell_height,
  }
}

fn caption(words: Str) -> Html { svg.text(cells_left, 18, words, 13, svg.faint) }

fn blank_cells(puzzle: Puzzle, has_hint: Bool) -> List<Html> {
  var shapes = List.filled_by(puzzle.par(), at => svg.box(cell(at), "none", svg.faint))
  if has_hint { shapes.push(caption("Hint: {puzzle.hint().words}")) }
  shapes
}

fn solved_cells(puzzle: Puzzle) -> List<Html> {
  var shapes: List<Html> = [caption(wording.explanation(puzzle))]
  for at, shown in puzzle.displays() {
    key = Area { ..cell(at), height: 27 }
    screen = Area { ..key, y: key.y + 30, height: cell_height - 30 }
    shapes.push(keypad.working_key(key, puzzle.solution[at]))
    shapes.push(svg.box(screen, svg.screen_green, radius: 2))
    shapes.push(svg.label(screen, "{shown}", 15))
  }

  shapes
}

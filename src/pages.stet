// The worksheet and its answer key, as a page for each sheet of paper. Both have the calculator at
// the top of the first page, and a row for each target.
import markup
import ./footer
import ./keypad
import ./layout { cell, cell_height, cells_left }
import ./puzzles { Puzzle }
import ./svg { Area }
import ./wording
import ./worksheet { Worksheet }

const left = 50
const right = 790
const rules_left = 330
const hairline = "#c5ccd2"

// A page of the worksheet, and the page of the key that answers it.
pub data Page { worksheet: Text, key: Text }

pub fn draw(sheet: Worksheet) -> List<Page> {
  places = layout.place_rows(sheet.puzzles.map(puzzle => puzzle.par()))
  page_count = if places.last() is some(last) { last.page + 1 } else { 1 }
  List.filled_by(page_count, page => {
    var blank = List<Html>(), solved = List<Html>()
    for at, place in places {
      if place.page != page { continue }
      puzzle = sheet.puzzles[at]
      asked = question(at + 1, puzzle)
      blank.push(svg.place(0, place.top, asked + blank_cells(puzzle, sheet.request.has_hints)))
      solved.push(svg.place(0, place.top, asked + solved_cells(puzzle)))
    }

    top = page_top(sheet, page, page_count)
    Page {
      worksheet: framed(sheet, top + blank, corner: "Name ________________________"),
      key: framed(sheet, top + solved, corner: "Answer key, with the display under each press"),
    }
  })
}

fn framed(sheet: Worksheet, body: [Html], corner: Str) -> Text {
  var shapes: List<Html> = [
    svg.text(left, 80, "The Broken Calculator", 34, bold: true),
    svg.text(right, 80, corner, 16, anchor: :end),
  ]
  shapes.extend(body)
  shapes.push(footer.draw(sheet, left))
  svg.document("The Broken Calculator", sheet.request.paper, shapes)
}

// What comes between the title and the first row.
fn page_top(sheet: Worksheet, page: Size, page_count: Size) -> List<Html> {
  var shapes: List<Html> = if page == 0 {
    [
      svg.place(left, 108, keypad.picture(sheet.calculator, sheet.request.seed)),
      svg.place(rules_left, 108, instructions(sheet)),
    ]
  } else {
    [
      svg.text(left, 138, "Working keys:", 18, bold: true),
      svg.place(190, 112, keypad.working_row(sheet.calculator, 0)),
      svg.text(
        right,
        138,
        "Display: 0 to {sheet.calculator.largest}",
        18,
        anchor: :end,
        bold: true,
      ),
    ]
  }

  if page_count > 1 {
    shapes.push(
      svg.text(right, 102, "Page {page + 1} of {page_count}", 13, svg.faint, anchor: :end)
    )
  }

  shapes
}

fn instructions(sheet: Worksheet) -> List<Html> {
  var shapes: List<Html> = [
    svg.text(0, 22, "Somebody dropped it! Only these keys still work:", 18, bold: true),
  ]
  shapes.append(keypad.working_row(sheet.calculator, 40))
  shapes.push(svg.text(0, 118, "Get each target onto the display.", 18, bold: true))
  lines: List<Text> = [
    "Par is the fewest presses possible. Can you match it?",
    "Start each target afresh, and write one press in each box.",
    "•  Every press counts, even the = at the end.",
    "•  It works from left to right: 2 + 3 × 4 = used to give 20.",
    "•  You can type numbers with more than one digit.",
    "•  It only shows whole numbers from 0 to {sheet.calculator.largest}, so every",
    "\u{a0}\u{a0}step has to give one of those.",
    "•  Shortcuts such as × = and = = don't work.",
  ]
  for at, line in lines { shapes.push(svg.text(0, 144 + at * 24, line, 16)) }

  shapes
}

fn question(number: Int, puzzle: Puzzle) -> List<Html> {
  par_badge = Area { x: 176, y: 36, width: 62, height: 28 }
  [
    svg.stroke("M{left} 0 H{right}", hairline),
    svg.text(left, 18, "{number}. Make", 13, svg.faint),
    svg.text(left, 64, "{puzzle.target}", 40, bold: true),
    svg.box(par_badge, svg.ink, radius: 14),
    svg.label(par_badge, "par {puzzle.par()}", 14, svg.white),
  ]
}

fn caption(words: Str) -> Html { svg.text(cells_left, 18, words, 13, svg.faint) }

fn blank_cells(puzzle: Puzzle, has_hint: Bool) -> List<Html> {
  var shapes = List.filled_by(puzzle.par(), at => svg.box(cell(at), "none", svg.faint))
  if has_hint { shapes.push(caption("Hint: {puzzle.hint().words}")) }
  shapes
}

fn solved_cells(puzzle: Puzzle) -> List<Html> {
  var shapes: List<Html> = [caption(wording.explanation(puzzle))]
  for at, shown in puzzle.displays() {
    key = Area { ..cell(at), height: 27 }
    screen = Area { ..key, y: key.y + 30, height: cell_height - 30 }
    shapes.push(keypad.working_key(key, puzzle.solution[at]))
    shapes.push(svg.box(screen, svg.screen_green, radius: 2))
    shapes.push(svg.label(screen, "{shown}", 15))
  }

  shapes
}

import ./calculator { Calculator, Digit, Operator }
import ./helpers { with_keys }
import ./layout { cell_width }
import ./page_reader { Mark, boxes_in, is_inside, marks_on, overlap, words_in, words_on }
import ./svg { Paper }
import ./worksheet { Request }

fn sevens(has_hints: Bool = true) -> Worksheet {
  worksheet.for_calculator(with_keys("7/", 99), Request {
    seed: 1,
    count: 2,
    max_par: 10,
    has_hints,
  })
}

fn worksheet_page(sheet: Worksheet) -> Text { draw(sheet)[0].worksheet }
fn key_page(sheet: Worksheet) -> Text { draw(sheet)[0].key }

// A page's words on one line, with a bar after each piece.
fn text_of(drawn: Str) -> Text { words_on(drawn).join("|") + "|" }

test "the worksheet has each target, its par and a box for each press, but no answers" {
  drawn = worksheet_page(sevens())
  expect text_of(drawn).contains(
    "|1. Make|1|par 4|Hint: Division helps.|2. Make|11|par 5|Hint: Division helps.|"
      + "Sheet 1. To make it again: --keys 7/ --digits 2 --count 2 --max-par 10 --seed 1|"
  )
  expect drawn.count("width=\"{cell_width}\" height=\"{cell_height}\"") == 4 + 5
  expect drawn.contains("whole numbers from 0 to 99,")
}

test "hints can be left off" {
  expect text_of(worksheet_page(sevens(has_hints: false)))
    .contains("|1|par 4|2. Make|11|par 5|Sheet")
}

test "the key follows each press with the display" {
  expect text_of(key_page(sevens()))
    .contains("|2. Make|11|par 5|divides; overshoots to 77|7|7|7|77|÷|77|7|7|=|11|Sheet 1.")
}

test "cells stay inside the margin and never overlap" {
  at = each(0..30)
  here = cell(at)
  next = cell(at + 1)
  expect here.x + here.width <= right
  expect next.x > here.x + here.width or next.y > here.y + here.height
}

test "eight targets fit on A4, and a ninth starts another page" {
  count = each(8, 9)
  sheet = worksheet.for_calculator(with_keys("37+x/"), Request { seed: 1, count, max_par: 10 })
  expect draw(sheet).size == count - 7
  expect draw(sheet).all(page => page.key.contains(`width="210mm" height="297mm"`))
}

// A sheet with no targets can be made for any calculator, and still has the top of each page.
fn both_tops(keys: Calculator, seed: Int) -> List<List<Mark>> {
  sheet = worksheet.for_calculator(keys, Request { seed, count: 0, max_par: 10 })
  [marks_on(worksheet_page(sheet)), marks_on(key_page(sheet))]
}

fn find_words(marks: [Mark], ending: Str) -> Area {
  [found] = marks.filter(mark => mark.words is some(words) and words.ends_with(ending)) else {
    panic("not written once")
  }

  found.area
}

test "the picture and the row beside it both show just the working keys" (
  digits: [Digit; 3],
  operators: [Operator; 3],
  seed: Int,
) {
  keys = Calculator {
    digits: Set.of(digits).keys(),
    operators: Set.of(operators).keys(),
    largest: 99,
  }

  working = keys.digits.map(digit => "{digit}") + keys.operators.map(op => "{op.symbol}") + ["="]
  for marks in both_tops(keys, seed) {
    heading = find_words(marks, "Only these keys still work:")
    next_heading = find_words(marks, "Get each target onto the display.")
    row = Area {
      x: heading.x,
      y: heading.y + 1,
      width: 460,
      height: next_heading.y - heading.y - 2,
    }

    expect words_in(marks, row) == working

    // A working key has dark lettering, and the picture's keys are below the display's range.
    range = find_words(marks, "0 to 99")
    pad = Area { x: 0, y: range.y + 1, width: heading.x - 1, height: 220 }
    expect words_in(marks.filter(mark => mark.fill == svg.ink), pad).sorted() == working.sorted()
  }
}

test "the picture and the rules both give the display's range" {
  largest = each(99, 999, 9999)
  for marks in both_tops(with_keys("7/", largest), 1) {
    ranges = marks.filter_map(mark => mark.words).filter(words => words.contains("0 to "))
    expect ranges
      == ["0 to {largest}", "•  It only shows whole numbers from 0 to {largest}, so every"]
  }
}

// Between them, these have one target, every trick, and pars on both sides of 10, 20 and 30.
fn varied_sheets() -> List<Worksheet> {
  [("7/", 99, 1), ("37+-x/", 999, 12), ("9-", 999, 100)].map(((keys, largest, count)) => {
    worksheet.for_calculator(with_keys(keys, largest), Request { seed: 1, count, max_par: 40 })
  })
}

test "the sample sheets have solutions that just fill a line, and that just overflow it" {
  pars = varied_sheets().flat_map(sheet => sheet.puzzles.map(puzzle => puzzle.par()))
  expect pars.has(each(10, 11, 20, 21, 30, 31))
}

// Cuts a page into a strip for each target, from the top of its number to the top of the next one,
// or of the footer. The strips leave out the side margins.
fn strips(marks: [Mark]) -> List<Area> {
  tops = marks
    .filter(
      mark => mark.words is some(words)
        and (words.ends_with(". Make") or words.starts_with("Sheet "))
    )
    .map(mark => mark.area.y - 13)
  List.filled_by(tops.size - 1, at => Area {
    x: 50,
    y: tops[at],
    width: 740,
    height: tops[at + 1] - tops[at],
  })
}

// A strip, and all that's on its page.
data Row { marks: List<Mark>, area: Area }

fn rows_on(pages: [Text]) -> List<Row> {
  pages.map(marks_on).flat_map(marks => strips(marks).map(area => Row { marks, area }))
}

// The boxes of a strip that come after the par's badge, in the order that a pupil would read them.
fn cells_in(marks: [Mark], strip: Area) -> List<Area> {
  boxes_in(marks, strip)[1..].sorted_by(box => (box.y, box.x))
}

test "each row of the worksheet has its own target, par, hint and empty boxes" {
  for sheet in varied_sheets() {
    rows = rows_on(draw(sheet).map(page => page.worksheet))
    expect rows.size == sheet.puzzles.size
    for at, puzzle in sheet.puzzles {
      Row { marks, area } = rows[at]
      hint = "Hint: {puzzle.hint().words}"
      expect words_in(marks, area)
        == ["{at + 1}. Make", "{puzzle.target}", "par {puzzle.par()}", hint]
      expect cells_in(marks, area).size == puzzle.par()
    }
  }
}

test "each row of the key reads in order, with the display under each press" {
  for sheet in varied_sheets() {
    rows = rows_on(draw(sheet).map(page => page.key))
    expect rows.size == sheet.puzzles.size
    for at, puzzle in sheet.puzzles {
      Row { marks, area } = rows[at]
      expect words_in(marks, area)[..4]
        == ["{at + 1}. Make", "{puzzle.target}", "par {puzzle.par()}", wording.explanation(puzzle)]

      screens = cells_in(marks.filter(mark => mark.fill is svg.ink | svg.screen_green), area)
      expect screens.map(screen => words_in(marks, screen).join(" "))
        == puzzle.displays().map(shown => "{shown}")
      expect screens.map(
        screen => words_in(marks, Area { ..screen, y: screen.y - 30, height: 30 }).join(" ")
      ) == puzzle.solution.map(button => button.label())
    }
  }
}

test "no row runs into the calculator, the next row or the edge of the paper" {
  for drawn in varied_sheets().flat_map(draw).flat_map(page => [page.worksheet, page.key]) {
    marks = marks_on(drawn)
    paper = marks[0].area
    expect marks.all(mark => is_inside(mark.area, paper))

    rows = strips(marks)
    for row in rows {
      expect marks[1..].all(mark => is_inside(mark.area, row) or not overlap(mark.area, row))
      boxes = boxes_in(marks, row)
      for at, box in boxes { expect not boxes[..at].any(other => overlap(box, other)) }
    }
  }
}

test "the rules on the page are the ones that the pars depend on" {
  rules =
    words_in(marks_on(worksheet_page(sevens())), Area { x: 300, y: 0, width: 540, height: 446 })

  expect rules.join(" ").contains(
    each(
      "Par is the fewest presses possible.",
      "Start each target afresh",
      "Every press counts, even the = at the end.",
      "It works from left to right: 2 + 3 × 4 = used to give 20.",
      "You can type numbers with more than one digit.",
      "Shortcuts such as × = and = = don't work.",
    )
  )
}

test "a later page has the name line or the key's heading, the keys, the range and the footer" {
  sheet = worksheet.for_calculator(with_keys("37+x/"), Request { seed: 4, count: 20, max_par: 10 })
  pages = draw(sheet)
  (number, first_target) = each((2, 9), (3, 20))
  (drawn, corner) = each(
    (pages[number - 1].worksheet, "Name ________________________"),
    (pages[number - 1].key, "Answer key, with the display under each press"),
  )
  footer = "Sheet 4. To make it again: --keys 37+x/ --digits 3 --count 20 --max-par 10 --seed 4"
  expect text_of(drawn).starts_with(
    "The Broken Calculator|{corner}|Working keys:|3|7|+|×|÷|=|Display: 0 to 999|Page {number} of 3|{first_target}. Make|"
  )
  expect text_of(drawn).contains("|{footer}|")
  expect not drawn.contains("is broken")
}

test "each page says which it is, unless it's the only one" {
  for sheet in varied_sheets() {
    pages = draw(sheet)
    for at, page in pages {
      for drawn in [page.worksheet, page.key] {
        said = words_on(drawn).filter(words => words.contains("Page"))
        expect said.join("|") == if pages.size == 1 { "" } else { "Page {at + 1} of {pages.size}" }
      }
    }
  }
}

// At size 11, Chromium measures these footers as 731, 787 and 853 units. The margin is 766 away.
test "a footer is made smaller if it would reach the margin, and only then" {
  (seed, paper, size) = each(
    (888_888_888_888_888, Paper.a4, 11),
    (Int.min_value(), Paper.a4, 10),
    (Int.min_value(), Paper.letter, 9),
  )
  request = Request { seed, count: 100, max_par: Int.max_value(), has_hints: false, paper }
  sheet = worksheet.for_calculator(with_keys("37+-x/"), request)
  drawn = each(worksheet_page(sheet), key_page(sheet))
  expect drawn.lines()
    .any(line => line.contains(">Sheet ") and line.contains("font-size=\"{size}\""))
}

import ./calculator { Calculator, Digit, Operator }
import ./helpers { with_keys }
import ./reader { Mark, marks_on, words_in }
import ./worksheet { Request }

fn sevens() -> Worksheet {
  worksheet.for_calculator(with_keys("7/", 99), Request { seed: 1, count: 2, max_par: 10 })
}

// All the words on a page, with a bar after each piece.
fn words_on(drawn: Str) -> Text {
  drawn.split_text("</text>").filter_map(piece => piece.cut_last('>').1).join("|")
}

test "the worksheet has each target, its par and a box for each press, but no answers" {
  drawn = worksheet_page(sevens(), has_hints: true)
  expect words_on(drawn).contains(
    "|1. Make|1|par 4|Hint: Division helps.|2. Make|11|par 5|Hint: Division helps.|Sheet 1|"
  )
  expect drawn.count("width=\"{cell_width}\" height=\"{cell_height}\"") == 4 + 5
  expect drawn.contains("whole numbers from 0 to 99,")
}

test "hints can be left off" {
  expect words_on(worksheet_page(sevens(), has_hints: false))
    .contains("|1|par 4|2. Make|11|par 5|Sheet")
}

test "the key follows each press with the display" {
  expect words_on(key_page(sevens()))
    .contains("|2. Make|11|par 5|divides; overshoots to 77|7|7|7|77|÷|77|7|7|=|11|Sheet 1.")
}

test "cells stay inside the margin and never overlap" {
  at = each(0..30)
  here = cell(at)
  next = cell(at + 1)
  expect here.x + here.width <= right
  expect next.x > here.x + here.width or next.y > here.y + here.height
}

test "eight targets fit on A4, and more make the page longer" {
  count = each(8, 9)
  sheet = worksheet.for_calculator(with_keys("37+x/"), Request { seed: 1, count, max_par: 10 })
  expect key_page(sheet).contains(`width="210mm" height="297mm"`) == (count == 8)
}

// A sheet with no targets can be made for any calculator, and still has the top of each page.
fn both_tops(keys: Calculator, seed: Int) -> List<List<Mark>> {
  sheet = worksheet.for_calculator(keys, Request { seed, count: 0, max_par: 10 })
  [marks_on(worksheet_page(sheet, has_hints: true)), marks_on(key_page(sheet))]
}

fn find_words(marks: [Mark], ending: Str) -> Area {
  [found] = marks.filter(mark => mark.words is some(words) and words.ends_with(ending)) else {
    panic("not written once")
  }

  found.area
}

test "the picture and the row beside it both show just the working keys" (
  digits: [Digit; 3],
  operators: [Operator; 3],
  seed: Int,
) {
  keys = Calculator {
    digits: Set.of(digits).keys(),
    operators: Set.of(operators).keys(),
    largest: 99,
  }

  working = keys.digits.map(digit => "{digit}") + keys.operators.map(op => "{op.symbol}") + ["="]
  for marks in both_tops(keys, seed) {
    heading = find_words(marks, "Only these keys still work:")
    next_heading = find_words(marks, "Get each target onto the display.")
    row = Area {
      x: heading.x,
      y: heading.y + 1,
      width: 460,
      height: next_heading.y - heading.y - 2,
    }

    expect words_in(marks, row) == working

    // A working key has dark lettering, and the picture's keys are below the display's range.
    range = find_words(marks, "0 to 99")
    pad = Area { x: 0, y: range.y + 1, width: heading.x - 1, height: 220 }
    expect words_in(marks.filter(mark => mark.fill == svg.ink), pad).sorted() == working.sorted()
  }
}

test "the picture and the rules both give the display's range" {
  largest = each(99, 999, 9999)
  for marks in both_tops(with_keys("7/", largest), 1) {
    ranges = marks.filter_map(mark => mark.words).filter(words => words.contains("0 to "))
    expect ranges
      == ["0 to {largest}", "•  It only shows whole numbers from 0 to {largest}, so every"]
  }
}

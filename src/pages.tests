import ./helpers { with_keys }
import ./worksheet { Request }

fn sevens() -> Worksheet {
  worksheet.for_calculator(with_keys("7/", 99), Request { seed: 1, count: 2, max_par: 10 })
}

// All the words on a page, with a bar after each piece.
fn words_on(drawn: Str) -> Text {
  drawn.split_text("</text>").filter_map(piece => piece.cut_last('>').1).join("|")
}

test "the worksheet has each target, its par and a box for each press, but no answers" {
  drawn = worksheet_page(sevens(), has_hints: true)
  expect words_on(drawn).contains(
    "|1. Make|1|par 4|Hint: Division helps.|2. Make|11|par 5|Hint: Division helps.|Sheet 1|"
  )
  expect drawn.count("width=\"{cell_width}\" height=\"{cell_height}\"") == 4 + 5
  expect drawn.contains("whole numbers from 0 to 99,")
}

test "hints can be left off" {
  expect words_on(worksheet_page(sevens(), has_hints: false))
    .contains("|1|par 4|2. Make|11|par 5|Sheet")
}

test "the key follows each press with the display" {
  expect words_on(key_page(sevens()))
    .contains("|2. Make|11|par 5|divides; overshoots to 77|7|7|7|77|÷|77|7|7|=|11|Sheet 1.")
}

test "cells stay inside the margin and never overlap" {
  at = each(0..30)
  here = cell(at)
  next = cell(at + 1)
  expect here.x + here.width <= right
  expect next.x > here.x + here.width or next.y > here.y + here.height
}

test "eight targets fit on A4, and more make the page longer" {
  count = each(8, 9)
  sheet = worksheet.for_calculator(with_keys("37+x/"), Request { seed: 1, count, max_par: 10 })
  expect key_page(sheet).contains(`width="210mm" height="297mm"`) == (count == 8)
}

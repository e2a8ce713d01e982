// A worksheet in words: the plain-text answer key, and the phrases that the pages share with it.
import ./notation
import ./puzzles { Puzzle, Trick }
import ./typing
import ./worksheet { Worksheet }

// The options that make this same sheet again.
pub fn recipe(sheet: Worksheet) -> Text {
  keys = notation.write_keys(sheet.calculator)
  width = typing.digit_count(sheet.calculator.largest)
  request = sheet.request
  "--keys {keys} --digits {width} --count {request.count} --max-par {request.max_par} --seed {request.seed}"
    + (if request.target is some(target) { " --target {target}" } else { "" })
    + (if request.has_hints { "" } else { " --no-hints" })
    + (if request.paper is :a4 { "" } else { " --paper {request.paper.name}" })
}

fn describe(trick: Trick) -> Text {
  match trick {
    :divide => "divides"
    :overshoot(peak) => "overshoots to {peak}"
    :shortcut(obvious_presses) => "would take {obvious_presses} presses without × or ÷"
  }
}

pub fn explanation(puzzle: Puzzle) -> Text { puzzle.tricks.map(describe).join("; ") }

pub fn heading(sheet: Worksheet) -> Text {
  keys = sheet.calculator.working_keys().map(button => button.label()).join(" ")
  "The Broken Calculator\nWorking keys: {keys}\nDisplay: 0 to {sheet.calculator.largest}\n"
}

pub fn answer_key(sheet: Worksheet) -> Text {
  var text = heading(sheet)
  column = typing.digit_count(sheet.calculator.largest) + 2
  for at, puzzle in sheet.puzzles {
    presses = puzzle.solution.map(button => button.label().pad_start(column)).join("")
    displays = puzzle.displays().map(shown => "{shown}".pad_start(column)).join("")
    text += "\n{at + 1}. Make {puzzle.target}, par {puzzle.par()} ({explanation(puzzle)})\n"
    text += "   press  {presses}\n   display{displays}\n"
  }

  text + "\nTo make it again: {recipe(sheet)}\n"
}

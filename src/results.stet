// A class's marks in words: each pupil's verdicts, and then how the class did on each target.
import printf
import ./answers { Pupil }
import ./marking { Slip, Verdict }
import ./wording
import ./worksheet { Worksheet }

data Tally { par: Size = 0, over: Size = 0, wrong: Size = 0, blank: Size = 0 }

fn Tally.add(edit self, verdict: Verdict) {
  match verdict {
    :par => @par += 1
    :over(_) => @over += 1
    :shows(_) | :error(_, _) => @wrong += 1
    :blank => @blank += 1
  }
}

// It prints a pupil at a time, since the marks can be far longer than the file of answers.
pub fn report<E>(sheet: Worksheet, pupils: [Pupil], print: fn([u8]) fails E) {
  print(wording.heading(sheet))

  var tallies = List.filled(sheet.puzzles.size, Tally {})
  for pupil in pupils {
    var score = 0, lines = ""
    for at, puzzle in sheet.puzzles {
      verdict = marking.mark(puzzle, pupil.answer(at))
      score += marking.points(verdict)
      tallies[at].add(verdict)
      lines += "{at + 1}. {puzzle.target}: {describe(verdict)}\n"
    }

    print(
      "\n{printable(pupil.name)}: {score} of {marking.points(:par) * sheet.puzzles.size}\n{lines}"
    )
  }

  print("\nClass of {pupils.size}\n")
  for at, tally in tallies {
    counts = "{tally.par} par, {tally.over} over, {tally.wrong} wrong, {tally.blank} blank"
    print("{at + 1}. {sheet.puzzles[at].target}: {counts}\n")
  }
}

fn describe(verdict: Verdict) -> Text {
  match verdict {
    :par => "par"
    :over(extra) => "{extra} over par"
    :shows(shown) => "shows {shown}"
    :error(press, slip) => "press {press}: {reason(slip)}"
    :blank => "blank"
  }
}

fn reason(slip: Slip) -> Text {
  match slip {
    :not_a_key(letter) => printable("{letter} is not a key")
    :broken(button) => "{button.label()} is broken"
    :out_of_place(button) => "{button.label()} is out of place"
    :too_many_digits(typed) => "{typed} is too big"
    :no_answer(total) => "{total} ÷ 0 has no answer"
    :fraction(total, entry) => "{total} ÷ {entry} is a fraction"
    :negative(total, entry) => "{total} − {entry} is negative"
    :too_big(total, pending, entry) => "{total} {pending.symbol} {entry} is too big"
  }
}

// What a pupil wrote mustn't start a line of its own, or move the terminal's cursor.
fn printable(text: Str) -> Text { printf.replace_control_chars(text.replace("\n", " ")) }

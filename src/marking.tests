import ./helpers { puzzle_for }

// The par is 5, and the key shows 5 × 55 =.
fn for_275(answer: Str) -> Verdict {
  mark(puzzle_for("05+-x/", 275) else panic("not a puzzle"), answer.char_list())
}

test "any shortest route is par, however it's spelled, and may end with an operator" {
  expect for_275(each("5x55=", "55×5=", "55X5-", "5*55÷")) == :par
}

test "a longer route is over par by its extra presses" {
  expect for_275("055x5=") == :over(1)
  expect for_275("55x5=+") == :over(1)
  expect for_275("5=55x5=") == :over(2)
}

test "only the last display counts" {
  expect for_275("55x5") == :shows(5)
  expect for_275("55x5=5") == :shows(5)
  expect for_275("55x5-5=") == :shows(270)
  expect for_275("55x5==") == :error(6, :out_of_place(:equals))
}

test "no presses are a blank" { expect for_275("") == :blank }

test "each slip is recognized, with the running total on the left" {
  expect for_275("5.5") == :error(2, :not_a_key('.'))
  expect for_275("57") == :error(2, :broken(:digit(7)))
  expect for_275("5x=") == :error(3, :out_of_place(:equals))
  expect for_275("-5") == :error(1, :out_of_place(:operator(:subtract)))
  expect for_275("05050") == :error(5, :too_many_digits(5050))
  expect for_275("5+5/00=") == :error(7, :no_answer(10))
  expect for_275("5+5/55x") == :error(7, :fraction(10, 55))
  expect for_275("5+5=-50=") == :error(8, :negative(10, 50))
  expect for_275("500+500-") == :error(8, :too_big(500, :add, 500))
  expect for_275("5x5x50=") == :error(7, :too_big(25, :multiply, 50))
}

test "the first error is the one that's reported" {
  expect for_275("5/0=7(") == :error(4, :no_answer(5))
  expect for_275("7(") == :error(1, :broken(:digit(7)))
}

test "a broken key is blamed before anything else that's wrong with its press" {
  eleven = puzzle_for("7/", 11) else panic("not a puzzle")
  expect mark(eleven, "+".char_list()) == :error(1, :broken(:operator(:add)))
  expect mark(eleven, "7/77+".char_list()) == :error(5, :broken(:operator(:add)))
  expect mark(eleven, "7771".char_list()) == :error(4, :broken(:digit(1)))
}

// Marks one answer, by pressing it on the puzzle's calculator. An answer has a letter for each
// press.
import ./calculator { Button, Calculator, Number, Operator, State }
import ./notation
import ./puzzles { Puzzle }

// Why a press is an error.
pub type Slip =
  | not_a_key(Char)
  | broken(Button)
  | out_of_place(Button)
  | too_many_digits(typed: Int)
  | no_answer(total: Number)
  | fraction(total: Number, entry: Number)
  | negative(total: Number, entry: Number)
  | too_big(total: Number, pending: Operator, entry: Number)

// Presses are counted from 1.
pub type Verdict = par | over(Int) | shows(Number) | error(press: Int, slip: Slip) | blank

pub table points(verdict: Verdict) -> Size {
  :par                                => 2
  :over(_)                            => 1
  :shows(_) or :error(_, _) or :blank => 0
}

claim every verdict: Verdict { points(verdict) <= 2 }

spec fn presses_in(answer: [Char]) -> [Button] { answer.filter_map(notation.read_button) }

// The state that an answer leaves a cleared calculator in.
spec fn state_left(calculator: Calculator, answer: [Char]) -> State {
  if answer.any(letter => notation.read_button(letter) is none) { return :error }
  calculator.state_after(presses_in(answer))
}

spec fn reaches_target(puzzle: Puzzle, answer: [Char]) -> Bool {
  state_left(puzzle.calculator, answer).display() == puzzle.target
}

proof fn one_more_press(calculator: Calculator, answer: [Char], at: Int) {
  require 0 <= at < answer.size
  claim state_left(calculator, answer[..at + 1]) == match notation.read_button(answer[at]) {
    some(button) => calculator.press(state_left(calculator, answer[..at]), button)
    none => :error
  }
}

proof fn error_stays(calculator: Calculator, answer: [Char], count: Int) {
  require 0 <= count <= answer.size
  claim if state_left(calculator, answer[..count]) is :error {
    state_left(calculator, answer) is :error
  }

  decreases answer.size - count

  if count < answer.size { error_stays(calculator, answer, count + 1) }
}

spec fn is_in_range(calculator: Calculator, state: State) -> Bool {
  match state {
    :waiting(total, _) | :typing(total, _, _) | :answered(total) => total <= calculator.largest
    :error => false
  }
}

// What the slip says of this press is so, and no reason that comes before it applies.
spec fn Slip.is_true(self, calculator: Calculator, state: State, button: Button) -> Bool {
  if not calculator.works(button) { return self == :broken(button) }
  :typing(total, pending, entry) = state else return match self {
    :out_of_place(pressed) => pressed == button and button is not :digit(_)
    :too_many_digits(typed) =>
      button is :digit(digit) and typed == digit and typed > calculator.largest
    else => false
  }

  if button is :digit(digit) {
    return self is :too_many_digits(typed)
      and typed == 10 * entry + digit
      and typed > calculator.largest
  }

  match pending {
    :add => self == :too_big(total, :add, entry) and total + entry > calculator.largest
    :subtract => self == :negative(total, entry) and total < entry
    :multiply => self == :too_big(total, :multiply, entry) and total * entry > calculator.largest
    :divide if entry == 0 => self == :no_answer(total)
    :divide => self == :fraction(total, entry) and total % entry != 0
  }
}

pub fn mark(puzzle: Puzzle, answer: [Char]) -> Verdict {
  spec calculator = puzzle.calculator
  claim (points(result) > 0) == reaches_target(puzzle, answer)
  claim (points(result) == 2)
    == (reaches_target(puzzle, answer) and every presses: List<Button> {
      if calculator.shows(presses, puzzle.target) { presses.size >= answer.size }
    })

  claim (result is :blank) == (answer.size == 0)
  claim if result is :over(extra) { extra > 0 and answer.size == puzzle.solution.size + extra }
  claim if result is :shows(shown) { state_left(calculator, answer).display() == shown }
  claim (result is :error(_, _)) == (state_left(calculator, answer) is :error)
  claim if result is :error(press, slip) {
    1 <= press <= answer.size
      and state_left(calculator, answer[..press]) is :error
      and (every count in 0..press { state_left(calculator, answer[..count]) is not :error })
      and match notation.read_button(answer[press - 1]) {
        some(button) =>
          slip.is_true(calculator, state_left(calculator, answer[..press - 1]), button)
        none => slip == :not_a_key(answer[press - 1])
      }
  }

  if answer.is_empty() { return :blank }

  var state = calculator.cleared
  for at, letter in answer {
    invariant state == state_left(calculator, answer[..at]) and is_in_range(calculator, state)
    invariant every count in 0..=at { state_left(calculator, answer[..count]) is not :error }

    proof one_more_press(calculator, answer, at)
    proof error_stays(calculator, answer, at + 1)
    button = notation.read_button(letter) else return :error(at + 1, :not_a_key(letter))
    next = puzzle.calculator.press(state, button)
    if next is :error {
      return :error(at + 1, explain(puzzle.calculator, state, button))
    }

    state = next
  }

  shown = state.display() else panic("an error has already been returned")
  if shown != puzzle.target { return :shows(shown) }
  if answer.size == puzzle.par() { :par } else { :over(answer.size - puzzle.par()) }
}

// The calculator decides whether a press is an error. This only says why it is.
fn explain(calculator: Calculator, state: State, button: Button) -> Slip {
  proved require is_in_range(calculator, state) and calculator.press(state, button) is :error
  claim result.is_true(calculator, state, button)

  if not calculator.works(button) { return :broken(button) }

  match (state, button) {
    (:typing(_, _, entry), :digit(digit)) => :too_many_digits(entry * 10 + digit)
    (:typing(total, :divide, 0), _) => :no_answer(total)
    (:typing(total, :divide, entry), _) => :fraction(total, entry)
    (:typing(total, :subtract, entry), _) => :negative(total, entry)
    (:typing(total, pending, entry), _) => :too_big(total, pending, entry)
    (_, :digit(digit)) => :too_many_digits(digit)
    else => :out_of_place(button)
  }
}

// A calculator that works from left to right. This module defines what each press does, and every
// claim about a par or a solution is stated in its terms.

// Six keys and = are the most that can work while most of the fifteen are broken.
pub const most_working_keys = 6

pub type Digit = Int where 0 <= it <= 9

// Anything that the widest display can show.
pub type Number = Int where 0 <= it <= 9999

pub table Operator | symbol: Str {
  add              | "+"
  subtract         | "−"
  multiply         | "×"
  divide           | "÷"
}

pub type Button = digit(Digit) | operator(Operator) | equals

pub fn Button.label(self) -> Text {
  match self {
    :digit(digit) => "{digit}"
    :operator(operator) => "{operator.symbol}"
    :equals => "="
  }
}

// The keys that still work, apart from =, which always does. The display runs from 0 to `largest`.
pub data Calculator { digits: List<Digit>, operators: List<Operator>, largest: Number }

pub type State =
  | waiting(total: Number, pending: Operator)
  | typing(total: Number, pending: Operator, entry: Number)
  | answered(total: Number)
  | error

// The first number that's typed is added to zero.
pub const cleared: State = :waiting(0, :add)

pub fn State.display(self) -> Number? {
  match self {
    :waiting(total, _) | :answered(total) => total
    :typing(_, _, entry) => entry
    :error => none
  }
}

pub fn Calculator.works(self, button: Button) -> Bool {
  match button {
    :digit(digit) => @digits.has(digit)
    :operator(operator) => @operators.has(operator)
    :equals => true
  }
}

// Fewer than half of the fifteen keys work, counting =.
pub spec fn Calculator.is_mostly_broken(self) -> Bool {
  2 * (@digits.size + @operators.size + 1) < 15
}

pub fn Calculator.working_keys(self) -> List<Button> {
  claim every button: Button { result.has(button) == @works(button) }

  @digits.map(digit => Button.digit(digit))
    + @operators.map(operator => Button.operator(operator))
    + [Button.equals]
}

// Arithmetic as a teacher would mark it, with no rounding.
spec fn is_exact(left: Int, operator: Operator, right: Int, answer: Int) -> Bool {
  match operator {
    :add => answer == left + right
    :subtract => answer + right == left
    :multiply => answer == left * right
    :divide => right != 0 and answer * right == left
  }
}

// Returns none for a fraction, a negative number, or one that's too big for the display.
pub fn Calculator.work_out(self, left: Number, operator: Operator, right: Number) -> Number? {
  claim if result is some(answer) {
    0 <= answer <= @largest and is_exact(left, operator, right, answer)
  }

  claim every answer in 0..=@largest {
    if is_exact(left, operator, right, answer) { result is some(found) and found == answer }
  }

  answer: Int = match operator {
    :add => left + right
    :subtract => left - right
    :multiply => left * right
    :divide if right != 0 and left % right == 0 => left / right
    :divide => return none
  }

  if 0 <= answer <= @largest { answer } else { none }
}

pub fn Calculator.press(self, state: State, button: Button) -> State {
  if not @works(button) { return :error }

  match (state, button) {
    (:waiting(total, pending), :digit(digit)) => @enter(total, pending, digit)
    (:typing(total, pending, entry), :digit(digit)) => @enter(total, pending, entry * 10 + digit)
    (:typing(total, pending, entry), _) => {
      answer = @work_out(total, pending, entry) else return :error
      if button is :operator(next) { :waiting(answer, next) } else { :answered(answer) }
    }
    (:answered(_), :digit(digit)) => @enter(0, :add, digit)
    (:answered(total), :operator(next)) => :waiting(total, next)
    else => :error
  }
}

fn Calculator.enter(self, total: Number, pending: Operator, entry: Size) -> State {
  if entry <= @largest { :typing(total, pending, entry) } else { :error }
}

// The state that these presses leave a cleared calculator in.
pub spec fn Calculator.state_after(self, presses: [Button]) -> State {
  last = presses.last() else return cleared
  @press(@state_after(presses[..presses.size - 1]), last)
}

pub spec fn Calculator.shows(self, presses: [Button], number: Int) -> Bool {
  @state_after(presses).display() is some(shown) and shown == number
}

// The largest number that's displayed during these presses.
pub spec fn Calculator.peak(self, presses: [Button]) -> Int {
  claim result >= 0

  if presses.size == 0 { return 0 }
  max(@peak(presses[..presses.size - 1]), @state_after(presses).display() else 0)
}

// What the display shows after each press, which is none from the first error on.
pub fn Calculator.displays(self, presses: [Button]) -> List<Number?> {
  claim result.size == presses.size
  claim every at, shown in result { shown == @state_after(presses[..at + 1]).display() }

  var state = cleared, displays = List<Number?>()
  for at, button in presses {
    invariant state == @state_after(presses[..at])

    state = @press(state, button)
    displays.push(state.display())
  }

  displays
}

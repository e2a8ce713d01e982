// The numbers that can be typed on the working digits, with no arithmetic.
import ./calculator { Button, Calculator, Number, Operator }
import ./ideas

pub fn can_type(calculator: Calculator, number: Number) -> Bool {
  claim result == is_typable(calculator, number)

  number <= calculator.largest
    and calculator.digits.has(number % 10)
    and (number < 10 or can_type(calculator, number / 10))
}

pub spec fn is_typable(calculator: Calculator, number: Number) -> Bool {
  number <= calculator.largest
    and calculator.digits.has(number % 10)
    and (number < 10 or is_typable(calculator, number / 10))
}

pub fn digit_count(number: Number) -> Size {
  if number < 10 { 1 } else if number < 100 { 2 } else if number < 1000 { 3 } else { 4 }
}

pub fn typable_numbers(calculator: Calculator) -> List<Number> {
  claim every number: Number { result.has(number) == is_typable(calculator, number) }

  var numbers = List<Number>()
  for next in 0..calculator.largest + 1 {
    if can_type(calculator, next) { numbers.push(next) }
  }

  numbers
}

// Adds the presses that type `number`, on a calculator that's waiting for one.
pub fn type_number(calculator: Calculator, edit presses: List<Button>, number: Number) {
  proved require is_typable(calculator, number)
  proved require calculator.state_after(presses) is :waiting(_, _)
  claim presses.size == (old presses).size + digit_count(number)
  claim if calculator.state_after(old presses) is :waiting(total, pending) {
    calculator.state_after(presses) == :typing(total, pending, number)
  }

  claim calculator.peak(presses) == max(calculator.peak(old presses), number)

  if number >= 10 { type_number(calculator, edit presses, number / 10) }
  presses.push(:digit(number % 10))
}

// The presses that type a number.
spec fn keystrokes(number: Number) -> [Button] {
  claim result.size == digit_count(number) and ideas.uses_only_digits(result)

  (if number < 10 { [] } else { keystrokes(number / 10) }) + [Button.digit(number % 10)]
}

proof fn keystrokes_type(calculator: Calculator, number: Number) {
  require is_typable(calculator, number)
  claim calculator.state_after(keystrokes(number)) == :typing(0, :add, number)

  if number >= 10 { keystrokes_type(calculator, number / 10) }
}

// `is_typable` looks at a number's digits, and agrees with trying every way to press them.
pub proof fn typable_means_typed(calculator: Calculator, number: Number) {
  require number > 0
  claim is_typable(calculator, number) == ideas.can_be_typed(calculator, number)

  if is_typable(calculator, number) { keystrokes_type(calculator, number) }
}

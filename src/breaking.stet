// Breaks keys: which calculators a seed can choose, and the order that it tries them in.
import random
import ./calculator { Calculator, Digit, Number, Operator }
import ./streams { Stream }

// How many calculators to break at random before going through them all.
const attempts = 50

// Each has + or − for the obvious method, and × or ÷ to beat it with.
const operator_sets: List<List<Operator>> = [
  [:add, :subtract, :multiply],
  [:add, :subtract, :divide],
  [:add, :multiply, :divide],
  [:subtract, :multiply, :divide],
  [:add, :subtract, :multiply, :divide],
]

// A seed can choose this calculator, whose digits are listed in order.
pub spec fn can_be_chosen(calculator: Calculator, largest: Number) -> Bool {
  calculator.largest == largest
    and calculator.is_mostly_broken()
    and operator_sets.has(calculator.operators)
    and is_two_or_three_digits(calculator.digits)
}

spec fn is_two_or_three_digits(digits: [Digit]) -> Bool {
  (digits.size == 2 and digits[0] < digits[1])
    or (digits.size == 3 and digits[0] < digits[1] < digits[2])
}

// The random ones come first, since they make each set of operators as likely as any other.
pub fn calculators_to_try(largest: Number, seed: Int) -> List<Calculator> {
  claim result.size >= attempts
  claim every calculator in result {
    calculator.largest == largest and calculator.is_mostly_broken()
  }

  claim every calculator: Calculator {
    if can_be_chosen(calculator, largest) { result.has(calculator) }
  }

  var rng = Stream.other_calculators.start(seed), rest = every_calculator(largest)
  rng.shuffle(edit rest)
  random_calculators(largest, seed) + rest
}

pub fn every_calculator(largest: Number) -> List<Calculator> {
  claim every calculator in result { can_be_chosen(calculator, largest) }
  claim every calculator: Calculator {
    if can_be_chosen(calculator, largest) { result.has(calculator) }
  }

  var calculators = List<Calculator>()
  all_sets = digit_sets()
  for operators_done, operators in operator_sets {
    for digits_done, digits in all_sets {
      // None that comes before this one has been missed.
      invariant every calculator: Calculator {
        if can_be_chosen(calculator, largest)
            and (operator_sets[..operators_done].has(calculator.operators)
              or (calculator.operators == operators
                and all_sets[..digits_done].has(calculator.digits))) {
          calculators.has(calculator)
        }
      }

      if digits.size + operators.size <= calculator.most_working_keys {
        calculators.push(Calculator { digits, operators, largest })
      }
    }
  }

  calculators
}

// Every pair and every triple of digits.
fn digit_sets() -> List<List<Digit>> {
  claim every digits in result { is_two_or_three_digits(digits) }
  claim every digits: List<Digit> {
    if is_two_or_three_digits(digits) { result.has(digits) }
  }

  var sets = List<List<Digit>>()
  for first in 0..10 {
    for second in first + 1..10 {
      sets.push([first, second])
      for third in second + 1..10 {
        // None that comes before this one has been missed.
        invariant every digits: List<Digit> {
          if is_two_or_three_digits(digits)
              and (digits[0] < first
                or (digits[0] == first
                  and (digits[1] < second
                    or (digits[1] == second and (digits.size == 2 or digits[2] < third))))) {
            sets.has(digits)
          }
        }

        sets.push([first, second, third])
      }
    }
  }

  sets
}

fn random_calculators(largest: Number, seed: Int) -> List<Calculator> {
  claim result.size == attempts
  claim every calculator in result {
    calculator.largest == largest and calculator.is_mostly_broken()
  }

  var rng = Stream.first_calculators.start(seed), calculators = List<Calculator>()
  for _ in 0..attempts { calculators.push(break_keys(edit rng, largest)) }
  calculators
}

fn break_keys(edit rng: random.Rng, largest: Number) -> Calculator {
  operators = operator_sets[rng.below(operator_sets.size)]
  all_digits: List<Digit> = [0, 1, 2, 3, 4, 5, 6, 7, 8, 9]
  digits = rng.sample(all_digits, rng.between(2, calculator.most_working_keys - operators.size))
  Calculator { digits: digits.sorted(), operators, largest }
}

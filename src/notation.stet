// Keys as they're written on a command line, such as "37+x".
import ./calculator { Button, Calculator, Number, Operator }

pub table KeysProblem | message: LogLine {
  unknown_key         | "--keys takes digits and the operators + - x /, as in 37+x/"
  too_few             | "--keys needs at least one digit and one operator"
  too_many            | "--keys takes at most six keys besides =, since most have to be broken"
}

pub fn read_button(letter: Char) -> Button? {
  match letter {
    '+' => :operator(:add)
    '-' | '−' | '–' => :operator(:subtract)  // A hyphen, a minus sign or an en dash.
    'x' | 'X' | '*' | '×' => :operator(:multiply)
    '/' | '÷' => :operator(:divide)
    '=' => :equals
    else => :digit(try letter.to_digit(10))
  }
}

// The order of the keys doesn't matter, and nor do repeats or spaces.
pub fn read_calculator(keys: Str, largest: Number) -> Calculator {
  claim if succeeds { result.largest == largest and result.is_mostly_broken() }

  var buttons = List<Button>()
  for letter in keys.chars {
    if not letter.is_space() {
      buttons.push_unique(read_button(letter) else fail KeysProblem.unknown_key)
    }
  }

  digits = buttons.filter_map(button => if button is :digit(digit) { digit } else { none })
  operators = Operator.all.filter(operator => buttons.has(:operator(operator)))
  if digits.is_empty() or operators.is_empty() { fail KeysProblem.too_few }
  if digits.size + operators.size > calculator.most_working_keys { fail KeysProblem.too_many }
  Calculator { digits: digits.sorted(), operators, largest }
}

// These letters need no quotes in a shell.
table plain_letter(operator: Operator) -> Str {
  :add      => "+"
  :subtract => "-"
  :multiply => "x"
  :divide   => "/"
}

pub fn write_keys(calculator: Calculator) -> Text {
  calculator.digits.map(digit => "{digit}").join("")
    + calculator.operators.map(plain_letter).join("")
}

expect write_keys(read_calculator("÷ 7 * 3 − + 3 =", 999)) == "37+-x/"
expect write_keys(read_calculator("90X", 999)) == "09x"
expect write_keys(read_calculator("5×", 999)) == "5x"
expect read_calculator("37%", 999) fails :unknown_key
expect read_calculator("37=", 999) fails :too_few
expect read_calculator("+x", 999) fails :too_few
expect read_calculator("137+-x/", 999) fails :too_many

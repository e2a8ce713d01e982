import ./calculator { Button, Calculator, Number }
import ./notation
import ./puzzles { Puzzle, Searches }

pub type NarrowTarget = Int where 1 <= it <= 99

pub fn buttons(text: Str) -> List<Button> {
  text.char_list().map(letter => notation.read_button(letter) else panic("not a key"))
}

pub fn with_keys(text: Str, largest: Number = 999) -> Calculator {
  var made = Calculator { digits: [], operators: [], largest }
  for button in buttons(text) {
    if button is :digit(digit) { made.digits.push(digit) }
    if button is :operator(operator) { made.operators.push(operator) }
  }

  made
}

pub fn puzzle_for(keys: Str, target: Int) -> Puzzle? {
  Searches(with_keys(keys)).find_all().first_where(puzzle => puzzle.target == target)
}

// Finds the puzzles of every calculator that the options allow. It checks that each has a row that
// fits on a page, and that + or × alone has none.
import cores
import /src/calculator { Calculator, Digit, Number, Operator, most_working_keys }
import /src/layout
import /src/puzzles { Searches }

// Every choice of at least one of the items.
fn choices<T: Copy + Owned>(items: [T]) -> List<List<T>> {
  var chosen = List<List<T>>()
  for item in items {
    longer = chosen.map(choice => choice + [item])
    chosen += longer + [[item]]
  }

  chosen
}

fn all_calculators() -> List<Calculator> {
  all_digits: List<Digit> = [0, 1, 2, 3, 4, 5, 6, 7, 8, 9]
  displays: List<Number> = [99, 999, 9999]
  var calculators = List<Calculator>()
  for digits in choices(all_digits) {
    for operators in choices(Operator.all) {
      if digits.size + operators.size > most_working_keys { continue }
      for largest in displays { calculators.push(Calculator { digits, operators, largest }) }
    }
  }

  calculators
}

// Returns 0 if there are no puzzles.
fn highest_par(keys: Calculator) -> Int {
  par = Searches(keys).find_all().map(puzzle => puzzle.par()).max() else return 0
  if keys.operators is [:add] | [:multiply] { panic("+ or × alone made a puzzle") }
  par
}

fn main() -> u8 {
  pars = cores.map(all_calculators(), keys => highest_par(keys))
  highest = pars.max() else panic("there are no calculators")
  Console.print("{pars.size} calculators, whose highest par is {highest}")
  if highest <= layout.most_presses { 0 } else { 1 }
}

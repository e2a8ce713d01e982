// What makes a target worth setting. It's all stated in terms of presses, and knows nothing of the
// search, so that the search can be proved against it.
import ./calculator { Button, Calculator, Operator }

pub spec fn uses_only(presses: [Button], allowed: [Operator]) -> Bool {
  every button in presses {
    if button is :operator(operator) { allowed.has(operator) }
  }
}

// Every route of this length goes above the target on the way.
pub spec fn must_overshoot(calculator: Calculator, target: Int, par: Int) -> Bool {
  every presses: List<Button> {
    if presses.size == par and calculator.shows(presses, target) {
      calculator.peak(presses) > target
    }
  }
}

pub spec fn must_divide(calculator: Calculator, target: Int, par: Int) -> Bool {
  every presses: List<Button> {
    if presses.size == par and calculator.shows(presses, target) { presses.has(:operator(:divide)) }
  }
}

// The obvious method is to use only + and −.
pub spec fn is_obvious_route(calculator: Calculator, presses: [Button], target: Int) -> Bool {
  uses_only(presses, [:add, :subtract]) and calculator.shows(presses, target)
}

// The obvious method can do it in this many presses, and no fewer.
pub spec fn obvious_method_takes(calculator: Calculator, target: Int, press_count: Int) -> Bool {
  (any presses: List<Button> {
    is_obvious_route(calculator, presses, target) and presses.size == press_count
  })
    and every presses: List<Button> {
      if is_obvious_route(calculator, presses, target) { presses.size >= press_count }
    }
}

// The obvious method works, but takes at least three presses more.
pub spec fn beats_obvious_method(calculator: Calculator, target: Int, par: Int) -> Bool {
  (any presses: List<Button> { is_obvious_route(calculator, presses, target) })
    and every presses: List<Button> {
      if is_obvious_route(calculator, presses, target) { presses.size >= par + 3 }
    }
}

pub spec fn takes_an_idea(calculator: Calculator, target: Int, par: Int) -> Bool {
  must_overshoot(calculator, target, par)
    or must_divide(calculator, target, par)
    or beats_obvious_method(calculator, target, par)
}

pub spec fn can_be_typed(calculator: Calculator, target: Int) -> Bool {
  any presses: List<Button> {
    uses_only_digits(presses) and calculator.shows(presses, target)
  }
}

pub spec fn uses_only_digits(presses: [Button]) -> Bool {
  every button in presses { button is :digit(_) }
}

pub spec fn is_par(calculator: Calculator, target: Int, par: Int) -> Bool {
  (any presses: List<Button> { presses.size == par and calculator.shows(presses, target) })
    and every presses: List<Button> {
      if calculator.shows(presses, target) { presses.size >= par }
    }
}

// This target could go on a sheet whose pars go up to `max_par`.
pub spec fn is_puzzle(calculator: Calculator, target: Int, max_par: Int) -> Bool {
  not can_be_typed(calculator, target) and any par: Size {
    par <= max_par and is_par(calculator, target, par) and takes_an_idea(calculator, target, par)
  }
}

// 0 is left out, since it's on the display before any press.
pub spec fn puzzle_count(calculator: Calculator, max_par: Int) -> Int {
  range_list(1, calculator.largest + 1).count(target => is_puzzle(calculator, target, max_par))
}

// How few presses a target takes for a pupil who leaves some of the operators alone.
import ./calculator { Button, Calculator, Number, Operator }
import ./ideas { uses_only }
import ./routes { Routes }
import ./typing { is_typable }

pub type Search {
  pub readonly calculator: Calculator,
  pub readonly allowed: List<Operator>,
  routes: Routes,
}
  claim keeps_only(@routes.calculator, @calculator, @allowed)

// `fewer` is `calculator` with all but the allowed operators broken.
spec fn keeps_only(fewer: Calculator, calculator: Calculator, allowed: [Operator]) -> Bool {
  fewer.digits == calculator.digits
    and fewer.largest == calculator.largest
    and every operator: Operator {
      fewer.operators.has(operator)
        == (calculator.operators.has(operator) and allowed.has(operator))
    }
}

pub fn explore(calculator: Calculator, allowed: [Operator]) -> Search {
  claim result.calculator == calculator and result.allowed == allowed

  operators = calculator.operators.filter(operator => allowed.has(operator))
  Search { calculator, allowed, routes: routes.explore(Calculator { ..calculator, operators }) }
}

pub fn Search.fewest_presses(self, target: Number) -> Size? {
  proved require 0 < target <= @calculator.largest and not is_typable(@calculator, target)
  claim if result is some(fewest) {
    any presses: List<Button> {
      uses_only(presses, @allowed) and @calculator.shows(presses, target) and presses.size == fewest
    }
  }

  claim every presses: List<Button> {
    if uses_only(presses, @allowed) and @calculator.shows(presses, target) {
      result is some(fewest) and fewest <= presses.size
    }
  } by {
    same_states(self, presses)
  }

  route = try @routes.solve(target)
  route.presses.size
}

// Breaking an operator comes to the same as never pressing it.
proof fn same_states(search: Search, presses: [Button]) {
  claim search.routes.calculator.state_after(presses)
    == if uses_only(presses, search.allowed) {
      search.calculator.state_after(presses)
    } else {
      :error
    }

  if presses.size > 0 { same_states(search, presses[..presses.size - 1]) }
}

// Explores all that the working keys can produce, and finds a shortest route to each number.
import ./calculator { Button, Calculator, Number, Operator }
import ./typing { digit_count, is_typable }

// The presses stop short of the final =, so that another operation can follow. `peak` is the
// largest number that's displayed on the way.
pub data Route { presses: List<Button>, peak: Number }

// A shortest route to each number that can be reached. Where routes tie, it keeps one with the
// lowest peak, so if that one overshoots, they all do.
pub type Routes { pub readonly calculator: Calculator, best: List<Route?> }
  claim are_real(@calculator, @best)
  claim is_settled(@calculator, @best)

spec fn leads_to(calculator: Calculator, presses: [Button], number: Int) -> Bool {
  calculator.state_after(presses) is :typing(total, pending, entry)
    and calculator.work_out(total, pending, entry) is some(answer)
    and answer == number
}

spec fn are_real(calculator: Calculator, best: [Route?]) -> Bool {
  best.size == calculator.largest + 1 and every number, known in best {
    if known is some(route) {
      leads_to(calculator, route.presses, number)
        and route.peak == max(calculator.peak(route.presses), number)
    }
  }
}

// The known route to this number takes fewer presses, or takes as many and goes no higher.
spec fn is_within(best: [Route?], number: Int, press_count: Int, peak: Int) -> Bool {
  0 <= number < best.size
    and best[number] is some(route)
    and route.presses.size <= press_count
    and (route.presses.size < press_count or route.peak <= peak)
}

spec fn has_typed_numbers(calculator: Calculator, best: [Route?]) -> Bool {
  every number: Number {
    if is_typable(calculator, number) { is_within(best, number, digit_count(number), number) }
  }
}

// This operation doesn't give a better route to its answer.
spec fn is_no_shortcut(
  calculator: Calculator,
  best: [Route?],
  total: Number,
  operator: Operator,
  operand: Number,
) -> Bool {
  if total < best.size
      and best[total] is some(route)
      and calculator.work_out(total, operator, operand) is some(answer) {
    peak = max(route.peak, max(operand, answer))
    is_within(best, answer, route.presses.size + 1 + digit_count(operand), peak)
  }
}

spec fn is_settled_from(calculator: Calculator, best: [Route?], total: Number) -> Bool {
  every operator in calculator.operators {
    every operand: Number {
      if is_typable(calculator, operand) {
        is_no_shortcut(calculator, best, total, operator, operand)
      }
    }
  }
}

spec fn is_settled(calculator: Calculator, best: [Route?]) -> Bool {
  has_typed_numbers(calculator, best)
    and every total: Number { is_settled_from(calculator, best, total) }
}

// Falls whenever a route is found, is shortened or gets a lower peak, which is why the search ends.
spec fn room_to_improve(best: [Route?]) -> Int {
  claim result >= 0

  best.sum(known => badness(known))
}

// A press outweighs any peak, and having no route outweighs the longest list of presses.
spec fn badness(known: Route?) -> Int {
  if known is some(route) { route.presses.size * 10_000 + route.peak } else { (1 << 57) * 10_000 }
}

// This is the Bellman-Ford search: it tries every operation on every total until none helps.
pub fn explore(calculator: Calculator) -> Routes {
  claim result.calculator == calculator
  claim terminates

  operands = typing.typable_numbers(calculator)
  var best = typed_routes(calculator)
  loop {
    // Every route is valid from the start. A pass that changes nothing shows that they're shortest.
    invariant are_real(calculator, best) and has_typed_numbers(calculator, best)
    decreases room_to_improve(best)

    spec room_before = room_to_improve(best)
    var improved = false
    for total in 0..calculator.largest + 1 {
      invariant room_to_improve(best) <= room_before - if improved { 1 } else { 0 }
      invariant improved or every done: Number {
        if done < total { is_settled_from(calculator, best, done) }
      }

      if extend_from(calculator, operands, edit best, total) { improved = true }
    }

    if not improved { return Routes { calculator, best } }
  }
}

fn typed_routes(calculator: Calculator) -> List<Route?> {
  claim are_real(calculator, result) and has_typed_numbers(calculator, result)

  var best = List<Route?>()
  for number in 0..calculator.largest + 1 {
    if typing.can_type(calculator, number) {
      var presses = List<Button>()
      typing.type_number(calculator, edit presses, number)
      best.push(Route { presses, peak: number })
    } else {
      best.push(none)
    }
  }

  best
}

// Tries every operation on this total, and returns whether any route got better.
fn extend_from(
  calculator: Calculator,
  operands: [Number],
  edit best: List<Route?>,
  total: Number,
) -> Bool {
  proved require every number: Number { operands.has(number) == is_typable(calculator, number) }
  proved require are_real(calculator, best) and has_typed_numbers(calculator, best)
  proved require total < best.size
  claim are_real(calculator, best) and has_typed_numbers(calculator, best)
  claim result or (best == old best and is_settled_from(calculator, best, total))
  claim if result { room_to_improve(best) < room_to_improve(old best) }

  route = best[total] else return false
  var improved = false
  for operators_done, operator in calculator.operators {
    invariant improved or best == old best

    for operands_done, operand in operands {
      invariant room_to_improve(best) <= room_to_improve(old best) - if improved { 1 } else { 0 }
      invariant improved or every tried in calculator.operators[..operators_done] {
        every other in operands { is_no_shortcut(calculator, old best, total, tried, other) }
      }

      invariant improved or every tried in operands[..operands_done] {
        is_no_shortcut(calculator, old best, total, operator, tried)
      }

      answer = calculator.work_out(total, operator, operand) else continue
      press_count = route.presses.size + 1 + digit_count(operand)
      peak = max(route.peak, max(operand, answer))
      if best[answer] is some(known) and (known.presses.size, known.peak) <= (press_count, peak) {
        continue
      }

      presses = with_operation(calculator, route.presses, total, operator, operand)
      best[answer] = Route { presses, peak }
      improved = true
    }
  }

  improved
}

fn with_operation(
  calculator: Calculator,
  presses: [Button],
  total: Number,
  operator: Operator,
  operand: Number,
) -> List<Button> {
  proved require leads_to(calculator, presses, total)
  proved require calculator.operators.has(operator) and is_typable(calculator, operand)
  claim result.size == presses.size + 1 + digit_count(operand)
  claim calculator.state_after(result) == :typing(total, operator, operand)
  claim calculator.peak(result) == max(calculator.peak(presses), max(total, operand))

  var longer = copy presses
  longer.push(:operator(operator))
  typing.type_number(calculator, edit longer, operand)
  longer
}

// These presses could have left `total` and `pending` waiting for a number.
spec fn can_wait(
  routes: Routes,
  total: Number,
  pending: Operator,
  press_count: Int,
  peak: Int,
) -> Bool {
  (total == 0 and pending == :add and press_count >= 0)
    or (routes.calculator.operators.has(pending)
      and is_within(routes.best, total, press_count - 1, peak))
}

// Whatever is pressed, the search has found a route to the running total that's as good.
proof fn keeps_up(routes: Routes, presses: [Button]) {
  spec peak = routes.calculator.peak(presses)
  claim match routes.calculator.state_after(presses) {
    :waiting(total, pending) => can_wait(routes, total, pending, presses.size, peak)
    :typing(total, pending, entry) => is_typable(routes.calculator, entry)
      and entry <= peak
      and can_wait(routes, total, pending, presses.size - digit_count(entry), peak)
    :answered(total) => is_within(routes.best, total, presses.size - 1, peak)
    :error => true
  }

  if presses.size > 0 { keeps_up(routes, presses[..presses.size - 1]) }
}

// Returns a shortest route to a target that takes arithmetic, complete with its final =.
pub fn Routes.solve(self, target: Number) -> Route? {
  proved require 0 < target <= @calculator.largest and not is_typable(@calculator, target)
  claim if result is some(route) {
    @calculator.shows(route.presses, target) and route.peak == @calculator.peak(route.presses)
  }

  claim every presses: List<Button> {
    if @calculator.shows(presses, target) {
      result is some(route)
        and route.presses.size <= presses.size
        and (route.presses.size < presses.size or route.peak <= @calculator.peak(presses))
    }
  } by {
    keeps_up(self, presses)
  }

  var route = try @best[target]
  route.presses.push(:equals)
  route
}

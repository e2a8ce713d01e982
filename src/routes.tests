import ./calculator { Digit }
import ./helpers { buttons, with_keys }
import ./model

fn solution(keys: Str, target: Number, largest: Number = 999) -> List<Button>? {
  explore(with_keys(keys, largest)).solve(target)?.presses
}

test "it uses numbers with several digits" {
  expect solution("37-", 740) == buttons("773-33=") or solution("37-", 740) == buttons("777-37=")
  expect solution("7+/", 111) == buttons("777/7=")
}

test "it finds nothing where there's no route" {
  expect solution("24+-x", 7) is none
  expect solution("+", 7) is none
  expect solution("12", 7) is none
}

test "a route has to fit on the display" {
  expect solution("9-", 900, largest: 999) == buttons("999-99=")
  expect solution("9-", 900, largest: 998) is none
}

fn expect_same_as_model(calculator: Calculator) {
  routes = explore(calculator)
  reached = model.explore(calculator)
  for target in 1..=calculator.largest {
    if typing.can_type(calculator, target) { continue }
    expect routes.solve(target).map(route => (route.presses.size, route.peak))
      == reached.get(target).map(best => (best.press_count, best.peak))
  }
}

test "pars and peaks match a search of single presses" (
  digits: [Digit; 3],
  operators: [Operator; 3],
) {
  expect_same_as_model(Calculator { digits, operators, largest: 99 })
}

test "they match on a wider display too" {
  expect_same_as_model(with_keys(each("37+x/", "05-x/", "1+-", "268-/")))
}

// A wrong option exits with 2, and a sheet that can't be made exits with 1.
import server/scenarios { CommandResult, read_file, run_command, write_file }
import /src/calculator { Calculator, Digit, Operator }
import /src/main { saved_pages, with_tool }
import /src/notation
import /src/puzzles { Searches }

const alone =
  "broken-calculator: + or × alone makes no puzzles. Try --keys with another operator too\n"

test "a wrong option is refused" with scenarios {
  with_tool(() => {
    wrong = each("--keys 37", "--keys 3%", "--keys 123456+", "--digits 5", "-n 0", "--max-par 3")
    expect run_command(wrong) is CommandResult { exit_code: 2, stdout: "", .. }
  })
}

test "any paper but a4 or letter is a wrong option" with scenarios {
  with_tool(() => {
    outcome = run_command("--paper {each("a3", "A4", "legal")} --seed 1")
    expect outcome is CommandResult { exit_code: 2, stdout: "", .. }
    expect outcome.stderr.contains("paper")
  })
}

test "a target that isn't from 1 to the display's largest is a wrong option" with scenarios {
  wrong =
    each("0", "-1", "1.5", "ten", "1000", "100 --digits 2", "10000 --digits 4", "9".repeat(30)[..])
  with_tool(() => {
    outcome = run_command("--seed 1 --target {wrong}")
    expect outcome is CommandResult { exit_code: 2, stdout: "", .. }
    expect outcome.stderr.contains("--target")
  })
}

test "--mark without --seed, or with --out, is a wrong option" with scenarios {
  (options, blamed) = each(("--keys 125-x/", "--seed"), ("--seed 3 --out week", "--out"))
  with_tool(() => {
    write_file("class.csv", "Ada,55x5=\n")
    outcome = run_command("{options} --mark class.csv")
    expect outcome is CommandResult { exit_code: 2, stdout: "", .. }
    expect outcome.stderr.contains(blamed)
    expect read_file("week/key.svg") is none
  })
}

test "it says so if there are too few puzzles" with scenarios {
  (options, found) = each(
    ("--keys 7/", "3 of the 8"),
    ("--digits 2 --max-par 4 --count 9 --seed 1 --target 72", "8 of the 9"),
  )
  with_tool(() => {
    outcome = run_command(options)
    expect outcome is CommandResult { exit_code: 1, stdout: "", .. }
    expect outcome.stderr.starts_with("broken-calculator: found only {found} targets")
  })
}

test "it says that + or × alone makes no puzzles" with scenarios {
  with_tool(() => {
    options = each("--keys 37x", "--keys 125+ --count 1 --max-par 50")
    expect run_command(options) == CommandResult { exit_code: 1, stderr: alone }
  })
}

test "a refusal blames + or × alone just when that's the cause, and otherwise counts the puzzles" (
  digits: [Digit; 2],
  operators: [Operator; 2],
) with scenarios {
  keys = Calculator { digits: Set.of(digits).keys(), operators, largest: 99 }
  found = Searches(keys).find_all().size
  is_alone = operators == [:add, :add] or operators == [:multiply, :multiply]
  if is_alone { expect found == 0 }

  too_few = "broken-calculator: found only {found} of the 99 targets. Try other --keys, a lower --count or a higher --max-par\n"
  with_tool(() => {
    expect run_command("--keys {notation.write_keys(keys)} --digits 2 -n 99 --max-par 1000")
      == CommandResult { exit_code: 1, stderr: if is_alone { alone } else { too_few } }
  })
}

test "it says why a target can't be set" with scenarios {
  (options, reason) = each(
    ("-k 125-x/ --target 12", "12: it can simply be typed. Try other --keys"),
    ("-k 24+-x --target 365", "365: these keys can't reach it. Try other --keys"),
    (
      "-k 3+x --target 9",
      "9: it takes no idea, since it needn't overshoot or divide, and doesn't beat a route of + and − by several presses. Try other --keys",
    ),
    (
      "-k 125-x/ --max-par 9 --target 751",
      "751: its par is 10. Try other --keys or a higher --max-par",
    ),
    (
      "-k 37x --target 21",
      "21: + or × alone makes no puzzles. Try --keys with another operator too",
    ),
    (
      "--digits 2 --max-par 4 --target 97",
      "97: it isn't a puzzle within par 4 on any calculator that a seed can choose. Try --keys or a higher --max-par",
    ),
  )
  with_tool(() => {
    expect run_command(options)
      == CommandResult { exit_code: 1, stderr: "broken-calculator: can't set {reason}\n" }
  })
}

test "a target that can't be set is refused before all else, and the old pages stay"
    with scenarios {
  (options, target) = each(
    ("--keys 24+-x --seed 1", 365),
    ("--keys 125-x/ --max-par 9 --count 900 --seed 3", 751),
    ("--keys 37x --seed 1", 21),
    ("--digits 2 --max-par 4 --count 50 --seed 1", 97),
  )
  with_tool(() => {
    expect run_command("--keys 37+x --digits 2 -n 1 -s 1 --out week").exit_code == 0
    before = saved_pages("week")
    outcome = run_command("{options} --target {target} --out week")
    expect outcome is CommandResult { exit_code: 1, stdout: "", .. }
    expect outcome.stderr.contains("can't set {target}")
    expect saved_pages("week") == before
    expect run_command("{options} --target {target} --mark missing.csv") == outcome
  })
}

test "a chosen target counts among those found" with scenarios {
  options = "--keys 7/ --digits 2 --count 3 --seed 1"
  with_tool(() => {
    outcome = run_command("{options} --target 11")
    expect outcome is CommandResult { exit_code: 1, stdout: "", .. }
    expect outcome.stderr.contains("found only 2 of the 3")
    expect outcome == run_command(options)
  })
}

test "a sheet that can't be made is refused in the same way with --mark" with scenarios {
  options = each("--keys 7/ --seed 1", "--keys 37x --seed 1", "--keys 3% --seed 1")
  with_tool(() => {
    expect run_command("{options} --mark missing.csv") == run_command(options)
  })
}

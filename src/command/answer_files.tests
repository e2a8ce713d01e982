// How --mark reads a file of answers, and the files that it refuses, with exit code 4.
import server/scenarios { CommandResult, run_command, write_file }
import /src/main { with_tool }

fn refusal_of_input(problem: Str) -> CommandResult {
  CommandResult { exit_code: 4, stderr: "broken-calculator: standard input: {problem}\n" }
}

test "--mark - reads a spreadsheet's CSV, and hints and paper change no mark" with scenarios {
  input = "\u{feff}\"Ng, Zoë\", 7 ÷ 7 = ,7=77/7=,,\r\n,,,,\r\n\r\n Sam ,\"77/77=\",/7\r\n"
    + "Sam,7//7=,77/7/7=\r\nLee\r\n"
  looks = each("--no-hints --paper letter", "")
  expected = """
    The Broken Calculator
    Working keys: 7 ÷ =
    Display: 0 to 99

    Ng, Zoë: 3 of 4
    1. 1: par
    2. 11: 2 over par

    Sam: 1 of 4
    1. 1: 2 over par
    2. 11: press 1: ÷ is out of place

    Sam: 0 of 4
    1. 1: press 3: ÷ is out of place
    2. 11: press 7: 11 ÷ 7 is a fraction

    Lee: 0 of 4
    1. 1: blank
    2. 11: blank

    Class of 4
    1. 1: 1 par, 1 over, 1 wrong, 1 blank
    2. 11: 0 par, 1 over, 2 wrong, 1 blank

    """
  with_tool(() => {
    expect run_command(
      "--keys 7/ --digits 2 --count 2 --max-par 10 --seed 1 {looks} --mark -",
      input,
    ) == CommandResult { stdout: expected }
  })
}

test "a CR alone ends a row, even if the first line ends in LF" with scenarios {
  input = "Ada,7/7=\nBen\rCy,7/7=,77/7=\r\n"
  expected = """
    The Broken Calculator
    Working keys: 7 ÷ =
    Display: 0 to 99

    Ada: 2 of 4
    1. 1: par
    2. 11: blank

    Ben: 0 of 4
    1. 1: blank
    2. 11: blank

    Cy: 4 of 4
    1. 1: par
    2. 11: par

    Class of 3
    1. 1: 2 par, 0 over, 0 wrong, 1 blank
    2. 11: 1 par, 0 over, 0 wrong, 2 blank

    """
  with_tool(() => {
    expect run_command("--keys 7/ --digits 2 --count 2 --seed 1 --mark -", input)
      == CommandResult { stdout: expected }
  })
}

test "a cell may have a comma or a line break, and tabs at its ends" with scenarios {
  expected = """
    The Broken Calculator
    Working keys: 7 ÷ =
    Display: 0 to 99

    Ng, Zoë: 4 of 4
    1. 1: par
    2. 11: par

    Ada Lee: 0 of 4
    1. 1: press 2: , is not a key
    2. 11: blank

    Class of 2
    1. 1: 1 par, 0 over, 1 wrong, 0 blank
    2. 11: 1 par, 0 over, 0 wrong, 1 blank

    """
  with_tool(() => {
    write_file("class.csv", "\"Ng, Zoë\",\t7/7=\t,\"77/\n7=\"\n\"Ada\nLee\",\"7,7\"\n")
    expect run_command("--keys 7/ --digits 2 --count 2 --seed 1 --mark class.csv")
      == CommandResult { stdout: expected }
  })
}

test "a line break in a name is printed as a space, and a control character as �" with scenarios {
  input = "\"Ada\r\nLee\u{1b}[2J\",7\u{1b},77/7=\nBen,\",\",77/7=\n"
  expected = """
    The Broken Calculator
    Working keys: 7 ÷ =
    Display: 0 to 99

    Ada Lee�[2J: 2 of 4
    1. 1: press 2: � is not a key
    2. 11: par

    Ben: 2 of 4
    1. 1: press 1: , is not a key
    2. 11: par

    Class of 2
    1. 1: 0 par, 0 over, 2 wrong, 0 blank
    2. 11: 2 par, 0 over, 0 wrong, 0 blank

    """
  with_tool(() => {
    expect run_command("--keys 7/ --digits 2 --count 2 --seed 1 --mark -", input)
      == CommandResult { stdout: expected }
  })
}

test "a file that can't be read is refused by name" with scenarios {
  file = each("missing.csv", "classes", "classes/latin.csv")
  with_tool(() => {
    write_file("classes/latin.csv", concat(["Zo", [0xeb], ",55x5=\n"]))
    outcome = run_command("--seed 3 --mark {file}")
    expect outcome is CommandResult { exit_code: 4, stdout: "", .. }
    expect outcome.stderr.contains(file)
  })
}

test "a faulty file is refused by name, with no marks" with scenarios {
  (contents, problem) = each(
    ("Ada,7/7=,77/7=\n\nBen,7/7=,,77/7=\n,7/7=\n", "line 3 has an answer after the last target"),
    ("Ada,7/7=\n,7/7=\nBen,\"7\n", "line 2 has no name"),
    ("Ada,7/7=\nBen,\"7\n,7/7=\n", "line 2 has a quote that's out of place or isn't closed"),
    (",,\n", "it has no pupils"),
  )
  (file, name) = each(("class.csv", "class.csv"), ("-", "standard input"))
  with_tool(() => {
    write_file("class.csv", contents)
    expect run_command("--keys 7/ --digits 2 --count 2 --seed 1 --mark {file}", input: contents)
      == CommandResult { exit_code: 4, stderr: "broken-calculator: {name}: {problem}\n" }
  })
}

test "a CR alone inside quotes counts as a line" with scenarios {
  with_tool(() => {
    expect run_command("--seed 3 --mark -", input: "\"Ada\rLee\",55x5=\rBen,55x5=\r,55x5=\r")
      == refusal_of_input("line 4 has no name")
  })
}

test "a file with semicolons or tabs between its cells is refused" with scenarios {
  (input, line) = each(
    ("Ada;55x5=;112/2=", 1),
    ("Ng, Zoë;55x5=;112/2=\r\nAda;55x5=;\r\n", 1),
    ("Lee\t\t\nAda\t55x5=\t112/2=\n", 2),
  )
  problem = "line {line} has a semicolon or a tab. Save it with commas between the cells"
  with_tool(() => {
    expect run_command("--seed 3 --mark -", input) == refusal_of_input(problem)
  })
}

test "ditto marks that join several rows are bad quoting" with scenarios {
  input = "Ada,55x5=\nBen,\"\nCy,55x5=,112/2=\nDee,\"\nEve,55x5=\n"
  with_tool(() => {
    expect run_command("--seed 3 --mark -", input)
      == refusal_of_input("line 2 has a quote that's out of place or isn't closed")
  })
}

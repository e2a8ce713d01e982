// These tests run the real main on a simulated machine.
import server/scenarios { CommandResult, main_host, read_file, run_command, write_file }
import ./printouts

pub fn with_tool(scene: fn()) { scenarios.run(main, autostart: false, scene) }

// Each page in a folder, by its file's name. Drafts are left out.
pub fn saved_pages(folder: Str) -> Map<Text, Text> {
  var pages = Map<Text, Text>()
  for path in main_host().edit_disk(disk => disk.files.keys()) {
    if path.strip_prefix("{folder}/") is some(name) and name.ends_with(".svg") {
      pages[name] = read_file(path) else panic("not text")
    }
  }

  if pages.is_empty() { panic("nothing was saved") }
  pages
}

test "it prints each solution with the display after every press" with scenarios {
  expected = """
    The Broken Calculator
    Working keys: 7 ÷ =
    Display: 0 to 99

    1. Make 1, par 4 (divides; overshoots to 7)
       press     7   ÷   7   =
       display   7   7   7   1

    2. Make 11, par 5 (divides; overshoots to 77)
       press     7   7   ÷   7   =
       display   7  77  77   7  11

    To make it again: --keys 7/ --digits 2 --count 2 --max-par 10 --seed 1

    """
  with_tool(() => {
    expect run_command("--keys 7/ --digits 2 -n 2 --seed 1") == CommandResult { stdout: expected }
  })
}

test "each option reaches the sheet, and the defaults are the README's" with scenarios {
  (options, display, recipe) = each(
    ("-k 73x+ -s 5", 999, "--keys 37+x --digits 3 --count 8 --max-par 10 --seed 5"),
    (
      "-k 7/-x --digits 4 -n 3 --max-par 7 -s 2",
      9999,
      "--keys 7-x/ --digits 4 --count 3 --max-par 7 --seed 2",
    ),
  )
  with_tool(() => {
    printed = run_command(options).stdout
    expect printed.contains("\nDisplay: 0 to {display}\n")
    expect printed.ends_with("\nTo make it again: {recipe}\n")
  })
}

test "--mark - reads a spreadsheet's CSV, and hints and paper change no mark" with scenarios {
  input = "\u{feff}\"Ng, Zoë\", 7 ÷ 7 = ,7=77/7=,,\r\n,,,,\r\n\r\n Sam ,\"77/77=\",/7\r\n"
    + "Sam,7//7=,77/7/7=\r\nLee\r\n"
  looks = each("--no-hints --paper letter", "")
  with_tool(() => {
    expect run_command(
      "--keys 7/ --digits 2 --count 2 --max-par 10 --seed 1 {looks} --mark -",
      input,
    ) == CommandResult { stdout: printouts.spreadsheet_marks }
  })
}

test "an en dash is the − key in --keys, and is printed as before" with scenarios {
  with_tool(() => {
    expect run_command("--keys 9– --count 1 --seed 1 --target 90 --out nines")
      == CommandResult { stdout: printouts.chosen_90 }
  })
}

test "a faulty file is refused by name, with no marks" with scenarios {
  (contents, problem) = each(
    ("Ada,7/7=,77/7=\n\nBen,7/7=,,77/7=\n,7/7=\n", "line 3 has an answer after the last target"),
    ("Ada,7/7=\n,7/7=\nBen,\"7\n", "line 2 has no name"),
    ("Ada,7/7=\nBen,\"7\n,7/7=\n", "line 2 has a quote that's out of place or isn't closed"),
    (",,\n", "it has no pupils"),
  )
  (file, name) = each(("class.csv", "class.csv"), ("-", "standard input"))
  with_tool(() => {
    write_file("class.csv", contents)
    expect run_command("--keys 7/ --digits 2 --count 2 --seed 1 --mark {file}", input: contents)
      == CommandResult { exit_code: 4, stderr: "broken-calculator: {name}: {problem}\n" }
  })
}

test "a CR alone ends a row, even if the first line ends in LF" with scenarios {
  input = "Ada,7/7=\nBen\rCy,7/7=,77/7=\r\n"
  with_tool(() => {
    expect run_command("--keys 7/ --digits 2 --count 2 --seed 1 --mark -", input)
      == CommandResult { stdout: printouts.mixed_line_ends }
  })
}

fn refusal_of_input(problem: Str) -> CommandResult {
  CommandResult { exit_code: 4, stderr: "broken-calculator: standard input: {problem}\n" }
}

test "a CR alone inside quotes counts as a line" with scenarios {
  with_tool(() => {
    expect run_command("--seed 3 --mark -", input: "\"Ada\rLee\",55x5=\rBen,55x5=\r,55x5=\r")
      == refusal_of_input("line 4 has no name")
  })
}

test "a file with semicolons or tabs between its cells is refused" with scenarios {
  (input, line) = each(
    ("Ada;55x5=;112/2=", 1),
    ("Ng, Zoë;55x5=;112/2=\r\nAda;55x5=;\r\n", 1),
    ("Lee\t\t\nAda\t55x5=\t112/2=\n", 2),
  )
  problem = "line {line} has a semicolon or a tab. Save it with commas between the cells"
  with_tool(() => {
    expect run_command("--seed 3 --mark -", input) == refusal_of_input(problem)
  })
}

test "ditto marks that join several rows are bad quoting" with scenarios {
  input = "Ada,55x5=\nBen,\"\nCy,55x5=,112/2=\nDee,\"\nEve,55x5=\n"
  with_tool(() => {
    expect run_command("--seed 3 --mark -", input)
      == refusal_of_input("line 2 has a quote that's out of place or isn't closed")
  })
}

test "a cell may have a comma or a line break, and tabs at its ends" with scenarios {
  with_tool(() => {
    write_file("class.csv", "\"Ng, Zoë\",\t7/7=\t,\"77/\n7=\"\n\"Ada\nLee\",\"7,7\"\n")
    expect run_command("--keys 7/ --digits 2 --count 2 --seed 1 --mark class.csv")
      == CommandResult { stdout: printouts.quoted_cells }
  })
}

test "a file that can't be read is refused by name" with scenarios {
  file = each("missing.csv", "classes", "classes/latin.csv")
  with_tool(() => {
    write_file("classes/latin.csv", concat(["Zo", [0xeb], ",55x5=\n"]))
    outcome = run_command("--seed 3 --mark {file}")
    expect outcome is CommandResult { exit_code: 4, stdout: "", .. }
    expect outcome.stderr.contains(file)
  })
}

// A sheet with the teacher's own --target. refusals.tests has the numbers that can't be set.
import server/scenarios { CommandResult, read_file, run_command }
import /src/main { with_tool }

test "--target puts that number on the sheet" with scenarios {
  expected = """
    The Broken Calculator
    Working keys: 1 2 5 − × ÷ =
    Display: 0 to 999

    1. Make 180, par 6 (would take 10 presses without × or ÷)
       press      1    2    ×    1    5    =
       display    1   12   12    1   15  180

    To make it again: --keys 125-x/ --digits 3 --count 1 --max-par 10 --seed 3 --target 180

    """
  with_tool(() => {
    expect run_command("--keys 125-x/ --count 1 --seed 3 --target 180")
      == CommandResult { stdout: expected }
  })
}

test "without --keys, the seed chooses a calculator that can set the target" with scenarios {
  expected = """
    The Broken Calculator
    Working keys: 8 9 − × ÷ =
    Display: 0 to 999

    1. Make 100, par 8 (overshoots to 988)
       press      9    8    8    −    8    8    8    =
       display    9   98  988  988    8   88  888  100

    To make it again: --keys 89-x/ --digits 3 --count 1 --max-par 10 --seed 7 --target 100

    """
  with_tool(() => {
    expect run_command("--seed 7 --count 1 --target 100") == CommandResult { stdout: expected }
  })
}

test "a chosen target takes its place among the others, by its par" with scenarios {
  expected = """
    The Broken Calculator
    Working keys: 8 + ÷ =
    Display: 0 to 99

    1. Make 1, par 4 (divides; overshoots to 8)
       press     8   ÷   8   =
       display   8   8   8   1

    2. Make 11, par 5 (divides; overshoots to 88)
       press     8   8   ÷   8   =
       display   8  88  88   8  11

    3. Make 2, par 6 (divides; overshoots to 16)
       press     8   +   8   ÷   8   =
       display   8   8   8  16   8   2

    4. Make 9, par 6 (divides)
       press     8   ÷   8   +   8   =
       display   8   8   8   1   8   9

    To make it again: --keys 8+/ --digits 2 --count 4 --max-par 6 --seed 5 --target 9 --no-hints --paper letter

    """
  with_tool(() => {
    expect run_command(
      "--target 9 --keys 8+/ --digits 2 --count 4 --max-par 6 --seed 5 --paper letter --no-hints"
    ) == CommandResult { stdout: expected }
  })
}

test "a chosen target's row is like any other, in the answers and on the pages" with scenarios {
  options = "--keys 8+/ --digits 2 --count 4 --max-par 6 --seed 5"  // That's all of its puzzles.
  target = each(1, 2, 9, 11)
  with_tool(() => {
    usual = run_command("{options} --out usual")
    expect run_command("{options} --target {target} --out chosen")
      == CommandResult { stdout: "{usual.stdout.trim_end()} --target {target}\n" }

    for name in ["worksheet.svg", "key.svg"] {
      page = read_file("usual/{name}") else panic("not saved")
      expect read_file("chosen/{name}") == page.replace("--seed 5<", "--seed 5 --target {target}<")
    }
  })
}

test "the display's largest number can be a target" with scenarios {
  (digits, target) = each((2, 99), (3, 999), (4, 9999))
  with_tool(() => {
    expect run_command("--keys 13+x --digits {digits} -n 1 --target {target}").stdout
      .contains("\n1. Make {target}, ")
  })
}

// The answer key that's printed for a set of options.
import server/scenarios { CommandResult, run_command }
import /src/main { with_tool }

test "it prints each solution with the display after every press" with scenarios {
  expected = """
    The Broken Calculator
    Working keys: 7 ÷ =
    Display: 0 to 99

    1. Make 1, par 4 (divides; overshoots to 7)
       press     7   ÷   7   =
       display   7   7   7   1

    2. Make 11, par 5 (divides; overshoots to 77)
       press     7   7   ÷   7   =
       display   7  77  77   7  11

    To make it again: --keys 7/ --digits 2 --count 2 --max-par 10 --seed 1

    """
  with_tool(() => {
    expect run_command("--keys 7/ --digits 2 -n 2 --seed 1") == CommandResult { stdout: expected }
  })
}

test "each option reaches the sheet, and the defaults are the README's" with scenarios {
  (options, display, recipe) = each(
    ("-k 73x+ -s 5", 999, "--keys 37+x --digits 3 --count 8 --max-par 10 --seed 5"),
    (
      "-k 7/-x --digits 4 -n 3 --max-par 7 -s 2",
      9999,
      "--keys 7-x/ --digits 4 --count 3 --max-par 7 --seed 2",
    ),
  )
  with_tool(() => {
    printed = run_command(options).stdout
    expect printed.contains("\nDisplay: 0 to {display}\n")
    expect printed.ends_with("\nTo make it again: {recipe}\n")
  })
}

test "an en dash is the − key in --keys, and is printed as before" with scenarios {
  expected = """
    The Broken Calculator
    Working keys: 9 − =
    Display: 0 to 999

    1. Make 90, par 5 (overshoots to 99)
       press      9    9    −    9    =
       display    9   99   99    9   90

    To make it again: --keys 9- --digits 3 --count 1 --max-par 10 --seed 1 --target 90

    """
  with_tool(() => {
    expect run_command("--keys 9– --count 1 --seed 1 --target 90 --out nines")
      == CommandResult { stdout: expected }
  })
}

// The answer key that's printed for a set of options.
import server/scenarios { CommandResult, run_command }
import /src/main { with_tool }

test "it prints each solution with the display after every press" with scenarios {
  expected = """
    The Broken Calculator
    Working keys: 7 ÷ =
    Display: 0 to 99

    1. Make 1, par 4 (divides; overshoots to 7)
       press     7   ÷   7   =
       display   7   7   7   1

    2. Make 11, par 5 (divides; overshoots to 77)
       press     7   7   ÷   7   =
       display   7  77  77   7  11

    To make it again: --keys 7/ --digits 2 --count 2 --max-par 10 --seed 1

    """
  with_tool(() => {
    expect run_command("--keys 7/ --digits 2 -n 2 --seed 1") == CommandResult { stdout: expected }
  })
}

test "a display of four digits gets wider columns, and a seed may be negative" with scenarios {
  expected = """
    The Broken Calculator
    Working keys: 7 + − × ÷ =
    Display: 0 to 9999

    1. Make 763, par 8 (overshoots to 777)
       press       7     7     7     −     7     −     7     =
       display     7    77   777   777     7   770     7   763

    2. Make 5516, par 9 (would take 22 presses without × or ÷)
       press       7     ×     7     7     7     +     7     7     =
       display     7     7     7    77   777  5439     7    77  5516

    3. Make 222, par 10 (divides; overshoots to 1554)
       press       7     7     7     +     7     7     7     ÷     7     =
       display     7    77   777   777     7    77   777  1554     7   222

    To make it again: --keys 7+-x/ --digits 4 --count 3 --max-par 10 --seed -2

    """
  with_tool(() => {
    expect run_command("--keys 7+-x/ --digits 4 --count 3 --seed -2")
      == CommandResult { stdout: expected }
  })
}

test "a seed goes on to other calculators when its first ones have too few puzzles" with scenarios {
  expected = """
    The Broken Calculator
    Working keys: 4 5 8 − × ÷ =
    Display: 0 to 99

    1. Make 1, par 4 (overshoots to 4)
       press     4   ÷   4   =
       display   4   4   4   1

    2. Make 2, par 4 (divides; overshoots to 8; would take 8 presses without × or ÷)
       press     8   ÷   4   =
       display   8   8   4   2

    3. Make 3, par 4 (overshoots to 8)
       press     8   −   5   =
       display   8   8   5   3

    4. Make 16, par 4 (would take 10 presses without × or ÷)
       press     4   ×   4   =
       display   4   4   4  16

    5. Make 20, par 4 (would take 9 presses without × or ÷)
       press     4   ×   5   =
       display   4   4   5  20

    6. Make 25, par 4 (would take 8 presses without × or ÷)
       press     5   ×   5   =
       display   5   5   5  25

    7. Make 32, par 4 (would take 7 presses without × or ÷)
       press     4   ×   8   =
       display   4   4   8  32

    8. Make 64, par 4 (would take 9 presses without × or ÷)
       press     8   ×   8   =
       display   8   8   8  64

    To make it again: --keys 458-x/ --digits 2 --count 8 --max-par 4 --seed 1

    """
  with_tool(() => {
    expect run_command("--digits 2 --max-par 4 --count 8 --seed 1")
      == CommandResult { stdout: expected }
  })
}

test "each option reaches the sheet, and the defaults are the README's" with scenarios {
  (options, display, recipe) = each(
    ("-k 73x+ -s 5", 999, "--keys 37+x --digits 3 --count 8 --max-par 10 --seed 5"),
    (
      "-k 7/-x --digits 4 -n 3 --max-par 7 -s 2",
      9999,
      "--keys 7-x/ --digits 4 --count 3 --max-par 7 --seed 2",
    ),
  )
  with_tool(() => {
    printed = run_command(options).stdout
    expect printed.contains("\nDisplay: 0 to {display}\n")
    expect printed.ends_with("\nTo make it again: {recipe}\n")
  })
}

test "an en dash is the − key in --keys, and is printed as before" with scenarios {
  expected = """
    The Broken Calculator
    Working keys: 9 − =
    Display: 0 to 999

    1. Make 90, par 5 (overshoots to 99)
       press      9    9    −    9    =
       display    9   99   99    9   90

    To make it again: --keys 9- --digits 3 --count 1 --max-par 10 --seed 1 --target 90

    """
  with_tool(() => {
    expect run_command("--keys 9– --count 1 --seed 1 --target 90 --out nines")
      == CommandResult { stdout: expected }
  })
}

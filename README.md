# The Broken Calculator

Makes arithmetic puzzles: reach each target on a calculator with only a few working keys, in as few
presses as possible. It prints the answers, and can save an SVG worksheet that pictures the damaged
keypad, with an answer key that shows the display after every press.

    stet build                                    # writes tmp/main
    tmp/main --out tmp/monday                     # saves worksheet.svg and key.svg there
    tmp/main --digits 2 --max-par 7 --count 5     # a gentle sheet
    tmp/main --keys 7+-x/ --digits 4 --no-hints --out tmp/sevens
    tmp/main --seed 3

The last one leaves 1, 2, 5, −, ×, ÷ and = working, and prints puzzles like this:

    3. Make 80, par 7 (would take 10 presses without × or ÷)
       press      2    1    −    5    ×    5    =
       display    2   21   21    5   16    5   80

| Option | What it sets | Default |
|-|-|-|
| `--out FOLDER` | Where to save the two pages, replacing any that are there | nothing is saved |
| `--keys KEYS` | Up to six working keys, from the digits and `+ - x /`. The = always works | chosen by the seed |
| `--digits N` | The display's width, from 2 to 4 | 3, for 0 to 999 |
| `--count N` | How many targets to set | 8 |
| `--max-par N` | The most presses that a target may need | 10 |
| `--seed N` | The same seed and options make the same sheet | a new one, which is printed |
| `--no-hints` | Leaves hints such as "Division helps" off the worksheet | |

Print the pages from a browser. The defaults fill a sheet of A4, and more targets or a par above 10
can make the page longer. The exit code is 1 if there are too few puzzles, 2 for a wrong option, and
3 if the output can't be written.

## What's proved

These hold for every set of keys and every display, on the calculator in src/calculator.stet.

- No sequence of presses shows a target in fewer than its par, and its solution takes exactly par.
- A solution uses only working keys. Each step is exact, and shows a whole number from 0 to the
  display's largest.
- No sequence of digits alone shows a target.
- The displays that are worked out for the answer key are the calculator's, press by press.
- A sheet that's made has as many targets as were asked for, all on its own calculator, and none
  above `--max-par`.

## What's only tested

- That the calculator acts like a real one, by examples and against two separate versions.
- That each target's shortest routes overshoot, divide or save presses, as its hint says. This is
  compared with a slow search of single presses.
- That the search ends, and that a sheet's targets are different and varied.
- Reading the options, and all that's printed or drawn. test/pages.py reads the saved pages back and
  replays every solution on them.

# The Broken Calculator

Makes arithmetic puzzles: reach each target on a calculator with only a few working keys, in as few
presses as possible. It prints the answers, and can save an SVG worksheet that pictures the damaged
keypad, with an answer key that shows the display after every press.

    stet build                                    # writes tmp/main
    tmp/main --out tmp/monday                     # saves worksheet.svg and key.svg there
    tmp/main --digits 2 --max-par 7 --count 5     # a gentle sheet
    tmp/main --keys 7+-x/ --digits 4 --no-hints --out tmp/sevens
    tmp/main --seed 3

The last one leaves 1, 2, 5, −, ×, ÷ and = working, and prints puzzles like this:

    3. Make 80, par 7 (would take 10 presses without × or ÷)
       press      2    1    −    5    ×    5    =
       display    2   21   21    5   16    5   80

| Option | What it sets | Default |
|-|-|-|
| `--out FOLDER` | Where to save the pages, replacing those of any sheet that's there | nothing is saved |
| `--keys KEYS` | Up to six working keys, from the digits and `+ - x /`. The = always works | chosen by the seed |
| `--digits N` | The display's width, from 2 to 4 | 3, for 0 to 999 |
| `--count N` | How many targets to set | 8 |
| `--max-par N` | The most presses that a target may need | 10 |
| `--seed N` | The same seed and options make the same sheet | a new one, which is printed |
| `--no-hints` | Leaves hints such as "Division helps" off the worksheet | |
| `--paper PAPER` | The size of the pages: `a4` or `letter` | `a4` |

Print the pages from a browser. Each file is one sheet of paper, and the defaults fit on one. More
targets, or a par above 10, may go on to worksheet-page-2.svg and key-page-2.svg, and so on.

The exit code is 1 if there are too few puzzles, 2 for a wrong option, and 3 if the output can't be
written (or 141 if a pipe's reader has gone). Without `--keys`, it tries every calculator before it
gives up, which takes about half a minute with `--digits 4`.

## What's proved

These hold for every set of keys and every display. They're about the calculator that
src/calculator.stet defines, and src/ideas.stet says what counts as a puzzle on it.

Of each puzzle:
- No sequence of presses shows the target in fewer than its par, and its solution takes exactly par.
  No route that ties with it has a lower largest number.
- The solution uses only working keys. Each step is exact, and shows a whole number from 0 to the
  display's largest.
- No sequence of digits alone shows the target.
- All of its shortest routes overshoot, or they all divide, or + and − alone can reach it but take
  at least three presses more.
- Each trick that's recorded for it is true, and so is the trick's number: the solution's largest
  display, or the fewest presses with only + and −.
- Its solution uses the idea that's chosen for the hint, so a pupil who takes the hint can meet par.
- The displays that are worked out for the answer key are the calculator's, press by press.

Of each sheet:
- It has as many targets as were asked for, all different, all on its own calculator, in order of
  par, and none above `--max-par`.
- Most of its keys are broken, and its display has as many digits as `--digits` says.
- A calculator is refused just when it has too few puzzles within `--max-par`, and the number found
  is how many it has.
- Without `--keys`, a sheet is refused only if every calculator that a seed can choose has too few,
  and none of them has more than the number found. NOTES.md says which those are.
- Making it never runs forever.

Of the places that are worked out for the rows, if no par is above 150:
- Each row has one place, on one page, and they're in order. A row starts a new page only if it
  doesn't fit under the one before, and eight rows of par 10 or less fit on the first page.
- No row's boxes run into another row, and each box is at least 6 mm from the edges of either paper.

The proofs begin once the options have been read, and stop before anything is put into words or
drawn. They don't limit how long a sheet takes. Nor do they rule out a panic: indexes and sums that
the compiler can't prove safe are checked at run time.

## What's only tested

- That the calculator acts like a real one, by examples and against two separate versions.
- That a puzzle lists all the tricks that apply to it. This is compared with a slow search of single
  presses, with up to five digit keys and on each width of display.
- That a sheet's targets are varied, and that the options after "To make it again" make the same
  pages and answers.
- Reading the options, including which keys `--keys` names, and the exit codes.
- That a folder never has pages of two sheets, or a worksheet page without its key page, and that
  other files are left alone. This is tried with a failing disk, a kill and a power cut at each step
  of a save, and with two runs at once.
- That no par is above 150, and that + or × alone makes no puzzles. slow/every_calculator.stet tries
  every calculator, and the highest par is 103. Run it with `stet run`.
- That the paper doesn't change the puzzles.
- All that's printed or drawn. The tests read the pages back, and check the words of each hint and
  explanation, which keys look as if they work, the display's range, and that keys, boxes and rows
  don't overlap. They check each page's size and margins, and that every target is on the same page
  of the worksheet and the key. They know where a piece of text is placed, but not how wide a font
  makes it, so slow/margins.py measures that in Chromium. The pages ask for Helvetica or Arial.
- That the built program's pages and printed answers agree. test/pages.py replays every solution on
  its own calculator, and checks each hint and explanation against it.

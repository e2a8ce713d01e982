# The Broken Calculator

Makes arithmetic puzzles: reach each target on a calculator with only a few working keys, in as few
presses as possible. It prints the answers, and can save an SVG worksheet that pictures the damaged
keypad, with an answer key that shows the display after every press. It also marks a class's answers.

    stet build                                    # writes tmp/main
    tmp/main --out tmp/monday                     # saves worksheet.svg and key.svg there
    tmp/main --digits 2 --max-par 7 --count 5     # a gentle sheet
    tmp/main --target 100                         # for the hundredth day of school
    tmp/main --keys 7+-x/ --digits 4 --no-hints --out tmp/sevens
    tmp/main --seed 3

The last one leaves 1, 2, 5, −, ×, ÷ and = working, and prints puzzles like this:

    3. Make 80, par 7 (would take 10 presses without × or ÷)
       press      2    1    −    5    ×    5    =
       display    2   21   21    5   16    5   80

| Option | What it sets | Default |
|-|-|-|
| `--out FOLDER` | Where to save the pages, replacing those of any sheet that's there | nothing is saved |
| `--keys KEYS` | Up to six working keys, from the digits and `+ - x /`. The = always works | chosen by the seed |
| `--digits N` | The display's width, from 2 to 4 | 3, for 0 to 999 |
| `--count N` | How many targets to set | 8 |
| `--max-par N` | The most presses that a target may need | 10 |
| `--seed N` | The same seed and options make the same sheet | a new one, which is printed |
| `--target N` | One of the targets, from 1 to the display's largest | all are chosen by the seed |
| `--no-hints` | Leaves hints such as "Division helps" off the worksheet | |
| `--paper PAPER` | The size of the pages: `a4` or `letter` | `a4` |
| `--mark FILE` | Marks the answers in this CSV file, or in standard input for `-` | the key is printed |

Print the pages from a browser. Each file is one sheet of paper, and the defaults fit on one. More
targets, or a par above 10, may go on to worksheet-page-2.svg and key-page-2.svg, and so on.

A `--target` has to be a puzzle like the rest: it can't be a number that can simply be typed, it has
to take an idea, and its par has to be within `--max-par`. Without `--keys`, the seed keeps its usual
calculator if that can set the number, and otherwise tries others. A refusal says why:

    broken-calculator: can't set 365: these keys can't reach it. Try other --keys

The exit code is 1 if `--target` can't be set or there are too few puzzles, 2 for a wrong option, 3
if the output can't be written (or 141 if a pipe's reader has gone), and 4 if a file of answers is
refused. Without `--keys`, it tries every calculator before it gives up, which takes about half a
minute with `--digits 4`.

## Marking a sheet

Put the answers in a spreadsheet with no heading, and save it as CSV in UTF-8. Each row is a pupil's
name, and then their answers in the sheet's order, spelled as for `--keys`. Spaces are ignored,
and the en dash (–) that a word processor makes of a hyphen is the − key too.

    Ada,7/7=,7=77/7=
    Ben,,7/77=

Cells are separated by commas only. Some spreadsheets use semicolons or tabs, so choose commas as you
save. Ditto marks (") aren't understood, so write each name and answer out. Two of them make one cell
of all that's between them, and a cell with both a line break and a comma counts as bad quoting.

Then add `--mark` to the options that made the sheet, which every page gives after "To make it again".
They have to include `--seed`, and can't include `--out`. The sheet number alone isn't enough, since
different sheets can share one.

    tmp/main --keys 7/ --digits 2 --count 2 --max-par 10 --seed 1 --mark class.csv

After the key's three heading lines, that prints:

    Ada: 3 of 4
    1. 1: par
    2. 11: 2 over par

    Ben: 0 of 4
    1. 1: blank
    2. 11: press 5: 7 ÷ 77 is a fraction

    Class of 2
    1. 1: 1 par, 0 over, 0 wrong, 1 blank
    2. 11: 0 par, 1 over, 1 wrong, 0 blank

Only the display after an answer's last press counts, so it may end with an operator in place of =.
An answer is presses only, so `55x5=275` is wrong: the 275 is taken as three more presses.

| Verdict | When | Points |
|-|-|-|
| `par` | It shows the target in par presses, by any route | 2 |
| `2 over par` | It shows the target in that many more | 1 |
| `shows 55` | It shows another number, which counts as wrong | 0 |
| `press 4: 7 is broken` | That press is its first error, which counts as wrong | 0 |
| `blank` | There's no answer | 0 |

A file is refused, with no marks, if it can't be read or has no pupils. So is one with bad quoting, a
semicolon or a tab inside a cell, a row with no name or an answer after the last target. The message
then gives the line on which the first such row starts.

## What's proved

These hold for every set of keys and every display. They're about the worksheet's calculator, on
which = counts as a press, and it's an error to reach a fraction, a negative number or a number too
big to display, or to use a shortcut such as `× =`. A real one that allows those may beat par.
src/calculator.stet defines the calculator, and src/ideas.stet says what counts as a puzzle on it.

Of each puzzle:
- No sequence of presses shows the target in fewer than its par, and its solution takes exactly par.
  Of the routes that meet par, the solution is one whose largest number is lowest.
- The solution uses only working keys. Each step is exact, and shows a whole number from 0 to the
  display's largest.
- The target can't simply be typed.
- It takes an idea: all of its shortest routes overshoot (show a number above the target), or they
  all divide, or + and − alone can reach it but take at least three presses more.
- Each of those ideas that the key gives for it is true. So is the number that goes with it: how high
  the solution goes, or the fewest presses with only + and −.
- Its solution uses the idea in the hint, so a pupil who takes the hint can meet par.
- The displays for the answer key are the calculator's, press by press.

Of each sheet:
- It has as many targets as were asked for, all different, all on its own calculator, in order of
  par, and none above `--max-par`.
- Most of its keys are broken, and its display has as many digits as `--digits` says.
- With `--target`, that number is one of its puzzles, so all of the above holds for it too.
- Making it never runs forever.

Of the search for a sheet, which counts only the puzzles within `--max-par`:
- It turns a calculator down just when `--target` isn't one of its puzzles, or else it has fewer than
  `--count`. The number "found" is then how many it has.
- With `--keys`, its reason for turning down `--target` is true: the number can be typed, can't be
  reached, takes no idea, or is a puzzle whose par is too high.
- Without `--keys`, it gives up only if it would turn down every calculator that a seed can choose.
  NOTES.md says which those are. It blames `--target` only if none of them can set it. Otherwise,
  none that can set it has more puzzles than the number "found".
- Adding `--target` doesn't change the calculator that a seed chose, if that one can set the number.

Of where the rows go on the pages, if no par is above 150:
- Each row has one place, on one page, and they're in order. A row starts a new page only if it
  doesn't fit under the one before, and eight rows of par 10 or less fit on the first page.
- No row's boxes run into another row, and each box is at least 6 mm from the edges of either paper.

Of each answer, once it has been read from the file:
- It scores just when it leaves the target on the display with no error. If so, it gets two points
  when no shorter answer does that, and otherwise one.
- It's blank just when it has no presses. The number that it's said to show is on the display, and
  the number of presses over par is right.
- An error is reported just when there is one, and at the first press that makes one. The reason is
  true of that press, and has the calculator's own numbers.

The proofs begin once the options and the answers have been read, and stop before anything is put
into words or drawn. They cover the search's refusals, but it's only tested that the command passes
on just those, with the search's reason. They don't limit how long a sheet takes. Nor do they rule
out a crash: indexes and sums that the compiler can't prove safe are checked at run time.

## What's only tested

- That the calculator acts like a real one, by examples and against two separate versions.
- That the key gives all the ideas that apply to a puzzle. This is compared with a slow search of
  single presses, with up to five digit keys and on each width of display.
- That a sheet's targets are varied, and that the options after "To make it again" make the same
  pages and answers, with or without `--target`. Those on any page mark that very sheet.
- Reading the options, the exit codes and each refusal's words, and that a sheet's working keys are
  the ones that `--keys` names.
- That there are 705 calculators for a seed to choose from. The proofs use the program's own list of
  which operators can work together.
- That a folder never has pages of two sheets, or a worksheet page without its key page, and that
  other files are left alone. This is tried with a failing disk, a kill and a power cut at each step
  of a save, and with two runs at once.
- That no par is above 150, and that + or × alone makes no puzzles. slow/every_calculator.stet tries
  every calculator, and the highest par is 103. Run it with `stet run`.
- That the paper doesn't change the puzzles.
- All that's printed or drawn. The tests read the pages back, and check the words of each hint and
  explanation, which keys look as if they work, the display's range, and that keys, boxes and rows
  don't overlap. They check each page's size and margins, and that every target is on the same page
  of the worksheet and the key. They know where a piece of text is placed, but not how wide a font
  makes it, so slow/margins.py measures that in Chromium. The pages ask for Helvetica or Arial.
- That the built program's pages and printed answers agree. test/pages.py replays every solution on
  its own calculator, and checks each hint and explanation against it.
- Reading a file of answers: that it's refused or else each row with a name is one pupil, in order,
  that its line ends change nothing, and which line a refusal gives. Garbled files are compared with
  a slow, separate reader. Which key a character stands for is tried on all of Unicode.
- That marking uses the sheet that the same options print, and changes no file. The compiler checks
  that the code that reads, marks and prints the answers can't write to one.
- Matching answers to targets, each pupil's total, the class's counts and the words of each verdict.
  test/marks.py marks over 100,000 made-up answers on its own calculator, and compares every line.

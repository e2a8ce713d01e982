# The Broken Calculator

This program makes arithmetic puzzles for a class. Most of a calculator's keys are broken, and each
puzzle asks a pupil to get a target number onto its display in as few presses as possible. The
fewest that can do it is the puzzle's par. The program saves a worksheet that pictures the damaged
keypad, and an answer key that shows the display after every press. It then marks the class's
answers.

## From a sheet to its marks

Run these commands in this folder. The first builds the program as tmp/main. The second makes a
sheet of two puzzles, for a two-digit calculator on which only 7, ÷ and = work.

    stet build
    tmp/main --keys 7/ --digits 2 --count 2 --seed 1 --out tmp/monday

That saves worksheet.svg and key.svg in tmp/monday, and you can print them from a browser. It also
shows you the answers:

    The Broken Calculator
    Working keys: 7 ÷ =
    Display: 0 to 99

    1. Make 1, par 4 (divides; overshoots to 7)
       press     7   ÷   7   =
       display   7   7   7   1

    2. Make 11, par 5 (divides; overshoots to 77)
       press     7   7   ÷   7   =
       display   7  77  77   7  11

    To make it again: --keys 7/ --digits 2 --count 2 --max-par 10 --seed 1

When the class has finished, put their answers in a file, with a row for each pupil. Here Ben has
left the first one blank. Then add `--mark` to the options that follow "To make it again".

    echo 'Ada,7/7=,7=77/7=' > tmp/class.csv
    echo 'Ben,,7/77=' >> tmp/class.csv
    tmp/main --keys 7/ --digits 2 --count 2 --max-par 10 --seed 1 --mark tmp/class.csv

That prints each pupil's marks, and then how the class did on each target:

    The Broken Calculator
    Working keys: 7 ÷ =
    Display: 0 to 99

    Ada: 3 of 4
    1. 1: par
    2. 11: 2 over par

    Ben: 0 of 4
    1. 1: blank
    2. 11: press 5: 7 ÷ 77 is a fraction

    Class of 2
    1. 1: 1 par, 0 over, 0 wrong, 1 blank
    2. 11: 0 par, 1 over, 1 wrong, 0 blank

## Making a sheet

You can leave out any option. With just `--out`, the program breaks a calculator at random and sets
eight targets. For a gentler sheet, add `--digits 2 --max-par 7 --count 5`.

| Option | What it sets | Default |
|-|-|-|
| `--out FOLDER` | Where to save the pages | nothing is saved |
| `--keys KEYS` | Up to six working keys, from the digits and `+ - x /`. The = always works | chosen by the seed |
| `--digits N` | The display's width, from 2 to 4 | 3, for 0 to 999 |
| `--count N` | How many targets to set | 8 |
| `--max-par N` | The most presses that a target may need | 10 |
| `--seed N` | The same seed and options make the same sheet | a new one, which is printed |
| `--target N` | One of the targets, from 1 to the display's largest | all are chosen by the seed |
| `--no-hints` | Leaves hints such as "Division helps" off the worksheet | hints are given |
| `--paper PAPER` | The size of the pages: `a4` or `letter` | `a4` |
| `--mark FILE` | Marks the answers in this CSV file, or in standard input for `-` | the key is printed |

Each saved file is one sheet of paper, and the defaults fit on one. More targets, or a par above 10,
may go on to worksheet-page-2.svg and key-page-2.svg, and so on.

**`--out` replaces any file that has a page's name, even one that the program didn't make.** It
gives no warning, and it removes a file such as key-page-2.svg if the new sheet has no such page. So
give each sheet its own folder.

The calculator works from left to right, and = counts as a press. It's an error to reach a fraction,
a negative number or a number too big to display, or to use a shortcut such as `× =`. A real
calculator that allows those may beat par.

No target can simply be typed, and every one takes an idea. That means that all of its shortest
routes overshoot (show a number above the target), or that they all divide, or that + and − alone
can reach it but take at least three presses more.

You can choose one target yourself, as in `--target 100` for the hundredth day of school. It has to
be a puzzle like the rest, with a par within `--max-par`. Without `--keys`, the seed keeps its usual
calculator if that can set the number, and otherwise tries others. A refusal says why:

    broken-calculator: can't set 365: these keys can't reach it. Try other --keys

Without `--keys`, the program tries every calculator before it gives up. With `--digits 4`, that can
take from half a minute to over a minute.

## Marking a sheet

Put the answers in a spreadsheet with no heading, and save it as CSV in UTF-8. Each row is a pupil's
name, and then their answers in the sheet's order, spelled as for `--keys`. In both, spaces are
ignored, and the en dash (–) that a word processor makes of a hyphen is the − key too.

Cells are separated by commas only. Some spreadsheets use semicolons or tabs, so choose commas as
you save. Ditto marks (") aren't understood, so write each name and answer out. Two of them make one
cell of all that's between them, which can shift a pupil's answers or hide a row without any
warning.

Every page gives the options to mark it with, after "To make it again". They have to include
`--seed`, and can't include `--out`. The sheet number alone isn't enough, since different sheets can
share one.

Only the display after an answer's last press counts, so it may end with an operator in place of =.
An answer is presses only, so `55x5=275` is wrong: the 275 is taken as three more presses.

| Verdict | When | Points |
|-|-|-|
| `par` | It shows the target in par presses, by any route | 2 |
| `2 over par` | It shows the target in that many more | 1 |
| `shows 55` | It shows another number, which counts as wrong | 0 |
| `press 4: 7 is broken` | That press is its first error, which counts as wrong | 0 |
| `blank` | There's no answer | 0 |

A file is refused, with no marks, if it can't be read or has no pupils. So is one with bad quoting,
a semicolon or a tab inside a cell, a row with no name or an answer after the last target. The
message then gives the line on which the first such row starts.

## Exit codes

The exit code is 1 if `--target` can't be set or there are too few puzzles, 2 for a wrong option, 3
if the output can't be written (or 141 if a pipe's reader has gone), and 4 if a file of answers is
refused.

## What's proved

The compiler proves the following for every set of keys and every display. src/calculator.stet
defines the calculator that it's about, and src/ideas.stet says what counts as a puzzle.

**Nobody can beat par.** Each solution takes exactly par presses on working keys, and every step is
exact and fits the display. Where routes tie, it's one whose largest number is lowest. The displays
for the answer key are the calculator's own.

**Every target is a real puzzle.** It can't be typed, and it takes an idea. Each idea that the key
gives is true, and so is the number that goes with it. A pupil who takes the hint can meet par.

**A sheet is what you asked for.** It has `--count` different targets, including any `--target`, in
order of par and none above `--max-par`. They're all for one calculator, which has most of its keys
broken and a display of `--digits` digits. Adding `--target` doesn't change the calculator that a
seed chose, if that one can set the number. Making a sheet never runs forever.

**A refusal is justified.** A calculator is turned down just when `--target` isn't one of its
puzzles within `--max-par`, or it has too few. The reason that's found for the target is true, and
so is the number of puzzles. Without `--keys`, the search gives up only if it would turn down every
calculator that a seed can choose. It blames `--target` only if none can set it, and otherwise the
number "found" is the most on any that can.

**The rows fit on the pages,** if no par is above 150. They keep their order, and one starts a new
page only if it doesn't fit under the one before. Eight of par 10 or less fit on the first page. No
row's boxes run into another row, or come within 6 mm of the edge of either paper.

**Each answer is marked fairly.** It scores just when it leaves the target on the display with no
error, and gets two points just when no shorter answer does that. Its verdict is true, and an error
is reported just when there is one, at the first press that makes one and with the right reason.

The proofs begin once the options and the answers have been read, and stop before anything is put
into words or drawn. They don't limit how long a sheet takes. Nor do they rule out a crash, since
indexes and sums that the compiler can't prove safe are checked as the program runs.

## What's only tested

**The puzzles.** Tests compare the calculator with examples and with two separate versions. They
check that the key gives all the ideas that apply, that a sheet's targets are varied, and that a
seed has 705 calculators to choose from, since the proofs take the program's own list of which
operators go together. NOTES.md says which those are. slow/every_calculator.stet tries every set of
keys, and finds that the highest par is 103, and that + or × alone makes no puzzles.

**The command.** Tests cover reading the options, including which keys `--keys` names, the exit
codes and that each refusal is the search's own, in the right words. They check that the paper
doesn't change the puzzles, and that the options after "To make it again", on any page, make that
very sheet and mark it.

**All that's printed or drawn.** Tests read the pages back, and check their words, keys, size and
margins, that nothing overlaps, and that each target is on the same page of the worksheet and the
key. test/pages.py replays every solution on its own calculator, and checks each hint and
explanation. Only slow/margins.py measures how wide the text really is, in Chromium. The pages ask
for Helvetica or Arial.

**Saving.** Tests check that a folder never has pages of two sheets, or a worksheet page without its
key page, and that files with other names are left alone. They try a failing disk, a kill and a
power cut at each step of a save, and two runs at once.

**Reading and adding up the answers.** Tests check that a file is refused or else each named row is
one pupil, that line ends change nothing, and which key each character stands for. They compare
garbled files with a slow, separate reader. test/marks.py marks over 100,000 made-up answers by
itself, and compares every verdict, total and count. Tests also check that marking changes no file,
and the compiler checks that the code that reads, marks and prints the answers can't write to one.

## Changing the program

`stet prove --thorough` proves the claims, and `stet test --thorough --scripts` runs the tests and
the scripts in test/. Those in slow/ take longer, so run them by hand.

src/main.stet reads the options, src/worksheet.stet makes the sheet, and src/refusal.stet says why
it can't. Each module's tests are beside it, and the tests of the whole command are in src/command/,
with a file for each subject. NOTES.md has the rules that must always hold, and the smaller ones
that this page leaves out.

# Reviews

## 2027-01-09, of 6a8e303
No bug found.

### What was tried
- 1,500 random requests with two or three digits, most with `--target`, against a separate search of
  single presses. Every par, explanation and display agreed, and so did each refusal with `--keys`.
  For the 820 sheets that were made, "To make it again" gave the same pages, and 20 pupils' altered
  answers got the same marks as from a separate marker.
- The edges of each option, and that 41 seeds keep their calculators for three targets each.
- Files of answers with mixed line ends, byte-order marks, open quotes, control characters and other
  separators, two files joined, and the key piped back in. 200,000 pupils take under a second.
- Saves over links, a pipe, old drafts and files with similar names, under a limit on file size,
  with 16 runs at once, and with 200 kills at random times. No folder mixed two sheets. Read-only
  pages couldn't be tried, since the review ran as root.
- Sheets of 3,222 and 9,000 targets (2 s and 7 s). The longest row and a very long footer look right
  in Chromium, and a Letter page prints on one sheet.

### For the owner to decide
These all follow the rules as they're written, but could hurt a user. The worst is first.

1. **A file with semicolons or tabs gives the whole class 0, with exit code 0.** Spreadsheets save
   "CSV" with semicolons in many countries. With `--seed 3 --mark -`, the row `Ada;55x5=;112/2=` gives
   "Ada;55x5=;112/2=: 0 of 16" and eight blanks. With commas she'd get 4. Should it be refused?
2. **Different sheets share a sheet number, so the wrong one is easily marked.** The worksheets of
   `--seed 3` and `--seed 3 --target 100` both say just "Sheet 3", but have different keys and
   targets. Perfect answers to the second, marked with `--seed 3` alone, get 0 of 16 and no warning.
   Only the key has the full options. Should the worksheet have them too?
3. **A hard `--target` on four digits can take over a minute, in silence.** README.md says about half
   a minute. `--digits 4 --seed 1 --target 2027 --max-par 6` is refused after 62 to 70 s, and
   `--target 1066` in its place makes a sheet after 31 s. A plain Python search of six presses on all
   705 calculators shows in 9 s that none reaches 2027. Is that wait acceptable?
4. **A right route scores 0 if it's written in a common way.** With `--seed 3`, `55x5=275` gets
   "press 7: 7 is broken". `21–5x5=`, with the en dash that word processors put in, gets
   "press 3: – is not a key". Should either be accepted?
5. **A heading row is marked as a pupil.** `Name,Q1,Q2` adds one to the class's size, and one to
   those targets' counts of wrong answers.
6. **A stray CR can join two pupils.** In a file whose first line ends in LF, `Ben`, CR,
   `Cy,7/7=,77/7=` is marked as one pupil, "Ben Cy", with no warning.
7. **One refusal gives advice that can't help.** `--keys 5+ --target 5` says to try another operator
   too, but 5 can still simply be typed.

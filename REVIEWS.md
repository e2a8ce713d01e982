# Reviews

## 2027-01-09, of 6a8e303
No bug found.

### What was tried
- 1,500 random requests with two or three digits, most with `--target`, against a separate search of
  single presses. Every par, explanation and display agreed, and so did each refusal with `--keys`.
  For the 820 sheets that were made, "To make it again" gave the same pages, and 20 pupils' altered
  answers got the same marks as from a separate marker.
- The edges of each option, and that 41 seeds keep their calculators for three targets each.
- Files of answers with mixed line ends, byte-order marks, open quotes, control characters and other
  separators, two files joined, and the key piped back in. 200,000 pupils take under a second.
- Saves over links, a pipe, old drafts and files with similar names, under a limit on file size,
  with 16 runs at once, and with 200 kills at random times. No folder mixed two sheets. Read-only
  pages couldn't be tried, since the review ran as root.
- Sheets of 3,222 and 9,000 targets (2 s and 7 s). The longest row and a very long footer look right
  in Chromium, and a Letter page prints on one sheet.

### For the owner to decide
These all follow the rules as they're written, but could hurt a user. The worst is first.

1. **A file with semicolons or tabs gives the whole class 0, with exit code 0.** Spreadsheets save
   "CSV" with semicolons in many countries. With `--seed 3 --mark -`, the row `Ada;55x5=;112/2=` gives
   "Ada;55x5=;112/2=: 0 of 16" and eight blanks. With commas she'd get 4. Should it be refused?
2. **Different sheets share a sheet number, so the wrong one is easily marked.** The worksheets of
   `--seed 3` and `--seed 3 --target 100` both say just "Sheet 3", but have different keys and
   targets. Perfect answers to the second, marked with `--seed 3` alone, get 0 of 16 and no warning.
   Only the key has the full options. Should the worksheet have them too?
3. **A hard `--target` on four digits can take over a minute, in silence.** README.md says about half
   a minute. `--digits 4 --seed 1 --target 2027 --max-par 6` is refused after 62 to 70 s, and
   `--target 1066` in its place makes a sheet after 31 s. A plain Python search of six presses on all
   705 calculators shows in 9 s that none reaches 2027. Is that wait acceptable?
4. **A right route scores 0 if it's written in a common way.** With `--seed 3`, `55x5=275` gets
   "press 7: 7 is broken". `21–5x5=`, with the en dash that word processors put in, gets
   "press 3: – is not a key". Should either be accepted?
5. **A heading row is marked as a pupil.** `Name,Q1,Q2` adds one to the class's size, and one to
   those targets' counts of wrong answers.
6. **A stray CR can join two pupils.** In a file whose first line ends in LF, `Ben`, CR,
   `Cy,7/7=,77/7=` is marked as one pupil, "Ben Cy", with no warning.
7. **One refusal gives advice that can't help.** `--keys 5+ --target 5` says to try another operator
   too, but 5 can still simply be typed.

## 2027-01-09, of e1870cd
One small bug found. This review looked where the one above didn't.

### Bug
1. **If a file's lines end in CR alone, a refusal can give the wrong line.**

       printf '"Ada\rLee",55x5=\rBen,55x5=\r,55x5=\r' | tmp/main --seed 3 --mark -

   It should say "line 4 has no name". NOTES.md allows lines that end in CR, and says that line
   breaks inside quotes count, so Ada has lines 1 and 2, and Ben has line 3. The same file with LF or
   CR LF does get "line 4". But the program says "line 3 has no name", which sends the teacher to
   Ben's row, where nothing is wrong. Bad quoting and an answer after the last target are misplaced
   too, by one line for each CR inside quotes in the rows above. The file is still refused with exit
   code 4, so no mark is wrong.

### What was tried
- 60,000 short, garbled files of answers, with each kind of line end and with all of them mixed,
  against a separate reader written from NOTES.md. They differed only by the bug above.
- Four digits: all 260,614 puzzles of 60 random sets of keys, against a separate search. The targets,
  pars and explanations agreed, and both pages had the same rows. That search's own routes got the
  right marks, and 200 requests with `--target` got the right row or the right refusal.
- 400 requests without `--target`, against earlier builds. The answers and pages are byte for byte
  those of 527a0e1, before `--target`, and the answers are those of d8ffacb, before `--paper`.
- Marking from a link, a named pipe, a slow pipe and a part-read standard input. Names in several
  scripts, a million empty rows, and megabytes of quotes, spaces or commas (each under 0.1 s).
- Odd spellings of options and of `--out`, a full or closed standard output, saves to nested folders
  at once, a locked folder, hard links, and a link or a folder in a draft's place.
- In Chromium, A4 and Letter pages each print on one sheet of their paper, with margins of 0 to 10 mm.
  Read-only pages again weren't tried on a real disk, since the review ran as root.

### For the owner to decide
The seven cases above are still open. These also follow the written rules, and the worst is first.

8. **Ditto marks in a hand-typed file drop pupils, with exit code 0.** Of the rows `Ada,55x5=`,
   `Ben,"`, `Cy,55x5=,112/2=`, `Dee,"` and `Eve,55x5=`, `--seed 3` marks a "Class of 3". The two
   quotes make one cell, so Cy and Dee become part of Ben's answer. Should an answer with both a line
   break and a comma be refused?
9. **Any file named key.svg or worksheet.svg is replaced, even if it isn't a page.** An icon called
   key.svg in the `--out` folder is lost, with no warning. Should the save be refused?
10. **An invisible character costs a right answer its points.** With `--seed 3`, `55x5=` and then a
    zero-width space (U+200B), as can come with pasted text, gets "press 6:  is not a key". The
    teacher can't see what's wrong. Should it be ignored, or named?

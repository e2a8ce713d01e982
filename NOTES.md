# Notes

## Rules that must always hold
1. Nobody can beat a printed par without leaving the display's range.
2. Each solution reaches its target in exactly par presses, on working keys only. It never passes
   through a fraction, a negative number or a number too big to display.
3. A target that can simply be typed is never set. Every target takes an idea: all of its shortest
   routes overshoot, or all divide, or they beat the obvious method by several presses.
4. A sheet's targets are all different. With `--target`, that number is one of them, with its true
   par.
5. A calculator is refused only if it really has too few puzzles, or `--target` isn't one of them. A
   request is never refused because of its seed.
6. The pages tell the truth: the picture shows which keys work, and the answer key shows the display
   after every press. Each hint and explanation is true, and the key's route takes the hint.
7. Every target is on exactly one page of the worksheet and the same page of the key, whole and
   inside the margins. No row runs into another.
8. However a save ends, a folder never holds pages of two different sheets, or a worksheet page
   without its own key page.
9. The options after "To make it again", on any page of the worksheet or the key, make that very
   sheet. Marking uses exactly the sheet that the same options print, and changes no file.
10. An answer scores just when it leaves the target on the display with no error. It gets full points
    just when no shorter answer exists, whichever route the key shows.
11. A reported error is real, and is the answer's first.
12. Either a file is refused, with no marks, or each of its rows with a name is marked as one pupil,
    in order.
13. A file gets the same marks, or the same refusal, whichever line ends it uses. LF, CR LF and CR
    alone are each one line break, in any mix, and outside quotes each ends a row.

## Other rules

### The calculator
- An operator shows the running total, just as = does. After =, an operator carries on from the
  answer, and a digit starts a new sum.
- An operator or = is an error as the first press, or straight after an operator. So is = after =.
  The worksheet says that such shortcuts don't work.

### Choosing the puzzles
- 0 is never a target, since the display starts there.
- A route overshoots even if the display is only above the target while a number is being typed. A
  plain product such as 5 × 55 may count as beating + and −.
- A hint is about dividing if every shortest route divides, or else about overshooting if they all
  overshoot, or else about multiplying if the key's route multiplies, or else about dividing.
- A random calculator keeps two or three digits and three operators, or two digits and all four. A
  sheet is never padded with plain targets.
- A sheet prefers targets that differ in par, trick, opening and size. `--target` is picked first, so
  the rest differ from it too, and can change even if the sheet would have had that number anyway.

### Refusals
- A wrong option is reported first, then a `--target` that can't be set, then too few puzzles, and
  then a file that can't be marked.
- If the only operator in `--keys` is + or ×, the refusal says that this alone makes no puzzles, with
  or without `--target`. Otherwise, it blames `--max-par` for a target on those keys only if raising
  it would let them set the number. The number "found" counts `--target`.

### The pages
- Every page is exactly 210 × 297 mm, or 215.9 × 279.4 mm with `--paper letter`, with nothing
  printed within 6 mm of an edge. A Letter page is the A4 page at 94%, centered, with the same rows.
- Rows are numbered straight through. The first page has room for eight of par 10 or less, and a
  later one for eleven.
- A later page has no keypad picture or rules. It has the name line or the answer key's heading, the
  working keys and the display's range. When there are several pages, each says which it is, as in
  "Page 2 of 3".
- Every page has the same footer: the seed, as the sheet number, and then "To make it again" with
  the options. After `--seed` come `--target`, `--no-hints` and `--paper letter`, in that order, where
  they apply. A footer that would reach the margin is set in smaller type.

### Saving
- Only a page's exact name counts, so a save leaves worksheet-2.svg, key-page-1.svg and
  key-page-02.svg alone.
- If the new pages can't all be written out, all the old ones stay. A save that's cut short can leave
  hidden drafts, such as .key.svg.draft, which the next save removes. Once the pages are written out,
  it can also leave some of them missing.
- Runs that save to the same folder take turns.
- `--out` may be a link to a folder. But if an old page is a link, a folder or read-only, the save is
  refused and the old pages stay, even if that page would only have been removed.

### A file of answers
- A file that isn't UTF-8 counts as one that can't be read. A refusal calls `-` "standard input", and
  its line number counts empty lines, and line breaks inside quotes.
- A quoted cell may have a comma or a line break, even if its quotes were meant as ditto marks. One
  with both, even at its ends, is bad quoting. So is a quote in the middle of an unquoted cell, or
  anything but plain spaces and tabs outside a cell's quotes.
- A semicolon or a tab is looked for in every cell, quoted or not, once the white space at its ends is
  dropped. Within a row, that comes after bad quoting and before the other reasons.
- Any other white space is a space, as in `--keys`, even a no-break space or a line break inside
  quotes. A cell with nothing else is empty, and a name of only zero-width characters is no name.
- A verdict gives numbers as the display would, with no leading zeros. A leading zero is still a
  press.
- A line break in a name is printed as a space. Any other control character or direction mark, in a
  name or as a key, is printed as �, so that a pupil can't forge or hide a line of marks.

# Notes

## Open questions
1. Should a ditto mark be refused wherever it is? Two that enclose a comma or a line break, but not
   both, still make an ordinary quoted cell, as the owner asked. So in `Ben,",",21-5x5=` the third
   answer is marked as the second. And the lines `Ben,"`, `Cy` and `",55x5=` are one row, without Cy.

## Rules that must always hold
1. Nobody can beat a printed par without leaving the display's range.
2. Each solution reaches its target in exactly par presses.
3. A solution uses only working keys.
4. A solution never passes through a fraction, a negative number or a number too big to display.
5. A target that can simply be typed is never set.
6. Every target takes an idea: all of its shortest routes overshoot, or all divide, or they beat the
   obvious method by several presses.
7. The pages tell the truth: the picture shows which keys work, and the answer key shows the display
   after every press. Each hint and explanation is true, the key's route takes the hint, and no row
   runs into another.
8. A sheet's targets are all different.
9. A calculator is refused only if it really has too few puzzles, or `--target` isn't one of them. A
   request is never refused because of its seed.
10. However a save ends, a folder never holds pages of two different sheets, or a worksheet page
    without its own key page.
11. Every target is on exactly one page of the worksheet and the same page of the key, whole and
    inside the margins.
12. An answer scores just when it leaves the target on the display with no error. It gets full points
    just when no shorter answer exists, whichever route the key shows.
13. A reported error is real, and is the answer's first.
14. Marking uses exactly the sheet that the same options print, and changes no file.
15. A sheet that's made with `--target` has that number on it, with its true par.
16. The options after "To make it again", on any page of the worksheet or the key, make that very
    sheet, and mark it.
17. A file gets the same marks, or the same refusal, whichever line ends it uses.
18. Either a file is refused, with no marks, or each of its rows with a name is marked as one pupil,
    in order.

## Other rules
- The obvious method is + and − alone, in the fewest presses that those allow, and "several presses"
  is three or more. A plain product such as 5 × 55 may count as a saving. Where + and − can't reach
  a target, no saving is claimed.
- = counts as a press, and is never broken.
- Shortcuts such as `× =` and `= =` are errors, and the worksheet says so.
- An operator shows the running total, just as = does.
- After =, an operator carries on from the answer, and a digit starts a new sum.
- An operator or = is an error as the first press, or straight after an operator.
- 0 is never a target, since the display starts there.
- A route overshoots if the display is ever above the target, even while a number is being typed.
- Where shortest routes tie, the key shows one whose largest number is lowest.
- A hint is about dividing if every shortest route divides, or else about overshooting if they all
  overshoot, or else about multiplying if the key's route multiplies, or else about dividing.
- A random calculator keeps two or three digits and three operators, or two digits and all four. If
  it has too few puzzles, or can't set `--target`, another is tried, until all 705 have been. A sheet
  is never padded with plain targets.
- An en dash is one more way to spell the − key, in answers and in `--keys`.
- If the only operator in `--keys` is + or ×, the refusal says that this alone makes no puzzles. With
  `--target`, that's given as the reason why it can't be set.
- A sheet prefers targets that differ in par, trick, opening and size, and lists them by rising par.
- `--target` is picked first, so the rest are chosen to differ from it too. They can change even if
  the sheet would have had that number anyway.
- Rules 5 and 6 hold for `--target` too, so a number that can be typed or takes no idea can't be set.
  With `--keys`, a refusal blames `--max-par` only if raising it would let them set the number.
- "Can't set" comes before any other reason for exit code 1. Without `--keys`, it means that none of
  the 705 calculators can set the number. If some can but have too few puzzles, the number found is
  the most that one of those has, counting `--target`.
- "To make it again" gives `--target` straight after the seed.
- Every page is exactly 210 × 297 mm, or 215.9 × 279.4 mm with `--paper letter`, with nothing printed
  within 6 mm of an edge. A Letter page is the A4 page at 94%, centered, so it has the same rows.
- The paper never changes the calculator, targets or solutions. With Letter, "To make it again" ends
  with `--paper letter`, after any `--no-hints`. With A4 it doesn't name the paper.
- Rows keep their order and numbers. Each page takes as many as fit, and a row that doesn't fit goes
  whole to the next page. The first page has room for eight rows of par 10 or less, and a later one
  for eleven.
- A later page has no keypad picture or rules. It has the name line or the answer key's heading, the
  working keys, the display's range and the footer. When there are several pages, each says which
  it is, as in "Page 2 of 3".
- Every page of the worksheet and the key has the same footer: the seed, as the sheet number, and then
  "To make it again" with the options. A footer that would reach the margin is set in smaller type.
- Saving removes the later pages of whatever sheet was in the folder before. Files with any other
  name are left alone, even worksheet-2.svg, key-page-1.svg or key-page-02.svg.
- If the new pages can't all be written out, all the old ones stay. If a save is cut short after
  that, it can leave some pages missing. Runs that save to the same folder take turns.
- A run that's killed can leave hidden drafts, such as .key.svg.draft. The next save removes them.
- `--out` may be a link to a folder. But if an old page is a link, a folder or read-only, the save is
  refused and the old pages stay, even if that page would only have been removed.
- With `--mark`, a wrong option is reported first, then a sheet that can't be made, and then a file
  that can't be marked. Standard input is named as "standard input".
- A file of answers that isn't UTF-8 counts as one that can't be read.
- A refusal gives the line on which the faulty row starts. Empty lines count, and so do line breaks
  inside quotes.
- A file is refused if any cell, quoted or not, has a semicolon or a tab once the white space at its
  ends is dropped. Within a row, that comes after bad quoting and before the other reasons.
- A space is any other white space, as in `--keys`, even a no-break space or a line break inside
  quotes. A cell with nothing else is empty. Outside a cell's quotes, only plain spaces and tabs are
  allowed, and anything else is bad quoting, as is a quote in the middle of an unquoted cell.
- A cell that has both a line break and a comma, even at its ends, is bad quoting too.
- A name of nothing but zero-width characters counts as no name.
- LF, CR LF and CR alone are each one line break, in any mix. Outside quotes, each ends a row.
- A reason gives numbers as the display would, with no leading zeros. A leading zero is still a press.
- A line break in a name is printed as a space. Any other control character or direction mark, in a
  name or as a key, is printed as �, so that a pupil can't forge or hide a line of marks.

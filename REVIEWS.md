# Reviews

## 2027-01-07, at 6be9aa3
**Tried,** with the built program:
- 20,000 random tables of up to six columns and 30 rows, with spans, titles, headings, Japanese text
  and mixes of the options, against a separate model that tries every layout. Refusals, scores,
  the new heights, valid old heights and the text on each line all agreed.
- About 80 ways of writing a number, text in a dozen scripts, and 2,500 tables of joining and
  zero-width characters, none of which lost any text.
- Bad and truncated JSON, text that looks like borders, extreme options, links, pipes, a full disk,
  and the program's own output as its input.
- 100,000 rows, 1,000 columns, a 1 MB word and 20,000 titles in a row. None took over 20 seconds.

### Bug: an amount is cut from its minus sign if its currency has a slash or isn't in ASCII
With no options, at the usual width of 80:

    $ echo '[["Invoice","Customer","Delivered","Warehouse","Approved","Payment","Amount"],
        ["10421","Quispe","Yesterday","Arequipa","Gonzales","Transfer","-S/1,250.00"]]' | tmp/main

**The right answer** has `-S/1,250.00`, in Peruvian soles, on one line and aligned right, as
`-Rs.1,250.00` is in its place. SPEC.md says that numbers are never split, and NOTES.md counts "up to
three letters … naming its currency" as part of the number.

**The program** exits with 0 and no warning, and the line with the digits has lost its sign:

    |   10421 | Quispe   | Yesterday | Arequipa  | Gonzales | Transfer | -S        |
    |         |          |           |           |          |          | /1,250.00 |

- `[["Refund","-S/.1,250.00"]]` at `--width 23` is cut in the same way. So are `-B/.1,250.00`, in
  Panamanian balboas, and `-S/1,250.00` with a no-break space after the slash.
- `[["Refund","-रु.1,250.00"]]`, which is `Rs.` in Hindi, prints `-रु` above `.1,250.00` at
  `--width 22`, and `-руб.1,250.00` does likewise. The old layout that cuts it is called valid.
- `[["-S/1,250.00"]]` at `--width 13` is printed in two parts, where it should be refused.

### For the owner to decide
Each of these follows a rule or a gap that README.md or NOTES.md gives, but could hurt a reader.

1. **A number that's grouped with spaces is split if its word has an earlier digit.**
   `[["Budget 10 000–20 000"]]` at `--width 20` prints `Budget 10 000–20` above `000`, even with
   `--whole-words`. The same goes for `1 200/1 500`, for grouped decimals such as `0.000 001`, and
   for six or more groups. Should a range, at least, keep each of its ends whole?
2. **An ordinary space can part a sign from its amount.** `[["Refund of -R$ 1.234,50"]]` at
   `--width 20` prints `Refund of -R$` above `1.234,50`, which looks positive.
3. **A cut can make a number look negative, or like a fraction.** At `--width 9`, `Счёт-1042` leaves
   `-1042` on a line, and `INV–1042`, with an en dash, leaves `–1042`. At `--width 10`, `approx.500`
   leaves `.500`.
4. **`--keep-titles` can leave a title behind to save one line, without saying so.** With
   `--width 29 --page-length 8 --keep-titles`, this table gets the widths 11 11, and `Block B` ends
   page 1. The old widths, 6 16, keep it with its row on the same three pages, in 20 lines for 19.
   Should keeping titles come before saving lines?

       [["fixed leak","and leak"],[{"text":"Block B","span":2}],
        ["fitted lock","pump fixed gate replaced fitted roof fixed"],["fixed new lock the","fixed and"]]

5. **A title can get a sheet to itself,** if its row fits a page only without it.
   `[[{"text":"Block B","span":2}],["Roof","a\nb\nc\nd"]]` does that with `--width 20
   --page-length 8 --keep-titles`. Should the `new:` line count the titles that were left behind?
6. **A valid old height can be more than the old module prints by itself,** since it's counted with
   numbers kept whole. `[["ab 1 234 567 cd"]]` at `--width 13` shows `old: 5 lines`, with no fault.
   The module by itself takes 4, and splits the number.
7. **A table that could be printed can be refused.** Two of 60 tables whose headings just fitted a
   page were refused because the search gave up, as the reason said. They had 11 and 12 rows of
   headings. At `--width 30`, a link with `/annual-2027-01-06-report-1/` in it is refused too, as
   that part counts as one number.

## 2027-01-07, second review, at 7718655
**Tried,** with the built program, where the first review didn't look:
- 900 random tables of 7 to 16 columns, with spans, pages and titles, against a separate random
  search. The heights agreed, and it never found a higher score, or beat an answer that didn't say
  "the best found". 400 more were run with and without `--shortest` and `--whole-words`, and each
  gave the same output when it was run again.
- About 40 ways of writing a number, mostly amounts with a currency.
- The widths of 47,000 characters against the C library's. Only 146 rare ones differed.
- Pages up to 12,000 wide, long paragraphs, many wide spaces and many spans. The slowest was 10,000
  rows of 25 columns on pages, at 80 seconds.
- The program moved or linked, an empty environment, Python files of the same names in the current
  folder, closed streams, 40 runs at once, and killing the program or its Python during a run.

The first review's bug is still there. Both of these are like it, but have a currency that's in ASCII
and has no slash.

### Bug 1: an amount is cut from its minus sign if its currency has two dots or a narrow space
With no options, at the usual width of 80:

    $ echo '[["Invoice","Customer","Delivered","Warehouse","Approved","Payment","Amount"],
        ["10421","Quispe","Yesterday","Arequipa","Gonzales","Transfer","-U.S.$1,250.00"]]' | tmp/main

**The right answer** has `-U.S.$1,250.00` on one line and aligned right, as `-US$1,250.00` is in its
place. SPEC.md says that numbers are never split, and NOTES.md counts "up to three letters … naming
its currency", and all the punctuation and symbols that touch them, as part of the number.

**The program** exits with 0 and no warning, and the line with the digits has lost its sign:

    |   10421 | Quispe   | Yeste | Arequipa  | Gonzales | Transfer  | -U           |
    |         |          | rday  |           |          |           | .S.$1,250.00 |

- `[["Refund","-CHF\u202f1250.00"]]`, with a narrow no-break space, prints `-CHF` above `1250.00` at
  `--width 21`, so the amount looks positive. A thin space (U+2009) or a figure space (U+2007) there
  is cut too. With U+00A0 the amount is kept whole.
- `[["Refund","-Bs.F.1.250,00"]]` at `--width 24` prints `-Bs` above `.F.1.250,00`.
- `[["-U.S.$1,250.00"]]` at `--width 16` is printed in two parts, where it should be refused, and
  the old layout that cuts it is called valid.

### Bug 2: a currency after a no-break space is cut off its amount, which is aligned left
    $ echo '[["1.250,00\u00a0EUR"]]' | tmp/main --width 15

**The right answer** is a refusal, since the amount needs a width of 16. NOTES.md's rule on currency
letters doesn't say that they have to come first, and this is the usual order in much of Europe.
`1.250,00\u00a0€` and `-CHF\u00a01250.00` each count as one number.

**The program** exits with 0, and prints `1.250,00 EU` above `R`.

- In Bug 1's table, at width 80, it prints `1.250,00` above `EUR`.
- `[["1.250,00\u00a0EUR"],["95,50\u00a0EUR"],["95,50\u00a0€"]]` at `--width 20` aligns the first two
  left and the third right, so the decimals don't line up even where there's room.
- A minus sign at the end goes with the letters. `[["1.250,00\u00a0DKK-"]]` at `--width 13` prints
  `1.250,00` above `DKK-`.

### For the owner to decide
These go on from the first review's list.

8. **A currency of four letters is cut from its amount, with the sign.**
   `[["Refund","-FCFA\u00a01,250"]]` at `--width 19` prints `-FCFA` above `1,250`. Should a word
   that starts with a minus sign and ends in an amount always stay whole?
9. **A mixed fraction breaks at its space.** `[["Pipe of 1 1/2 inch"]]` at `--width 14` prints
   `Pipe of 1` above `1/2 inch`, even though a reader takes `1 1/2` for one number.
10. **A letter that isn't in ASCII ends a number, even in its exponent.** `[["１．５Ｅ－０５"]]` at
    `--width 12` prints `１．５Ｅ` above `－０５`. The rarer powers of ten end one too, as in
    `3京5000兆` at `--width 10`.
11. **On wide tables, "the best found" is often not the best.** It was said of 199 of the 900 tables.
    The separate search shortened 87 of those, by up to 9% of their lines, and saved pages on 9. All
    87 had nine or more columns. Of the other 400, one took 17 pages with `--shortest` and 16 without,
    and six were shorter with `--whole-words` than with neither. Should there be a way to ask for a
    longer search?

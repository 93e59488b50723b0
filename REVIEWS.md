# Reviews

The owner has settled all ten questions below. `#2` no longer starts a comment in a record (3), and a
second `--trace` is refused (5). The rest stay as they are, and README.md or NOTES.md gives each limit.

## 2027-01-06, at 47322a7

**No bug was found.**

### What was tried
All of it was run on the built program.

- 3,000 generated logs, against a new cell-by-cell model that isn't committed. They had every kind of
  record, clashing defect names, up to 140 feeds in a record, and distances from a micrometre up. Each
  report, with no size and with seven sizes, and each trace matched byte for byte. The 739 logs with
  bad records had just those lines rejected, with or without a size.
- Specks: exactly the size, a micrometre under it, cut, slit, spliced, wasted, sharing a name and
  `across reel`. Twenty sizes that should be refused all were.
- Odd text: names such as `rest`, `5m` and `卷#1`, notes that look like the report, CR LF, CR alone, a
  byte-order mark, UTF-16, the largest distance, the same log twice, and a report piped back in.
- Files: a link, a folder, a slow pipe, closed streams, a full disk, and a log that's replaced while
  it's read (the old log's whole report) or emptied (exit code 2, and no report).
- Size: 20,000 reels with 800,000 defects, a million specks on one roll, 500,000 rewinds, 100,000
  lanes, and lines of several megabytes. Each took 3 seconds or less.

### For the owner to decide
None of these breaks a rule, but each could hurt a user. Each log begins with
`reel R length 100m width 1000mm`.

1. **Should specks that touch be measured together?** If the camera logs a 12mm streak as three
   defects, along `0mm..4mm`, `4mm..8mm` and `8mm..12mm` and each across `0mm..1mm`, then
   `--min-size 5mm` gives only `3 specks under 5mm not listed`.
2. **Should a range with spaces in it be refused in a note?** After
   `defect D on R along 1m..1.001m across 0mm..1mm, 500mm .. 600mm` and `slit R into A 400mm, B rest`,
   roll B has `no defects`. That limit is already settled, but `--min-size 5mm` now also hides the row
   under A whose note showed the second place.
3. **Should `#2` begin a comment?** After `rewind R into A`, the record `scrap A #2 20m` scraps all
   100m of A with no warning. A stray space in the name `A#2` is enough, if there's also a roll A.
4. **Should a last line with no line ending get a warning?** Accepting it is already settled. But
   `scrap A 20m`, cut off as `scrap A`, scraps the whole roll. And if such a log ends in a note and
   another is joined on with `cat`, a record is lost in that note, as in `holescrap A 10m`. Both exit
   with 0.
5. **Should a second `--trace` be refused?** `--trace P --trace X` traces only X and exits with 0, so
   the rolls that hold P could be missed.
6. **Is a camera's log ever slit into hundreds of lanes?** A report's time grows with lanes times
   defects, even with `--min-size`. One reel with a million defects takes 4 seconds in 10 lanes, and
   28 seconds in 400. With 10,000 defects, 400 lanes take 0.2 seconds.

## 2027-01-06, at 97abd8f

**No bug was found.** This review looked where the one above didn't.

### What was tried
All of it was run on the built program.

- Parsing: 300,000 records with typing slips, against a separate grammar, and 100,000 distances with
  many digits or near the largest, against exact fractions. Just the right ones were refused, and the
  other distances were printed exactly.
- Every Unicode character, in a name and in a note, against Unicode 14's tables. Each that should be
  refused was. So were 128 private-use ones (U+10FE80 to U+10FEFF), which is harmless.
- 1,000 generated logs, with sizes up to the largest. 13 were rightly rejected for too long a splice.
  The rest gave the same report as the build from before `found` (223a15c), even with defects named
  `found` or `core`, and two more rewinds left each roll's tables unchanged.
- In 834 of those, a row of the report was logged again with `found`, from each end. Both traced to the
  same paper as that row. The reports and traces matched the build from before `--min-size` (14a3895).
- Streams: signals while reading and writing, a log sent a byte at a time, non-blocking pipes, a
  terminal, a reset socket, a limit on the output's size, and 200,000 rejections sent to a slow reader.
  No partial report exited with 0.
- Arguments: names to trace such as `-`, `--help` and `a=b`, missing and empty values, mistyped options,
  two files, and a file name that isn't UTF-8.
- Size: one found defect over 200,000 splices, a trace with 100,000 sections, 110,000 rolls from a reel
  with 500,000 defects, 200,000 names in one waste row, a million rejections, and a 2 GB report. Each
  took 5 seconds or less.

### For the owner to decide
These follow the six above, and each log begins in the same way. None breaks a rule, but each can make
a bad roll look clean, with exit code 0.

7. **Should a record that repeats the line before it get a warning?** Take
   `defect D on R along 85m..86m across 0mm..50mm`, `scrap R 10m` and `rewind R into A`. If the `scrap`
   line is entered twice, it takes the next 10m, so D goes to the waste and A has `no defects`. A
   repeated `cut` is caught by its new roll's name, but a `scrap` has none.
8. **Should a `found` on a roll that's been cut down get a warning?** After `cut R 60m into A`, the
   record `found F on A from outer end 3m..4m across 0mm..5mm` and then `cut A 20m into B` put F on B.
   If the `found` is entered late, after that cut, it marks other paper on A, and B isn't traced. That's
   as you asked, but a late entry is only caught if the roll is used up or the defect no longer fits.
9. **Should a note be refused if it only looks as if it holds a range?** As in question 2, roll B has
   `no defects` if the second place is `500mm..600mm` with a zero-width space after the dots, or
   `５００mm..６００mm` in full-width digits, or `500mm…600mm`. The first can't be seen on screen.
10. **Should a trace mention names that differ only in capitals?** That they're different is already
    settled. But with `D1` on one reel and `d1` on another, `--trace D1` gives no hint of the second.

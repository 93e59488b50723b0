# Reviews

## 2027-01-06, at 47322a7

**No bug was found.**

### What was tried
All of it was run on the built program.

- 3,000 generated logs, against a new cell-by-cell model that isn't committed. They had every kind of
  record, clashing defect names, up to 140 feeds in a record, and distances from a micrometre up. Each
  report, with no size and with seven sizes, and each trace matched byte for byte. The 739 logs with
  bad records had just those lines rejected, with or without a size.
- Specks: exactly the size, a micrometre under it, cut, slit, spliced, wasted, sharing a name and
  `across reel`. Twenty sizes that should be refused all were.
- Odd text: names such as `rest`, `5m` and `卷#1`, notes that look like the report, CR LF, CR alone, a
  byte-order mark, UTF-16, the largest distance, the same log twice, and a report piped back in.
- Files: a link, a folder, a slow pipe, closed streams, a full disk, and a log that's replaced while
  it's read (the old log's whole report) or emptied (exit code 2, and no report).
- Size: 20,000 reels with 800,000 defects, a million specks on one roll, 500,000 rewinds, 100,000
  lanes, and lines of several megabytes. Each took 3 seconds or less.

### For the owner to decide
None of these breaks a rule, but each could hurt a user. Each log begins with
`reel R length 100m width 1000mm`.

1. **Should specks that touch be measured together?** If the camera logs a 12mm streak as three
   defects, along `0mm..4mm`, `4mm..8mm` and `8mm..12mm` and each across `0mm..1mm`, then
   `--min-size 5mm` gives only `3 specks under 5mm not listed`.
2. **Should a range with spaces in it be refused in a note?** After
   `defect D on R along 1m..1.001m across 0mm..1mm, 500mm .. 600mm` and `slit R into A 400mm, B rest`,
   roll B has `no defects`. That limit is already settled, but `--min-size 5mm` now also hides the row
   under A whose note showed the second place.
3. **Should `#2` begin a comment?** After `rewind R into A`, the record `scrap A #2 20m` scraps all
   100m of A with no warning. A stray space in the name `A#2` is enough, if there's also a roll A.
4. **Should a last line with no line ending get a warning?** Accepting it is already settled. But
   `scrap A 20m`, cut off as `scrap A`, scraps the whole roll. And if such a log ends in a note and
   another is joined on with `cat`, a record is lost in that note, as in `holescrap A 10m`. Both exit
   with 0.
5. **Should a second `--trace` be refused?** `--trace P --trace X` traces only X and exits with 0, so
   the rolls that hold P could be missed.
6. **Is a camera's log ever slit into hundreds of lanes?** A report's time grows with lanes times
   defects, even with `--min-size`. One reel with a million defects takes 4 seconds in 10 lanes, and
   28 seconds in 400. With 10,000 defects, 400 lanes take 0.2 seconds.

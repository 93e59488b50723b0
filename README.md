# reeltrace

Reads a paper mill's log of slitting, cutting and splicing, and prints each finished roll's ancestry:
which stretches of which reels it holds, in order, and where their defects now lie.

    stet build -o tmp/reeltrace
    tmp/reeltrace examples/shift.log

With no file, or `-`, it reads standard input. [examples/shift.txt](examples/shift.txt) is the whole
report for [that log](examples/shift.log). One of its rolls looks like this:

    Roll C: 5990m long, 1950mm wide, made on line 9, last unwound on line 13
      stretch  from core     reel  along reel    across reel    direction
      1        0m..4000m     R1    0m..4000m     100mm..2050mm  reversed
      2        4000m..5990m  R2    6010m..8000m  100mm..2050mm  reversed
      defect  reel  from core        from outer end  across          extent  note
      D1      R1    0m..1.5m         5988.5m..5990m  1900mm..1950mm  part    wrinkle
      D2      R2    4999.96m..5000m  990m..990.04m   200mm..240mm    whole   hole

With `--trace NAME`, it prints [where that defect went](#the-trace) in place of the report.
With `--min-size 5mm`, the report only counts [defects that are smaller than that](#specks).
If either option is given twice, even with the same value, the log isn't read and the exit code is 2.

## The log

There's one record on each line, in the order that things happened.

    reel R1 length 9000m width 4100mm
    defect D1 on R1 along 10m..12.5m across 400mm..450mm any note
    found F1 on R1 from core 10m..12m across 0mm..50mm any note
    found F2 on R1 from outer end 3m..4m across reel any note
    slit R1 5000m into waste 100mm, A 2000mm, B rest
    cut A 1200m into C
    splice A + B 300m into D
    rewind D into E
    scrap E 20m

| Record | Meaning |
|-|-|
| `reel` | A new reel from the paper machine. |
| `defect` | A rectangle on a reel as it was made. It can come at any point after its reel's record, even once the reel is used up. The note is optional. |
| `found` | A defect on a roll, or on what's left of a reel, as that stands at this line. It's measured `from core` or `from outer end`, and follows its paper from then on. It may cross splices. With `across reel` it can't, and it runs the original reel's full width, so it's also on the paper that lay beside it. Its name and note are as for `defect`. |
| `slit` | Divides paper into lanes, listed from the front edge. They have to fill its width, and one may take the `rest`. To splice in the same pass, write `slit R1 + R2 2000m into …`. |
| `cut` | Winds that length onto a new core. |
| `splice` | Winds two or more rolls of one width onto a new core, with the first at the center. |
| `rewind` | Winds all of a roll onto a new core. |
| `scrap` | Throws paper away. |

- A length after a source's name takes that much from its outside. The rest stays on the old core,
  unturned, under the old name. With no length, the record takes all that's left.
- Each record turns the paper that it moves once: what comes off first ends up at the new core.
- Positions along a reel or a roll count from its core, and positions across it from its front edge.
- A distance is in `m` or `mm`, as fine as a micrometre. A finer one is rejected, not rounded.
- Only a lane that's written `waste` is waste. `Waste`, or any other mix of capitals, is rejected,
  since no name can be that word.
- A line whose first word begins with `#` is a comment. So is the rest of a line from a later word that
  begins with `#`, unless `0` to `9` directly follows the `#`, or it's in a defect's note. So a stray
  space in the name `A#2`, as in `scrap A #2 20m`, gets the record rejected, but `scrap A #B 20m` still
  scraps all of A. A name can't begin with `#`.
- A note is the rest of its line, and needs no quotes. It can't hold a range, so log each area as its
  own defect. The record is rejected if its note has two dots directly followed by a digit, even after
  a `#`. A place that's written any other way, such as `500mm-600mm`, is only a note, and isn't traced.
- One comma at the start of a note is dropped, with the spaces and tabs around it, so
  `across 0mm..1mm, hole` has the note `hole`. If nothing remains, there's no note. Other commas stay.
- The last line needs no line ending, so the program can't tell when a log was cut off. If it was,
  `scrap A 20mm` may be read as `scrap A 20m`.
- A `scrap` of a length that's entered twice takes paper twice.
- A `found` that's entered after its roll was cut down may mark other paper, so it belongs at the line
  where it was measured.

## The report

Every roll that still has paper at the end of the log is a finished roll. Its stretches are listed
from the core, with a splice between each and the next. A stretch is `reversed` if the end that was
nearer the reel's core is now the outer one. A defect that was cut or slit through is a `part` on
each roll that got some of it, and one that crosses a splice is a `part` on each stretch. After the
rolls come what's left on each reel, and then the waste, with the defects that went into it.

If any record is rejected, there's no report, and standard error lists each such line:

    line 14: material used twice: R1 was used up on line 9
    line 15: unknown reel R3

The exit code is 0 for a report, 1 for rejected records, 2 for an unreadable log or wrong arguments,
and 3 if the report couldn't be written in full.

## Specks

With `--min-size SIZE`, a defect that measures less than that both along and across is a speck. It's
measured whole, as it was logged, so even a small part of a larger defect is listed. A speck has no
row. Each roll, or what's left on a reel, ends with a count of those that it holds any part of, if
there are any:

      2 specks under 5mm not listed

Specks that touch are measured separately, so a streak that's logged as a row of specks is only counted.

The waste table keeps its rows, and neither names specks nor counts them. Traces and rejections don't
change. The size is a distance above zero, written as in the log. With any other value, the log isn't
read and the exit code is 2.

## The trace

`tmp/reeltrace --trace D1 examples/shift.log` prints:

    Defect D1 on R1, line 4: wrinkle
      now on  reel  along reel      across reel     from core       from outer end  across
      roll A  R1    4000m..4002m    2000mm..2050mm  4998m..5000m    0m..2m          1900mm..1950mm
      roll B  R1    4000m..4002m    2050mm..2100mm  4998m..5000m    0m..2m          0mm..50mm
      roll C  R1    3998.5m..4000m  2000mm..2050mm  0m..1.5m        5988.5m..5990m  1900mm..1950mm
      roll E  R1    3998.5m..4000m  2050mm..2100mm  5998.5m..6000m  0m..1.5m        0mm..50mm

Defects on different reels may share a name. Each then has a section, in the log's order. There's a
row for each stretch that holds some of the defect, in the report's order. It places that part on its
original reel, and then where it is now, unless that's the waste.

The exit codes are the report's, and it's also 2 if no defect has the name. If the name begins with a
dash, write `--trace=NAME`.

## What's proved, and what's tested

The proofs begin with a record that's been parsed, and end with the list of rejected lines, or the
stretches and defect positions that the report or the trace is written from. They hold for every log,
and every square micrometre of paper.

- Each bit of each reel is in exactly one place: on a roll, in the waste or still on the reel. No
  two reels or rolls have one name.
- No record that's been parsed makes a roll called `waste`, however it's capitalised.
- A record is accepted if, and only if, it could have happened. It's rejected if it cites an unknown
  reel or roll, asks for more paper than is left (even by naming a roll twice), splices unequal
  widths or too great a length, has lanes that don't fill the width, repeats a name, puts a defect
  off its reel or roll, or has one that's `across reel` cross a splice. A rejected record changes no
  reel, roll or defect, and applying one never crashes.
- The reason that's chosen for such a rejection is true, with the right names and distances. A line
  that it cites is the one where that name was given, that defect was logged or that source was last
  unwound, which may be the rejected line itself. For `found`, it's the first reason that applies, and
  a name's earliest clash.
- An accepted slit, cut, splice, rewind or scrap takes its paper from the outside of its sources, in
  the order that it lists them, and turns it exactly once. Each lane gets its own name, its own width
  and the paper between its knives. No other paper moves.
- So a rewind mirrors a roll exactly, and two put everything back.
- An accepted `defect` is kept on the reel, and at the place, that its record gave.
- An accepted `found` marks the paper that was at that place on that roll, once, and for `across reel`
  the paper that lay beside it. It marks no other paper, and moves none.
- Each part of a defect is kept with the whole defect's length and width, as its record gave them.
  For `across reel`, the width is the reel's.
- No later record moves a defect, changes it or drops it.
- The defect positions that are worked out for a roll, from its core and its front edge, cover each
  place whose paper came from that defect just once, and no other place. A roll that holds any of a
  defect's paper has that defect among them.
- Leaving specks out of a roll's defects removes just those that are under the size in both directions.
  The rest stay as they were, in order. All the specks that are removed, and only those, are set aside
  to be counted. Without `--min-size`, nothing is removed.
- Once the size has been read, it's used unchanged. If it's refused, the log isn't read and the exit
  code is 2.
- The parts that are worked out for a trace cover each bit of each defect of that name just once, and
  no other paper. Each is on the roll, reel or waste that it names, at the position that it gives.
- Each line that's read does what its record says, once, or else changes no reel, roll or defect.
- If any line is rejected, no report or trace is printed. Once the log is read to its end, the rejected
  lines, and no others, are listed on standard error with their numbers, once each and in order.
- If a log is read to its end and no line is rejected, its report is printed. With `--trace`, the trace
  of that name is printed, or the exit code is 2 if there's none.
- Apart from `--help` and wrong arguments, the exit code is 0 just when all of a report or a trace was
  written.

Only tested:

- Opening the log, splitting it into lines, following them all as one history, and parsing each one,
  including its names and distances, where a comment or a note begins, and refusing a note that holds
  a range.
- Reading the arguments, including what distance `--min-size` is read as, which sizes are refused,
  and refusing an option that's given twice.
- Which exit code is given for rejected records, an unreadable log, other wrong arguments or lost output.
- Putting a reason and its line into words, and the pointer from an unknown roll to the rejected line
  that would have made it.
- The report's text: that it shows every roll, stretch and position, in order and with the right
  distances, and says `no defects` only where there are none. This includes its line numbers, its
  `direction`, `from outer end` and `extent` columns and its waste table.
- How specks show in the report's text: that every section and waste row has them removed, that the
  count is right, and that `no defects` never stands in for it.
- The trace's text: that it has a row for each stretch that holds a part, its order, its
  sections and headings, its `from outer end` column, and that there's none just if no defect has the
  name.
- Where one stretch ends and the next begins, if their paper was side by side on the reel. That decides
  whether a defect there that's `across reel` is rejected for crossing a splice.
- That used and cut-down rolls give their memory back, and that a reel with very many defects and
  stretches doesn't slow the report, if those stretches lie end to end.

Besides examples, generated logs have their reports and traces compared with a model that moves the
paper cell by cell. They have up to six feeds and five lanes in a record, and distances as fine as a
micrometre. Their reports are also compared on either side of each size at which a defect becomes a
speck. Others, whose names often clash, have each rejection's text compared with a model that
searches the log's history.
Outside the code that applies a record, indexes and overflow are checked at run time where they aren't
proved.

A log of 20,000 reels and 800,000 defects takes about 2 seconds and 550 MB. One reel with 100,000
defects that's cut into as many rolls takes half a second. A record's time grows with the stretches
that it moves, so splicing one more length onto the same roll 20,000 times takes 2 seconds.
Finding 200,000 defects on a roll with as many stretches takes about a second.
A report's time grows with a reel's lanes times its defects, so 400 lanes and a million defects take
about half a minute.

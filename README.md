# reeltrace

reeltrace is a command for a paper mill's quality engineer. It reads a log of how paper was slit, cut
and spliced, and of the defects that were seen in it. It then prints where each finished roll's paper
came from, and where those defects now lie.

- A **reel** is the wide web of paper that the paper machine makes, wound on a core.
- A **roll** is paper that has been wound onto a new core, from reels or from other rolls. On the way
  it may be **slit** lengthwise into narrower **lanes**, **cut** to length, or **spliced**, which means
  joined end to end.
- A **stretch** is an unbroken rectangle of one reel's paper. A roll is made of one or more stretches,
  with a splice between each and the next.
- A **turn** is what happens whenever paper is wound onto a new core. The end that comes off first
  winds up at the center, so the paper's two ends change places.

## A first run

This log is [examples/short.log](examples/short.log). A reel has a wrinkle. Its outer 40m are trimmed
and wound into roll A, and the next 50m go into roll B.

```
reel R length 100m width 1000mm
defect D on R along 58m..63m across 300mm..350mm wrinkle
slit R 40m into waste 100mm, A rest
cut R 50m into B
```

Build the program, and run it on that log:

```sh
stet build -o tmp/reeltrace
tmp/reeltrace examples/short.log
```

It prints this report:

```
Roll A: 40m long, 900mm wide, made on line 3
  stretch  from core  reel  along reel  across reel    direction
  1        0m..40m    R     60m..100m   100mm..1000mm  reversed
  defect  reel  from core  from outer end  across        extent  note
  D       R     37m..40m   0m..3m          200mm..250mm  part    wrinkle

Roll B: 50m long, 1000mm wide, made on line 4
  stretch  from core  reel  along reel  across reel  direction
  1        0m..50m    R     10m..60m    0mm..1000mm  reversed
  defect  reel  from core  from outer end  across        extent  note
  D       R     0m..2m     48m..50m        300mm..350mm  part    wrinkle

Left on reel R: 10m long, 1000mm wide, made on line 1, last unwound on line 4
  stretch  from core  reel  along reel  across reel  direction
  1        0m..10m    R     0m..10m     0mm..1000mm  as made
  no defects

Waste
  line  reel  along reel  across reel  defects
  3     R     60m..100m   0mm..100mm
```

The reel was cut at 60m, through the wrinkle, so each roll has a part of it. That part came off last
for A, and is on its outside. It came off first for B, and is at its core.

[examples/shift.log](examples/shift.log) is a longer log, with a splice, and
[examples/shift.txt](examples/shift.txt) is its report.

## The command

    reeltrace [--min-size SIZE] [--trace NAME] [FILE]

With no file, or `-`, it reads standard input. With `--min-size 5mm`, the report only counts
[defects that are smaller than that](#specks). With `--trace NAME`, it prints
[where that defect went](#the-trace) in place of the report. If either option is given twice, even with
the same value, the arguments are refused and the log isn't read.

| Exit code | Meaning |
|-|-|
| 0 | The whole report or trace was written. |
| 1 | One or more records were rejected. |
| 2 | The arguments are wrong, the log can't be read, or no defect has the name to trace. |
| 3 | The report or trace couldn't be written in full. |

If any record is rejected, there's no report or trace, and standard error lists each such line:

    line 14: material used twice: R1 was used up on line 9
    line 15: unknown reel R3

## The log

There's one record on each line, in the order that things happened. Here is each form of record:

    reel R1 length 9000m width 4100mm
    defect D1 on R1 along 10m..12.5m across 400mm..450mm any note
    found F1 on R1 from core 10m..12m across 0mm..50mm any note
    found F2 on R1 from outer end 3m..4m across reel any note
    slit R1 5000m into waste 100mm, A 2000mm, B rest
    cut A 1200m into C
    splice A + B 300m into D
    rewind D into E
    scrap E 20m

| Record | Meaning |
|-|-|
| `reel` | A new reel from the paper machine. |
| `defect` | A rectangle on a reel as it was made. It can come at any point after its reel's record, even once the reel is used up. The note is optional. |
| `found` | A defect on a roll, or on what's left of a reel, as that stands at this line. It's measured `from core` or `from outer end`, and follows its paper from then on. It may cross splices. With `across reel` it can't, and it runs the original reel's full width, so it's also on the paper that lay beside it. Its name and note are as for `defect`. |
| `slit` | Divides paper into lanes, listed from the front edge. They have to fill its width, and one may take the `rest`. To splice in the same pass, write `slit R1 + R2 2000m into …`. |
| `cut` | Winds that length onto a new core. |
| `splice` | Winds two or more rolls of one width onto a new core, with the first at the center. |
| `rewind` | Winds all of a roll onto a new core. |
| `scrap` | Throws paper away. |

A length after the name of a reel or a roll takes that much from its outside. The rest stays on the old
core, unturned, under the old name. With no length, the record takes all that's left. Each record turns
the paper that it moves once, however much it does to it.

A distance is in `m` or `mm`. Positions along a reel or a roll count from its core, and positions
across it count from one side, which is called its front edge.

Only a lane that's written `waste` is waste. `Waste`, or any other mix of capitals, is rejected, since
no name can be that word.

### Comments and notes

A line whose first word begins with `#` is a comment. So is the rest of a line from a later word that
begins with `#`, unless `0` to `9` directly follows the `#`, or it's in a defect's note. A name can hold
a `#`, but can't begin with one.

A note is the rest of its line, and needs no quotes. One comma at its start is dropped, with the spaces
and tabs around it, so `across 0mm..1mm, hole` has the note `hole`. If nothing remains, there's no note.
Other commas stay, and a tab inside a note becomes a space.

A note can't hold a range, so log each area as its own defect. The record is rejected if its note has
two dots directly followed by a digit from `0` to `9`, even after a `#`.

## The report

Every roll that still has paper at the end of the log is a finished roll. Its stretches are listed
from the core, with a splice between each and the next. A stretch is `reversed` if the end that was
nearer the reel's core is now the outer one. A defect that was cut or slit through is a `part` on
each roll that got some of it, and one that crosses a splice is a `part` on each stretch. After the
rolls come what's left on each reel, and then the waste, with the defects that went into it.

## Specks

With `--min-size SIZE`, a defect that measures less than that both along and across is a speck. It's
measured whole, as it was logged, so even a small part of a larger defect is listed. A speck has no
row. Each roll, or what's left on a reel, ends with a count of those that it holds any part of, if
there are any:

      2 specks under 5mm not listed

The waste table keeps its rows, and neither names specks nor counts them. Traces and rejections don't
change. The size is a distance above zero, written as in the log. With any other value, the log isn't
read and the exit code is 2.

## The trace

`tmp/reeltrace --trace D examples/short.log` prints:

```
Defect D on R, line 2: wrinkle
  now on  reel  along reel  across reel   from core  from outer end  across
  roll A  R     60m..63m    300mm..350mm  37m..40m   0m..3m          200mm..250mm
  roll B  R     58m..60m    300mm..350mm  0m..2m     48m..50m        300mm..350mm
```

Defects on different reels may share a name. Each then has a section, in the log's order. There's a
row for each stretch that holds some of the defect, in the report's order. It places that part on its
original reel, and then where it is now, unless that's the waste.

If the name begins with a dash, write `--trace=NAME`.

## Limits and speed

A distance can be as fine as a micrometre. A finer one is rejected, not rounded. No distance, and no
spliced roll, can be over 9223372036854.775807m. Names have no longest length.

The program can't catch these mistakes in a log:

- The last line needs no line ending, so a log that was cut off may look whole. Then `scrap A 20mm` may
  be read as `scrap A 20m`.
- A `scrap` of a length that's entered twice takes paper twice.
- A `found` that's entered after its roll was cut down may mark other paper, so it belongs at the line
  where it was measured.
- A stray space in the name `A#B` starts a comment, so `scrap A #B 20m` scraps all of A. Before a digit,
  as in `scrap A #2 20m`, it gets the record rejected.
- A place in a note that isn't written as a range, such as `500mm-600mm`, is only a note, and isn't
  followed to any roll.
- Specks that touch are measured separately, so a streak that's logged as a row of specks is only counted.

These times are rough, and depend on the machine.

| Log | Time |
|-|-|
| 20,000 reels with 800,000 defects | 2 seconds, in 550 MB |
| One reel with 100,000 defects, cut into as many rolls | half a second |
| 200,000 defects found on a roll with as many stretches | 1 second |
| One more length spliced onto the same roll, 20,000 times | 2 seconds |
| One reel with a million defects, slit into 400 lanes | up to half a minute |

The last two are slow because a record's time grows with the stretches that it moves, and a report's
time grows with a reel's lanes times its defects.

## What's proved, and what's only tested

The proofs begin with a record that's been parsed. They end with the list of rejected lines, or with the
stretches and defect positions that a report or a trace is written from. Reading the log's text and
writing the report's text are only tested. In between, these promises are proved for every log, and
every square micrometre of paper:

1. **No paper is lost or used twice.** Each bit of each reel is in exactly one place: on a roll, in the
   waste or still on the reel.
2. **Turns are exact.** A rewind mirrors a roll, and two put everything back.
3. **A defect is on every roll that got part of it, and on no other.** The positions that are worked out
   for a roll, from its core and its front edge, cover that defect's paper just once, and no other paper.
4. **A record is accepted if, and only if, it could have happened.** A rejected one changes no reel, roll
   or defect.
5. **A log with a rejected line gives no report or trace.** Once the log is read to its end, the rejected
   lines, and no others, are listed with their numbers, once each and in order.

### Also proved

**Moving paper.** A slit, cut, splice, rewind or scrap takes its paper from the outside of its sources,
in the order that it lists them, and turns it exactly once. Each lane gets its own name, its own width
and the paper between its knives. No other paper moves. No two reels or rolls have one name, and no
parsed record makes a roll called `waste`, however it's capitalised.

**Logging defects.** A `defect` is kept on the reel, and at the place, that its record gave. A `found`
marks the paper that was at that place on that roll, once, and for `across reel` the paper that lay
beside it. It marks no other paper, and moves none. Each defect is kept with its line, and the whole
length and width that its record gave, which for `across reel` is the reel's width. No later record
moves a defect, changes it or drops it.

**Rejecting records.** A record couldn't have happened if it cites an unknown reel or roll, asks for
more paper than is left, splices unequal widths or too great a length, has lanes that don't fill the
width, repeats a name, puts a defect off its reel or roll, or has one that's `across reel` cross a
splice. Nor can a `defect` name a roll. The reason that's chosen is true, with the right names and
distances. A line that it cites is the one where that thing happened, which may be the rejected line
itself. For `found`, it's the first reason that applies, and a name's earliest clash. Applying a record
never crashes.

**Specks.** Leaving specks out of a roll's defects removes just those that are under the size in both
directions, and sets just those aside to be counted. The rest stay as they were, in order. Without
`--min-size`, nothing is removed. Once the size has been read, it's used unchanged. If it's refused, the
log isn't read and the exit code is 2.

**Traces.** The parts that are worked out for a trace cover each bit of each defect of that name just
once, and no other paper. Each is on the roll, reel or waste that it names, at the position that it gives.

**The whole run.** Each line that's read does what its record says, once, or else changes no reel, roll
or defect. If the log is read to its end and no line is rejected, its report is printed. With `--trace`,
the trace of that name is printed, or the exit code is 2 if there's none. Apart from `--help` and wrong
arguments, the exit code is 0 just when all of a report or a trace was written.

### Only tested

**Reading.** Tests cover opening the log, splitting it into lines, following them all as one history,
and parsing each one, with its names, distances, comment and note. They also cover reading the
arguments, including what distance a size is read as, which sizes are refused, and repeated options.

**Writing.** Tests check that a report or a trace shows every roll, stretch and part, in order, under
the right heading, and with the right distances and line numbers. That includes the `direction`,
`from outer end` and `extent` columns and the waste table. They check that specks are removed from every
section and waste row, that their count is right, that `no defects` is only said where there are none,
and that there's no trace just if no defect has the name.

**Errors.** Tests check the words of each reason, and the pointer from an unknown roll to the rejected
line that would have made it. They also check which exit code is given for rejected records, an
unreadable log, other wrong arguments or lost output.

**Where stretches end.** If two stretches' paper lay end to end on the reel, only tests check where one
ends and the next begins. That decides whether a defect there that's `across reel` crosses a splice.

**Memory and speed.** Tests check that used and cut-down rolls give their memory back, and that a reel
with very many defects and stretches doesn't slow the report, if those stretches lie end to end.

Besides examples, the tests run generated logs against two slow models. One moves the paper cell by
cell, and checks whole reports and traces, with up to six sources and five lanes in a record. It also
checks the report on either side of each size at which a defect becomes a speck. The other searches the
log's history, and checks each rejection's text.

Outside the code that applies a record, indexes and overflow are checked at run time where they aren't
proved.

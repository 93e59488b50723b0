# Notes

## Open questions
None.

## Rules that must always hold
1. Every bit of a reel is in exactly one place: on a finished roll, in the waste or still on the
   reel. No paper is used twice, and none goes missing.
2. The end that comes off first winds up at the core, and paper that stays on its core doesn't move.
   No position is ever rounded, so two full rewinds put everything back exactly.
3. A roll shows a defect exactly where it holds that defect's paper, so a defect that straddles a
   cut or a slit is on every roll that got part of it, and on no other.
4. A found defect marks exactly the paper that was at that place on that roll at that line, and for
   `across reel` the paper beside it. No other paper is marked.
5. Only specks are left out of a report, and only with `--min-size`. Each roll that got part of one
   counts it, and is never said to have `no defects`. The other rows say what they say in the full
   report, in the same order, and a valid size changes no trace and no rejection.
6. A trace that's asked for is either printed or refused, never passed over. It shows every bit of
   its defect exactly once, and agrees with the full report.
7. A record that uses paper twice or cites an unknown reel is rejected. Every rejected record changes
   nothing, and is listed with its line and the reason. A line that the reason cites is the one where
   that thing happened.
8. A range such as `500mm..600mm` in a `defect` or `found` record is either followed to its rolls or
   refused, never passed over as a note.
9. No part of a record is dropped because a word begins with `#` and a digit.
10. No roll is called waste, however it's capitalised.

## Other rules

### Paper
- A rewind swaps a roll's ends, never its edges, and rolls are spliced front edge to front edge.
- No record tops up a roll on its own core.
- Cuts and splices use up no paper. Log any loss with `scrap` or a `waste` lane.
- Stretches are never merged: paper that's cut and spliced together again shows two stretches, with a
  splice like any other.
- A record may name a roll more than once, and takes its next paper each time.

### Defects
- A defect has a size in both directions, and defects may overlap.
- A defect that only touches a cut or a knife stays on its own side.
- A section counts a speck once, however many parts of it are there. Specks from different records
  count separately, even if they share a name. The count has no commas, like the report's other numbers.

### Names and text
- A name is one word with no `,` or `+`, and can't be `into`. Names that differ at all are different,
  as `r1` and `R1` are, or two ways to encode `é`.
- A name can't hold a character that Unicode lists as blank or invisible, such as a no-break space or
  a zero-width joiner. A reason shows one by its number. Notes and comments may hold them.
- A reel's or a roll's name stays taken after its paper is gone.
- A defect's name only has to be new on each reel that it reaches, and is then taken on each. A found
  defect may reach one reel twice, and doesn't reach one that it only touches.
- A line that isn't UTF-8, or has a control character other than a tab, is rejected, even a comment.
  Unicode's line separators and marks of text direction count as control characters. CR LF is
  accepted, and so is a byte-order mark at the start of the log.

### Rejections
- Records after a rejected one are checked as if it weren't there. One that cites a roll which a
  rejected record would have made points to that line, or to the latest if there are several. A line
  that can't be parsed is never pointed to.
- A `found` record is rejected for the first of these that applies: its reel or roll is unknown, that
  is used up, the defect doesn't fit, it's `across reel` and crosses a splice, or its name is taken.
- Asking for more than is left is "material used twice" if the source is used up, or once had that
  much. Otherwise the reason gives the length that it was made with.

### Options
- The size is checked even with `--trace`. Whatever follows `--min-size` is its value, even if that
  begins with a dash.
- Options are read from the left, as far as the first that's repeated, unknown or without its value,
  or `--help`. So `--trace P --trace` is refused for its missing name, and `--trace P --help` only
  asks for the help.

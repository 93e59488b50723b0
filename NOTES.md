# Notes

## Open questions
None.

## Rules that must always hold
1. Every bit of a reel is in exactly one place: on a finished roll, in the waste or still on the
   reel. No paper is used twice, and none goes missing.
2. The end that comes off first winds up at the core, and paper that stays on its core doesn't move.
3. Two full rewinds put everything back exactly. No position is ever rounded.
4. A roll shows a defect exactly where it holds that defect's paper, so a defect that straddles a
   cut or a slit is on every roll that got part of it, and on no other. With `--min-size`, a speck is
   counted on each of those rolls in place of being listed.
5. A record that uses paper twice or cites an unknown reel is rejected with its line and the reason,
   and changes nothing.
6. Every rejected record is listed, and a line that its reason cites is the one where that thing
   happened.
7. A range such as `500mm..600mm` in a `defect` or `found` record is either traced or refused, never
   passed over as a note.
8. No roll is called waste, however it's capitalised.
9. A found defect marks exactly the paper that was at that place on that roll at that line, and for
   `across reel` the paper beside it. No other paper is marked.
10. A trace shows every bit of a defect exactly once, and agrees with the full report.
11. A log that was accepted before `found` and `--trace` were added gives the same report, except that
    a note loses one comma from its start, and a record whose comment began with `#` and a digit is
    rejected.
12. Without `--min-size`, nothing is left out. A valid size changes no trace and no rejection.
13. With `--min-size`, only specks are left out: defects that measure less than that size both along
    and across. The other rows say what they say in the full report, in the same order.
14. A roll that has specks is never said to have `no defects`.
15. A trace that's asked for is either printed or refused, never passed over.
16. No part of a record is dropped because a word begins with `#` and a digit.

## Other rules
- A rewind swaps a roll's ends, never its edges, and rolls are spliced front edge to front edge.
- Each operation winds the paper once onto a new core. No record tops up a roll on its own core.
- A log with a rejected record gives no report.
- A last line with no line ending is accepted.
- A name is one word with no `,` or `+`. It can't be `into`, or `waste` in any mix of capital and
  small letters. Otherwise names that differ at all are different, as `r1` and `R1` are, or two ways
  to encode `é`. Names have no longest length.
- A name can't hold a character that Unicode lists as blank or invisible, such as a no-break space or
  a zero-width joiner. A reason shows one by its number. Notes and comments may hold them.
- Reels and rolls share one set of names, and a name is never given twice, even after its paper is gone.
- A defect's name only has to be new on each reel that it reaches, and is then taken on each. A found
  defect may reach one reel twice, and doesn't reach one that it only touches. Defects may overlap.
- A defect has a size in both directions. A `defect` record has to fit on its reel as that was made,
  and can't name a roll. A `found` record has to fit on what's left of its reel or roll.
- A `found` record is rejected for the first of these that applies: its reel or roll is unknown, that
  is used up, the defect doesn't fit, it's `across reel` and crosses a splice, or its name is taken.
  The last cites the earliest clash.
- Only `0` to `9` count as the digit that makes two dots in a note a range, as only they make a distance.
- A defect that only touches a cut or a knife stays on its own side.
- Cuts and splices use up no paper. Log any loss with `scrap` or a `waste` lane.
- Stretches are never merged: paper that's cut and spliced together again shows two stretches, and a
  defect on that splice shows as two parts. One that's `across reel` can't cross it.
- A record may name a roll more than once, and takes its next paper each time.
- Records after a rejected one are checked as if it weren't there. One that cites a roll which a
  rejected record would have made points to that line, or to the latest if there are several.
- A line that can't be parsed isn't linked to later rejections.
- Asking for more than is left is "material used twice" if the source is used up, or once had that
  much. Otherwise the reason gives the length that it was made with.
- A line that isn't UTF-8, or has a control character other than a tab, is rejected, even a comment.
  Unicode's line separators and marks of text direction count as control characters. CR LF is
  accepted, and so is a byte-order mark at the start of the log.
- A speck is judged by the whole defect as its record gave it, so a sliver that a cut, a knife or a
  splice leaves of a larger one is listed. One that's `across reel` is as wide as its original reel.
- A section counts a speck once, however many parts of it are there. Specks from different records
  count separately, even if they share a name. The count has no commas, like the report's other numbers.
- The size is checked even with `--trace`. Whatever follows `--min-size` is its value, even if that
  begins with a dash.
- Options are read from the left, as far as the first that's repeated, unknown or without its value,
  or `--help`. So `--trace P --trace` is refused for its missing name, and `--trace P --help` only
  asks for the help.
- No length can exceed 9223372036854.775807m, the most micrometres that an Int holds.

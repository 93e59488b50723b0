# Notes

## Open questions
- **Does a rewind swap a roll's edges?** The spec only speaks of the ends. We assume that it doesn't:
  the edge that was nearest the reel's front edge stays the front edge, and rolls are spliced front
  edge to front edge. A mill that turns rolls edge for edge would need a way to log that.
- **Does every operation rewind?** We assume that slitting, cutting and splicing each wind the paper
  onto a new core, once, and that what isn't unwound stays on its old core, unturned. Topping up a
  roll on its own core has no record of its own.
- **Should a log with a rejected record still give a report?** We assume not, since a missing
  operation would put defects in the wrong places on rolls that look fine.
- **Should a last line with no line ending be rejected?** We accept it, since many editors save that
  way. But a log that was cut off can then give a wrong report: `scrap A 20mm` may be read as
  `scrap A 20m`, or as `scrap A`.
- **Should a defect's note have to be quoted?** We take the rest of the line, whatever it holds. So in
  `across 0mm..1mm, 500mm..600mm` the second range is only a note, and a roll that holds just that
  paper has "no defects".
- **Are names that look alike the same?** We assume not. `r1` isn't `R1`, a lane called `Waste` is a
  finished roll, and two ways to encode `é` make two names. We could reject such near matches.
- **Should names have a longest length?** They have none. A table's rows are padded to its longest
  name, so a 20,000-letter name among 20,000 defects makes a report of 400 MB.
- **Should a line that can't be parsed be linked to the rejections that follow from it?** After a
  mistyped `reel` line, which is listed first, each use of that reel is just "unknown". Linking them
  would mean guessing which names the line meant to give.

## Rules that must always hold
1. Every bit of a reel is in exactly one place: on a finished roll, in the waste or still on the
   reel. No paper is used twice, and none goes missing.
2. The end that comes off first winds up at the core, and paper that stays on its core doesn't move.
3. Two full rewinds put everything back exactly. No position is ever rounded.
4. A roll shows a defect exactly where it holds that defect's paper, so a defect that straddles a
   cut or a slit is on every roll that got part of it, and on no other.
5. A record that uses paper twice or cites an unknown reel is rejected with its line and the reason,
   and changes nothing.

## Other rules
- A name is one word with no `,` or `+`, other than `into` and `waste`. Case matters.
- A name can't hold a character that Unicode lists as blank or invisible, such as a no-break space or
  a zero-width joiner. A reason shows one by its number. Notes and comments may hold them.
- Reels and rolls share one set of names, and a name is never given twice, even after its paper is gone.
- A defect's name only has to be unique on its reel. Defects may overlap.
- A defect has a size in both directions, and fits on its reel. It can't be located on a roll.
- A defect that only touches a cut or a knife stays on its own side.
- Cuts and splices use up no paper. Log any loss with `scrap` or a `waste` lane.
- Stretches are never merged: paper that's cut and spliced together again shows two stretches, and a
  defect on that splice shows as two parts.
- A record may name a roll more than once, and takes its next paper each time.
- Records after a rejected one are checked as if it weren't there. One that cites a roll which a
  rejected record would have made points to that line, unless that record couldn't be parsed.
- Asking for more than is left is "material used twice" if the source is used up, or once had that
  much. Otherwise the reason gives the length that it was made with.
- A line that isn't UTF-8, or has a control character other than a tab, is rejected, even a comment.
  Unicode's line separators and marks of text direction count as control characters. CR LF is
  accepted, and so is a byte-order mark at the start of the log.
- No length can exceed 9223372036854.775807m, the most micrometres that an Int holds.

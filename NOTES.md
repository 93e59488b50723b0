# Notes

## Open questions
- **Does a rewind swap a roll's edges?** The spec only speaks of the ends. We assume that it doesn't:
  the edge that was nearest the reel's front edge stays the front edge, and rolls are spliced front
  edge to front edge. A mill that turns rolls edge for edge would need a way to log that.
- **Does every operation rewind?** We assume that slitting, cutting and splicing each wind the paper
  onto a new core, once, and that what isn't unwound stays on its old core, unturned. Topping up a
  roll on its own core has no record of its own.
- **Should a log with a rejected record still give a report?** We assume not, since a missing
  operation would put defects in the wrong places on rolls that look fine.

## Rules that must always hold
1. Every bit of a reel is in exactly one place: on a finished roll, in the waste or still on the
   reel. No paper is used twice, and none goes missing.
2. The end that comes off first winds up at the core, and paper that stays on its core doesn't move.
3. Two full rewinds put everything back exactly. No position is ever rounded.
4. A roll shows a defect exactly where it holds that defect's paper, so a defect that straddles a
   cut or a slit is on every roll that got part of it, and on no other.
5. A record that uses paper twice or cites an unknown reel is rejected with its line and the reason,
   and changes nothing.

## Other rules
- A name is one word with no `,` or `+`, other than `into` and `waste`. Case matters.
- A name can't hold a character that Unicode lists as blank or invisible, such as a no-break space or
  a zero-width joiner. A reason shows one by its number. Notes and comments may hold them.
- Reels and rolls share one set of names, and a name is never given twice, even after its paper is gone.
- A defect's name only has to be unique on its reel. Defects may overlap.
- A defect has a size in both directions, and fits on its reel. It can't be located on a roll.
- A defect that only touches a cut or a knife stays on its own side.
- Cuts and splices use up no paper. Log any loss with `scrap` or a `waste` lane.
- Stretches are never merged: paper that's cut and spliced together again shows two stretches, and a
  defect on that splice shows as two parts.
- A record may name a roll more than once, and takes its next paper each time.
- Records after a rejected one are checked as if it weren't there. One that cites a roll which a
  rejected record would have made points to that line, unless that record couldn't be parsed.
- A line that isn't UTF-8, or has a control character other than a tab, is rejected, even a comment.
  CR LF and a byte-order mark are accepted.
- No length can exceed 9223372036854.775807m, the most micrometres that an Int holds.

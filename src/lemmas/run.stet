// The terms that the proof of apply/run.stet goes through. There, `Mill.plan_pulls` shows that its
// pulls mean what the record's feeds do, and `unwind` that it moves the paper as the pulls say.
part of mill

spec fn pulled_length(pulls: [Pull]) -> Int { pulls.sum(pull => pull.length) }

spec fn taken_from(pulls: [Pull], piece: Int) -> Int {
  pulls.sum(pull => if pull.piece == piece { pull.length } else { 0 })
}

// The same as `Mill.comes_off`, for feeds whose pieces have been looked up.
spec fn pulled(pieces: [Piece], pulls: [Pull], along: Int, across: Int) -> Spot? {
  last = pulls.last() else return none
  earlier = pulls[..pulls.size - 1]
  depth = along - pulled_length(earlier)
  if depth < 0 { return pulled(pieces, earlier, along, across) }
  source = pieces.get(last.piece)?.winding else return none
  origin(source.stretches, source.length - taken_from(earlier, last.piece) - 1 - depth, across)
}

spec fn is_pulled(was: Piece, length: Int, now: Piece) -> Bool {
  now.kind == was.kind
    and now.made_on == was.made_on
    and now.length_as_made == was.length_as_made
    and now.winding.length == was.winding.length - length
    and now.winding.is_inner_part_of(was.winding)
    and (has_line_if_unwound(now) or not has_line_if_unwound(was))
}

// Whether the pulls take the same paper as the feeds, in the same order.
spec fn Mill.is_plan(self, pulls: [Pull], feeds: [Feed]) -> Bool {
  pulls.size == feeds.size
    and (every at, pull in pulls { @piece_by_name.get(feeds[at].name) == pull.piece })
    and pulled_length(pulls) == @fed_length(feeds)
    and (every name, at in @piece_by_name {
      @left_after(feeds, name) == @pieces[at].winding.length - taken_from(pulls, at)
    })
    and (every at, piece in @pieces {
      if piece.kind is :waste { taken_from(pulls, at) == 0 }
    })
    and every along: Int {
      every across: Int {
        pulled(@pieces, pulls, along, across) == @comes_off(feeds, along, across)
      }
    }
}

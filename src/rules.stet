// What a record means, in the terms that the mill's claims use. These definitions read only the
// record and the mill as it was, and share nothing with the code that applies the record.
part of mill

spec fn Mill.winding_of(self, name: Str) -> Winding? {
  at = @piece_by_name.get(name) else return none
  @pieces.get(at)?.winding
}

spec fn Mill.has_reel(self, name: Str) -> Bool {
  @piece_by_name.get(name) is some(piece)
    and piece < @pieces.size
    and @pieces[piece].kind is :reel(_)
}

// How much paper a name would have left after these feeds. An unknown name has none.
spec fn Mill.left_after(self, feeds: [Feed], name: Str) -> Int {
  last = feeds.last() else return @winding_of(name)?.length else 0
  left = @left_after(feeds[..feeds.size - 1], name)
  if last.name == name { left - (last.length else left) } else { left }
}

// Whether each feed finds the paper that it asks for, once the feeds before it have taken theirs.
spec fn Mill.can_supply(self, feeds: [Feed]) -> Bool {
  every at, feed in feeds { @left_after(feeds[..at], feed.name) >= (feed.length else 1) }
}

// Whether each lane is waste, or has a name that no piece and no other lane has.
spec fn Mill.are_new(self, lanes: [Lane]) -> Bool {
  every at, lane in lanes {
    if lane.target is :roll(name) {
      not @piece_by_name.has(name)
        and every earlier in 0..at { lanes[earlier].target != lane.target }
    }
  }
}

// Which records should be accepted, and what each should do to the mill. Start from `Mill.allows`
// and `Mill.leads_to`.
part of mill

spec fn Mill.winding_of(self, name: Str) -> Winding? {
  at = @piece_by_name.get(name) else return none
  @pieces.get(at)?.winding
}

// How much paper a name would have left after these feeds. An unknown name has none.
spec fn Mill.left_after(self, feeds: [Feed], name: Str) -> Int {
  last = feeds.last() else return @winding_of(name)?.length else 0
  left = @left_after(feeds[..feeds.size - 1], name)
  if last.name == name { left - (last.length else left) } else { left }
}

// Whether each feed finds the paper that it asks for, once the feeds before it have taken theirs.
spec fn Mill.can_supply(self, feeds: [Feed]) -> Bool {
  every at, feed in feeds { @left_after(feeds[..at], feed.name) >= (feed.length else 1) }
}

spec fn Mill.fed_length(self, feeds: [Feed]) -> Int {
  last = feeds.last() else return 0
  earlier = feeds[..feeds.size - 1]
  @fed_length(earlier) + (last.length else @left_after(earlier, last.name))
}

// The spot that comes off the feeds when this much paper has come off before it. They're unwound in
// the record's order, each from the outside of what's left of it.
spec fn Mill.comes_off(self, feeds: [Feed], along: Int, across: Int) -> Spot? {
  last = feeds.last() else return none
  earlier = feeds[..feeds.size - 1]
  depth = along - @fed_length(earlier)
  if depth < 0 { return @comes_off(earlier, along, across) }
  source = @winding_of(last.name) else return none
  origin(source.stretches, @left_after(earlier, last.name) - 1 - depth, across)
}

spec fn Mill.fed_width(self, run: Run) -> Int { @winding_of(run.feeds[0].name)?.width else 0 }

// How wide each lane is, if the paper is this wide.
spec fn widths_of(lanes: [Lane], width: Int) -> [Int] {
  rest = width - lanes.sum(lane => lane.width else 0)
  lanes.map(lane => lane.width else rest)
}

// Whether this is the paper that a lane of the run should get. What comes off first is at its core.
spec fn Mill.would_wind(self, run: Run, lane: Int, winding: Winding) -> Bool {
  widths = widths_of(run.lanes, @fed_width(run))
  0 <= lane < widths.size
    and winding.width == widths[lane]
    and winding.length == @fed_length(run.feeds)
    and every along in 0..winding.length {
      every across in 0..winding.width {
        origin(winding.stretches, along, across)
          == @comes_off(run.feeds, along, widths[..lane].sum() + across)
      }
    }
}

spec fn Mill.would_make(self, run: Run, lane: Int, piece: Piece) -> Bool {
  @would_wind(run, lane, piece.winding)
    and piece.length_as_made == piece.winding.length
    and match run.lanes[lane].target {
      :roll(name) => piece.kind == :roll(name)
      :waste => piece.kind is :waste
    }
}

// Whether a piece has lost just what the feeds take from its outside, and is otherwise as it was.
spec fn Mill.would_leave(self, feeds: [Feed], was: Piece, now: Piece) -> Bool {
  length = match name_of(was.kind, @reels) {
    some(name) => @left_after(feeds, name)
    none => was.winding.length
  }

  now.kind == was.kind
    and now.made_on == was.made_on
    and now.length_as_made == was.length_as_made
    and now.winding.length == length
    and now.winding.is_inner_part_of(was.winding)
}

// Whether `after` has the pieces that the run should leave, and then one for each lane.
spec fn Mill.is_run_to(self, run: Run, after: [Piece]) -> Bool {
  after.size == @pieces.size + run.lanes.size
    and (every at, was in @pieces { @would_leave(run.feeds, was, after[at]) })
    and every lane in 0..run.lanes.size { @would_make(run, lane, after[@pieces.size + lane]) }
}

// Whether each lane is waste, or has a name that no piece and no other lane has.
spec fn Mill.are_new(self, lanes: [Lane]) -> Bool {
  every at, lane in lanes {
    if lane.target is :roll(name) {
      not @piece_by_name.has(name)
        and every earlier in 0..at { lanes[earlier].target != lane.target }
    }
  }
}

// Whether `after` has one more reel, with no defects, and a piece that holds all of it in order.
spec fn Mill.gains_reel(self, reel: NewReel, after: Mill) -> Bool {
  [.., made] = after.reels else return false
  [.., piece] = after.pieces else return false
  after.reels == @reels + [made]
    and made.name == reel.name
    and made.area.along == Span { start: 0, end: reel.length }
    and made.area.across == Span { start: 0, end: reel.width }
    and made.patches.is_empty()
    and after.defects == @defects
    and after.pieces == @pieces + [piece]
    and piece.kind is :reel(number)
    and number == @reels.size
    and piece.length_as_made == reel.length
    and piece.winding.length == reel.length
    and piece.winding.width == reel.width
    and every along in 0..reel.length {
      every across in 0..reel.width {
        origin(piece.winding.stretches, along, across) == Spot { reel: number, along, across }
      }
    }
}

// Whether `after` has the defect as it was logged, once, on the reel that has that name.
spec fn Mill.gains_defect(self, defect: NewDefect, after: Mill) -> Bool {
  [.., kept] = after.defects else return false
  patch = Patch { defect: @defects.size, area: defect.area }
  after.pieces == @pieces
    and after.defects == @defects + [kept]
    and kept.name == defect.name
    and @piece_by_name.get(defect.reel) == kept.source
    and kept.length == defect.area.along.end - defect.area.along.start
    and kept.width == defect.area.across.end - defect.area.across.start
    and kept.note == defect.note
    and after.reels.size == @reels.size
    and (any reel in @reels { reel.name == defect.reel })
    and every at, was in @reels {
      after.reels[at].name == was.name
        and after.reels[at].area == was.area
        and after.reels[at].patches
          == if was.name == defect.reel { was.patches + [patch] } else { was.patches }
    }
}

spec fn fits(finding: Finding, winding: Winding) -> Bool {
  finding.along.end <= winding.length and (finding.across?.end else 0) <= winding.width
}

// How far from the core a finding begins.
spec fn inner_end(finding: Finding, winding: Winding) -> Int {
  if finding.from is :core { finding.along.start } else { winding.length - finding.along.end }
}

spec fn outer_end(finding: Finding, winding: Winding) -> Int {
  if finding.from is :core { finding.along.end } else { winding.length - finding.along.start }
}

// Whether this spot of a reel is the paper at some place in the finding, or for one that's across
// the reel, lay beside that paper.
spec fn Mill.is_found(self, finding: Finding, winding: Winding, spot: Spot) -> Bool {
  any along in inner_end(finding, winding)..outer_end(finding, winding) {
    match finding.across {
      some(span) => any across in span.start..span.end {
        origin(winding.stretches, along, across) == spot
      }
      none => origin(winding.stretches, along, 0) is some(edge)
        and edge.reel == spot.reel
        and edge.along == spot.along
        and was_made(@reels, spot)
    }
  }
}

spec fn Mill.reaches(self, finding: Finding, winding: Winding, reel: Int) -> Bool {
  any spot: Spot { spot.reel == reel and @is_found(finding, winding, spot) }
}

spec fn crosses_splice(finding: Finding, winding: Winding) -> Bool {
  has_splice(winding.stretches, inner_end(finding, winding), outer_end(finding, winding))
}

spec fn can_lie_on(finding: Finding, winding: Winding) -> Bool {
  fits(finding, winding) and not (finding.across is none and crosses_splice(finding, winding))
}

// How many of this defect's patches a spot is in.
spec fn times_covered(reels: [Reel], defect: Int, spot: Spot) -> Int {
  reel = reels.get(spot.reel) else return 0
  reel.patches.count(patch => patch.defect == defect and patch.area.covers(spot.along, spot.across))
}

// Whether each patch that the reels have gained is of this defect, and has this width, which is
// the one that the finding gives it.
spec fn are_patches_of(
  defect: Int,
  width: Int,
  finding: Finding,
  before: [Reel],
  after: [Reel],
) -> Bool {
  every number, reel in after {
    every at, patch in reel.patches {
      if at >= (before.get(number)?.patches.size else 0) {
        patch.defect == defect
          and patch.area.across.size() == width
          and width == (finding.across else reel.area.across).size()
      }
    }
  }
}

// Whether all that's new in `after` is this defect, and it's on just the paper that was found.
spec fn Mill.gains_finding(self, finding: Finding, after: Mill) -> Bool {
  winding = @winding_of(finding.source) else return false
  [.., kept] = after.defects else return false
  after.pieces == @pieces
    and after.defects == @defects + [kept]
    and kept.name == finding.name
    and @piece_by_name.get(finding.source) == kept.source
    and kept.length == finding.along.end - finding.along.start
    and kept.note == finding.note
    and after.reels.size == @reels.size
    and keeps_patches(@reels, after.reels)
    and are_patches_of(@defects.size, kept.width, finding, @reels, after.reels)
    and every spot: Spot {
      times_covered(after.reels, @defects.size, spot) == Int(@is_found(finding, winding, spot))
    }
}

// Whether `after` is this mill with the record carried out, and nothing else done to it.
pub spec fn Mill.leads_to(self, record: Record, after: Mill) -> Bool {
  match record {
    :reel(reel) => @gains_reel(reel, after)
    :defect(defect) => @gains_defect(defect, after)
    :found(finding) => @gains_finding(finding, after)
    :run(run) =>
      @is_run_to(run, after.pieces) and after.reels == @reels and after.defects == @defects
  }
}

// Whether `after` has this line for each piece and defect that's new, and for each piece that has
// lost paper. Every other line that it remembers has to be as it was.
spec fn Mill.dates_changes(self, line: Int, after: Mill) -> Bool {
  dates_pieces(@pieces, line, after.pieces)
    and every at, defect in after.defects { defect.line == (@defects.get(at)?.line else line) }
}

spec fn dates_pieces(before: [Piece], line: Int, after: [Piece]) -> Bool {
  every at, now in after {
    match before.get(at) {
      none => now.made_on == line and now.last_unwound_on is none
      some(was) => now.made_on == was.made_on
        and now.last_unwound_on
          == if now.winding.length < was.winding.length { some(line) } else { was.last_unwound_on }
    }
  }
}

spec fn Mill.has_reel(self, name: Str) -> Bool {
  any reel in @reels { reel.name == name }
}

spec fn Mill.has_defect_on(self, reel: Reel, name: Str) -> Bool {
  any patch in reel.patches {
    patch.defect < @defects.size and @defects[patch.defect].name == name
  }
}

// Whether the record could really have happened next.
spec fn Mill.allows(self, record: Record) -> Bool {
  match record {
    :reel(reel) => not @piece_by_name.has(reel.name)
    :defect(defect) => any reel in @reels { reel.name == defect.reel and @can_log_on(defect, reel) }
    :found(finding) => @winding_of(finding.source) is some(winding)
      and can_lie_on(finding, winding)
      and every number, reel in @reels {
        if @reaches(finding, winding, number) { not @has_defect_on(reel, finding.name) }
      }
    :run(run) => @can_splice(run.feeds, @fed_width(run))
      and lanes_fill_width(run.lanes, @fed_width(run))
      and @are_new(run.lanes)
  }
}

// Whether the defect fits on the reel, and its name is new there.
spec fn Mill.can_log_on(self, defect: NewDefect, reel: Reel) -> Bool {
  defect.area.along.end <= reel.area.along.end
    and defect.area.across.end <= reel.area.across.end
    and not @has_defect_on(reel, defect.name)
}

spec fn Mill.can_splice(self, feeds: [Feed], width: Int) -> Bool {
  @can_supply(feeds)
    and (every feed in feeds { @winding_of(feed.name)?.width == width })
    and @fed_length(feeds) <= Int.max_value()
}

// Whether the lanes take up exactly this width, and each gets some of it.
spec fn lanes_fill_width(lanes: [Lane], width: Int) -> Bool {
  widths = widths_of(lanes, width)
  widths.sum() == width and every each in widths { each > 0 }
}

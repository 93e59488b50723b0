// All the paper that the log has spoken of so far, and the rules for changing it.
part finding_lemmas, findings, pulls, reasons, rewinds, rules

import ./defects { Area, Defect, Patch, Reel, probe_for }
import ./lengths { Extent, Span }
import ./records { Feed, Finding, Lane, NewDefect, NewReel, Record, Run, Target }
import ./rejections { Rejection }
import ./windings { Spot, Stretch, Winding, copies, has_splice, origin, origin_is_held }

pub type Kind = reel(Size) | roll(Text) | waste

// Where some paper is: still on its reel, on a roll or in the waste. A piece that's been used up
// stays here with an empty winding, so that a later record can be told when that happened.
pub data Piece {
  kind: Kind,
  made_on: Int,
  length_as_made: Int,
  last_unwound_on: Int? = none,
  winding: Winding,
}

fn Piece.new(take kind: Kind, line: Int, take winding: Winding) -> Piece {
  Piece { kind, made_on: line, length_as_made: winding.length, winding }
}

pub type Mill {
  pub readonly reels: List<Reel> = [],
  pub readonly pieces: List<Piece> = [],
  pub readonly defects: List<Defect> = [],  // In the order of the log.
  piece_by_name: Map<Text, Size> = Map(),
  // A defect's name is taken on each of its reels.
  defect_by_name: Map<(Size, Text), Size> = Map(),
}
  // Every spot of every reel is in exactly one place, and there's no other paper.
  claim every spot: Spot {
    copies_in(@pieces, spot) == if was_made(@reels, spot) { 1 } else { 0 }
  }

  // A name leads to the piece that the report shows under it, and no two pieces have one name.
  claim names_match(@piece_by_name, @pieces, @reels)
  claim every number, reel in @reels {
    @piece_by_name.get(reel.name) is some(at)
      and at < @pieces.size
      and @pieces[at].kind is :reel(its)
      and its == number
  }

  // The names that are taken on a reel are just those of the defects that have a patch there, and
  // each leads to its defect.
  claim patches_are_named(@defect_by_name, @defects, @reels)
  claim names_have_patches(@defect_by_name, @defects, @reels)

  // A reel's paper begins at its core and its front edge.
  claim every reel in @reels { reel.area.along.start == 0 and reel.area.across.start == 0 }

  // Whoever cites a piece that has lost paper can be told when that happened.
  claim every piece in @pieces { is_explained(piece) }

  // Once a defect has been accepted, nothing moves it, changes it or drops it.
  claim every method {
    (old @defects).is_prefix_of(@defects) and keeps_patches(old @reels, @reels)
  }

pub fn Mill.new() -> Mill { Mill {} }

// What the log calls a piece.
pub fn Mill.name_in_log(self, piece: Piece) -> Str {
  match piece.kind {
    :reel(reel) => @reels[reel].name
    :roll(name) => name
    :waste => "waste"
  }
}

pub fn Mill.apply(edit self, record: Record, line: Int) {
  // So the claims below cover every record, and a bad one can't crash in place of being rejected.
  claim never panics

  // A record is rejected if it cites something unknown, or asks for paper that's gone, even if it
  // was the record's own earlier feeds that took it.
  claim if record is :run(run) and not (old self).can_supply(run.feeds) { fails }
  claim if record is :defect(defect) and not (old self).has_reel(defect.reel) { fails }

  // A record is accepted if, and only if, it could have happened.
  claim succeeds == (old self).allows(record)

  // An accepted run turns its paper once, keeps its feeds in order, and moves no other paper.
  claim if succeeds and record is :run(run) {
    (old self).is_run_to(run, @pieces) and @reels == old @reels and @defects == old @defects
  }

  // An accepted reel or defect is kept just as its record gave it, and nothing else changes.
  claim if succeeds and record is :reel(reel) { (old self).gains_reel(reel, self) }
  claim if succeeds and record is :defect(defect) { (old self).gains_defect(defect, self) }

  // An accepted finding marks the paper that's at its place, once, and nothing else changes.
  claim if succeeds and record is :found(finding) { (old self).gains_finding(finding, self) }

  // What an accepted record does is put down to its line, and nothing else is.
  claim if succeeds { (old self).dates_changes(line, self) }

  // The reason that's given is true of the record, and so is any line that it cites.
  claim if fails Rejection(why) { (old self).bears_out(why, record, line) }

  // A rejected record changes nothing.
  claim if fails { identical(self, old self) }

  match record {
    :reel(reel) => @add_reel(reel, line)
    :defect(defect) => @add_defect(defect, line)
    :found(finding) => @add_finding(finding, line)
    :run(run) => @run_winder(run, line)
  }
}

fn Mill.add_reel(edit self, reel: NewReel, line: Int) {
  @check_unused(reel.name)
  index = @reels.size
  area = Area {
    along: Span { start: 0, end: reel.length },
    across: Span { start: 0, end: reel.width },
  }

  @piece_by_name[reel.name] = @pieces.size
  @reels.push(Reel { name: reel.name, area })
  winding = Winding.of_reel(index, reel.length, reel.width)
  @pieces.push(Piece(:reel(index), line, winding))
}

// A defect may be found long after its reel was used up, so this ignores what's left of the reel.
fn Mill.add_defect(edit self, defect: NewDefect, line: Int) {
  piece = @piece_by_name.get(defect.reel) else fail Rejection.unknown_reel(defect.reel)
  :reel(index) = @pieces[piece].kind else fail Rejection.not_a_reel(defect.reel)
  if @defect_by_name.get((index, defect.name)) is some(earlier) {
    fail Rejection.defect_repeated(defect.name, @defects[earlier].line)
  }

  whole = @reels[index].area
  if defect.area.along.end > whole.along.end or defect.area.across.end > whole.across.end {
    fail Rejection.off_the_reel(defect.reel, whole)
  }

  @defect_by_name[(index, defect.name)] = @defects.size
  @reels[index].patches.push(Patch { defect: @defects.size, area: defect.area })
  @defects.push(Defect {
    name: defect.name,
    line,
    source: piece,
    length: defect.area.along.size(),
    width: defect.area.across.size(),
    note: defect.note,
  })
}

fn Mill.run_winder(edit self, run: Run, line: Int) {
  claim succeeds == (old self).allows(:run(run))
  claim if fails Rejection(why) { (old self).bears_out(why, :run(run), line) }
  claim if succeeds { (old self).is_run_to(run, @pieces) }
  claim if succeeds { dates_pieces(old @pieces, line, @pieces) }

  // Everything is checked before any paper moves, so that a rejected record changes nothing.
  pulls = @plan_pulls(run.feeds, line)
  width = @pieces[pulls[0].piece].winding.width
  widths = lane_widths(run.lanes, width)
  @check_targets(run.lanes, line)

  wound = unwind(edit @pieces, pulls, width, line)
  windings = wound.slit(widths)
  prove widths == widths_of(run.lanes, (old self).fed_width(run))
  prove every lane in 0..widths.size { 0 <= widths[..lane].sum() <= width - widths[lane] }
  prove every lane, winding in windings { (old self).would_wind(run, lane, winding) }
  spec lanes = windings
  for at, winding in take windings {
    invariant every spot: Spot {
      copies_in(@pieces, spot) + lanes[at..].sum(lane => copies(lane.stretches, spot))
        == copies_in(old @pieces, spot)
    }

    invariant @pieces.size == (old @pieces).size + at
    invariant every index, was in old @pieces {
      (old self).would_leave(run.feeds, was, @pieces[index])
    }

    invariant every lane in 0..at {
      (old self).would_make(run, lane, @pieces[(old @pieces).size + lane])
    }

    invariant dates_pieces(old @pieces, line, @pieces)
    invariant every piece in @pieces { is_explained(piece) }
    invariant names_match(@piece_by_name, @pieces, @reels)
    invariant every later in at..run.lanes.size {
      if run.lanes[later].target is :roll(name) { not @piece_by_name.has(name) }
    }

    target = run.lanes[at].target
    if target is :roll(name) { @piece_by_name[name] = @pieces.size }
    @pieces.push(Piece(kind_of(target), line, winding))
  }
}

// Splices the pulls together, in order, on a new core.
fn unwind(edit pieces: List<Piece>, pulls: [Pull], width: Extent, line: Int) -> Winding {
  proved require pulled_length(pulls) <= Int.max_value()
  proved require every pull in pulls {
    pull.piece < pieces.size and pieces[pull.piece].winding.width == width
  }

  proved require every at, piece in pieces { taken_from(pulls, at) <= piece.winding.length }

  claim never panics
  claim result.width == width
  claim pieces.size == (old pieces).size
  claim every at, was in old pieces { is_pulled(was, taken_from(pulls, at), pieces[at]) }
  claim dates_pieces(old pieces, line, pieces)
  claim result.length == pulled_length(pulls)
  claim every along in 0..result.length {
    every across: Int {
      origin(result.stretches, along, across) == pulled(old pieces, pulls, along, across)
    }
  }

  claim every spot: Spot {
    copies_in(pieces, spot) + copies(result.stretches, spot) == copies_in(old pieces, spot)
  }

  var wound = Winding.empty(width)
  for at, pull in pulls {
    invariant every index, was in old pieces {
      is_pulled(was, taken_from(pulls[..at], index), pieces[index])
    }

    invariant wound.length == pulled_length(pulls[..at])
    invariant every along in 0..wound.length {
      every across: Int {
        origin(wound.stretches, along, across) == pulled(old pieces, pulls[..at], along, across)
      }
    }

    wound.wind_from(edit pieces[pull.piece].winding, pull.length)
    pieces[pull.piece].last_unwound_on = line
  }

  wound
}

fn kind_of(target: Target) -> Kind {
  match target {
    :roll(name) => :roll(name)
    :waste => :waste
  }
}

// A feed whose piece has been found, and has that much left.
data Pull { piece: Size, length: Extent }

fn Mill.plan_pulls(self, feeds: [Feed], line: Int) -> List<Pull> {
  proved require feeds.size > 0

  claim succeeds == @can_splice(feeds, @winding_of(feeds[0].name)?.width else 0)
  claim never panics
  claim if fails Rejection(why) { @bears_out_feeds(why, feeds, line) }
  claim if succeeds { @is_plan(result, feeds) }
  claim if succeeds {
    every at, piece in @pieces { taken_from(result, at) <= piece.winding.length }
  }

  var pulls = List<Pull>(), total = 0
  var taken = Map<Size, Int>()  // A record may go back to a roll that it has already fed from.
  for at, feed in feeds {
    invariant @can_splice(feeds[..at], @winding_of(feeds[0].name)?.width else 0)
    invariant every index, piece in @pieces { taken_from(pulls, index) <= piece.winding.length }
    invariant total == @fed_length(feeds[..at])
    invariant @is_plan(pulls, feeds[..at])
    invariant every piece: Size { (taken.get(piece) else 0) == taken_from(pulls, piece) }
    invariant every _, length in taken { length > 0 }

    index = @piece_by_name.get(feed.name) else fail Rejection.unknown_source(feed.name)
    piece = @pieces[index]
    (left, last_unwound_on) = match taken.get(index) {
      some(earlier) => (piece.winding.length - earlier, some(line))
      none => (piece.winding.length, piece.last_unwound_on)
    }

    length = length_to_pull(feed, piece.length_as_made, left, last_unwound_on)
    if pulls.first() is some(first) {
      width = @pieces[first.piece].winding.width
      if piece.winding.width != width {
        fail Rejection.widths_differ(feed.name, piece.winding.width, width)
      }
    }

    total = total.checked_add(length) else fail Rejection.too_long_to_count
    taken.get_or_insert(index, 0) += length
    pulls.push(Pull { piece: index, length })
  }

  pulls
}

fn length_to_pull(feed: Feed, length_as_made: Int, left: Int, last_unwound_on: Int?) -> Extent {
  if left == 0 {
    fail Rejection.used_up(feed.name, last_unwound_on else panic("no piece is made empty"))
  }

  length = feed.length else left
  if length <= left { return length }
  if length > length_as_made { fail Rejection.too_short(feed.name, left, length_as_made) }
  fail Rejection.overdrawn(
    feed.name,
    left,
    last_unwound_on else panic("only unwinding shortens it"),
  )
}

// The lanes have to fill the width exactly, so that a mistyped one can't shift the rest unnoticed.
fn lane_widths(lanes: [Lane], width: Extent) -> List<Extent> {
  proved require lanes.count(lane => lane.width is none) <= 1

  claim succeeds == fill(lanes, width)
  claim if fails Rejection(why) { bears_out_widths(why, lanes, width) }
  claim if succeeds { result.size == lanes.size and result.sum() == width }
  claim if succeeds { result == widths_of(lanes, width) }

  var spare: Int = width
  for at, lane in lanes {
    invariant 0 <= spare and spare + lanes[..at].sum(done => done.width else 0) == width

    given = lane.width else continue
    if given > spare { fail Rejection.lanes_too_wide(width) }
    spare -= given
  }

  has_rest = lanes.any(lane => lane.width is none)
  if has_rest and spare == 0 { fail Rejection.lanes_too_wide(width) }
  if not has_rest and spare > 0 { fail Rejection.lanes_too_narrow(width, spare) }
  proof rest_adds_up(lanes, spare)
  lanes.map(lane => lane.width else Extent(spare))
}

proof fn rest_adds_up(lanes: [Lane], rest: Int) {
  claim lanes.sum(lane => lane.width else rest)
    == lanes.sum(lane => lane.width else 0) + rest * lanes.count(lane => lane.width is none)
}

fn Mill.check_targets(self, lanes: [Lane], line: Int) {
  claim succeeds == @are_new(lanes)
  claim if fails Rejection(why) { @bears_out_names(why, lanes, line) }

  var names = Set<Text>()
  for at, lane in lanes {
    invariant every name: Text {
      names.has(name) == any done in 0..at { lanes[done].target == :roll(name) }
    }

    :roll(name) = lane.target else continue
    @check_unused(name)
    if names.has(name) { fail Rejection.name_taken(name, line) }
    names.add(name)
  }
}

// A name is never given again, even once its paper is gone, so that it has just one ancestry.
fn Mill.check_unused(self, name: Str) {
  if @piece_by_name.get(name) is some(piece) {
    fail Rejection.name_taken(name, @pieces[piece].made_on)
  }
}

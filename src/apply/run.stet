// Carries out a `slit`, `cut`, `splice`, `rewind` or `scrap` record. Each is one run of a winder.
part of mill

fn Mill.run_winder(edit self, run: Run, line: Int) {
  claim succeeds == (old self).allows(:run(run))
  claim if fails Rejection(why) { (old self).bears_out(why, :run(run), line) }
  claim if succeeds { (old self).is_run_to(run, @pieces) }
  claim if succeeds { dates_pieces(old @pieces, line, @pieces) }

  // Everything is checked before any paper moves, so that a rejected record changes nothing.
  pulls = @plan_pulls(run.feeds, line)
  width = @pieces[pulls[0].piece].winding.width
  widths = lane_widths(run.lanes, width)
  @check_targets(run.lanes, line)

  wound = unwind(edit @pieces, pulls, width, line)
  windings = wound.slit(widths)
  prove widths == widths_of(run.lanes, (old self).fed_width(run))
  prove every lane in 0..widths.size { 0 <= widths[..lane].sum() <= width - widths[lane] }
  prove every lane, winding in windings { (old self).would_wind(run, lane, winding) }
  spec lanes = windings
  for at, winding in take windings {
    invariant every spot: Spot {
      copies_in(@pieces, spot) + lanes[at..].sum(lane => copies(lane.stretches, spot))
        == copies_in(old @pieces, spot)
    }

    invariant @pieces.size == (old @pieces).size + at
    invariant every index, was in old @pieces {
      (old self).would_leave(run.feeds, was, @pieces[index])
    }

    invariant every lane in 0..at {
      (old self).would_make(run, lane, @pieces[(old @pieces).size + lane])
    }

    invariant dates_pieces(old @pieces, line, @pieces)
    invariant every piece in @pieces { has_line_if_unwound(piece) }
    invariant names_match(@piece_by_name, @pieces, @reels)
    invariant every later in at..run.lanes.size {
      if run.lanes[later].target is :roll(name) { not @piece_by_name.has(name) }
    }

    target = run.lanes[at].target
    if target is :roll(name) { @piece_by_name[name] = @pieces.size }
    @pieces.push(Piece(kind_of(target), line, winding))
  }
}

// Splices the pulls together, in order, on a new core.
fn unwind(edit pieces: List<Piece>, pulls: [Pull], width: Extent, line: Int) -> Winding {
  proved require pulled_length(pulls) <= Int.max_value()
  proved require every pull in pulls {
    pull.piece < pieces.size and pieces[pull.piece].winding.width == width
  }

  proved require every at, piece in pieces { taken_from(pulls, at) <= piece.winding.length }

  claim never panics
  claim result.width == width
  claim pieces.size == (old pieces).size
  claim every at, was in old pieces { is_pulled(was, taken_from(pulls, at), pieces[at]) }
  claim dates_pieces(old pieces, line, pieces)
  claim result.length == pulled_length(pulls)
  claim every along in 0..result.length {
    every across: Int {
      origin(result.stretches, along, across) == pulled(old pieces, pulls, along, across)
    }
  }

  claim every spot: Spot {
    copies_in(pieces, spot) + copies(result.stretches, spot) == copies_in(old pieces, spot)
  }

  var wound = Winding.empty(width)
  for at, pull in pulls {
    invariant every index, was in old pieces {
      is_pulled(was, taken_from(pulls[..at], index), pieces[index])
    }

    invariant wound.length == pulled_length(pulls[..at])
    invariant every along in 0..wound.length {
      every across: Int {
        origin(wound.stretches, along, across) == pulled(old pieces, pulls[..at], along, across)
      }
    }

    wound.wind_from(edit pieces[pull.piece].winding, pull.length)
    pieces[pull.piece].last_unwound_on = line
  }

  wound
}

fn kind_of(target: Target) -> Kind {
  match target {
    :roll(name) => :roll(name)
    :waste => :waste
  }
}

// A feed whose piece has been looked up, and has that much left.
data Pull { piece: Size, length: Extent }

fn Mill.plan_pulls(self, feeds: [Feed], line: Int) -> List<Pull> {
  proved require feeds.size > 0

  claim succeeds == @can_splice(feeds, @winding_of(feeds[0].name)?.width else 0)
  claim never panics
  claim if fails Rejection(why) { @bears_out_feeds(why, feeds, line) }
  claim if succeeds { @is_plan(result, feeds) }
  claim if succeeds {
    every at, piece in @pieces { taken_from(result, at) <= piece.winding.length }
  }

  var pulls = List<Pull>(), total = 0
  var taken = Map<Size, Int>()  // A record may go back to a roll that it has already fed from.
  for at, feed in feeds {
    invariant @can_splice(feeds[..at], @winding_of(feeds[0].name)?.width else 0)
    invariant every index, piece in @pieces { taken_from(pulls, index) <= piece.winding.length }
    invariant total == @fed_length(feeds[..at])
    invariant @is_plan(pulls, feeds[..at])
    invariant every piece: Size { (taken.get(piece) else 0) == taken_from(pulls, piece) }
    invariant every _, length in taken { length > 0 }

    index = @piece_by_name.get(feed.name) else fail Rejection.unknown_source(feed.name)
    piece = @pieces[index]
    (left, last_unwound_on) = match taken.get(index) {
      some(earlier) => (piece.winding.length - earlier, some(line))
      none => (piece.winding.length, piece.last_unwound_on)
    }

    length = length_to_pull(feed, piece.length_as_made, left, last_unwound_on)
    if pulls.first() is some(first) {
      width = @pieces[first.piece].winding.width
      if piece.winding.width != width {
        fail Rejection.widths_differ(feed.name, piece.winding.width, width)
      }
    }

    total = total.checked_add(length) else fail Rejection.too_long_to_count
    taken.get_or_insert(index, 0) += length
    pulls.push(Pull { piece: index, length })
  }

  pulls
}

fn length_to_pull(feed: Feed, length_as_made: Int, left: Int, last_unwound_on: Int?) -> Extent {
  if left == 0 {
    fail Rejection.used_up(feed.name, last_unwound_on else panic("no piece is made empty"))
  }

  length = feed.length else left
  if length <= left { return length }
  if length > length_as_made { fail Rejection.too_short(feed.name, left, length_as_made) }
  fail Rejection.overdrawn(
    feed.name,
    left,
    last_unwound_on else panic("only unwinding shortens it"),
  )
}

// The lanes have to fill the width exactly, so that a mistyped one can't shift the rest unnoticed.
fn lane_widths(lanes: [Lane], width: Extent) -> List<Extent> {
  proved require lanes.count(lane => lane.width is none) <= 1

  claim succeeds == lanes_fill_width(lanes, width)
  claim if fails Rejection(why) { bears_out_widths(why, lanes, width) }
  claim if succeeds { result.size == lanes.size and result.sum() == width }
  claim if succeeds { result == widths_of(lanes, width) }

  var spare: Int = width
  for at, lane in lanes {
    invariant 0 <= spare and spare + lanes[..at].sum(done => done.width else 0) == width

    given = lane.width else continue
    if given > spare { fail Rejection.lanes_too_wide(width) }
    spare -= given
  }

  has_rest = lanes.any(lane => lane.width is none)
  if has_rest and spare == 0 { fail Rejection.lanes_too_wide(width) }
  if not has_rest and spare > 0 { fail Rejection.lanes_too_narrow(width, spare) }
  proof rest_adds_up(lanes, spare)
  lanes.map(lane => lane.width else Extent(spare))
}

proof fn rest_adds_up(lanes: [Lane], rest: Int) {
  claim lanes.sum(lane => lane.width else rest)
    == lanes.sum(lane => lane.width else 0) + rest * lanes.count(lane => lane.width is none)
}

fn Mill.check_targets(self, lanes: [Lane], line: Int) {
  claim succeeds == @are_new(lanes)
  claim if fails Rejection(why) { @bears_out_names(why, lanes, line) }

  var names = Set<Text>()
  for at, lane in lanes {
    invariant every name: Text {
      names.has(name) == any done in 0..at { lanes[done].target == :roll(name) }
    }

    :roll(name) = lane.target else continue
    @check_unused(name)
    if names.has(name) { fail Rejection.name_taken(name, line) }
    names.add(name)
  }
}

// When each reason for a rejection is true. `line` is that of the record which was rejected.
part of mill

spec fn Mill.bears_out(self, rejection: Rejection, record: Record, line: Int) -> Bool {
  match record {
    :reel(reel) => rejection is :name_taken(name, cited)
      and name == reel.name
      and @line_that_named(name) == cited
    :defect(defect) => @bears_out_defect(rejection, defect)
    :found(finding) => @bears_out_finding(rejection, finding)
    :run(run) => @bears_out_feeds(rejection, run.feeds, line)
      or bears_out_widths(rejection, run.lanes, @fed_width(run))
      or @bears_out_names(rejection, run.lanes, line)
  }
}

spec fn Mill.knows(self, name: Str) -> Bool { @piece_by_name.has(name) }

spec fn Mill.line_that_named(self, name: Str) -> Int? {
  at = @piece_by_name.get(name) else return none
  @pieces.get(at)?.made_on
}

spec fn Mill.line_that_logged(self, reel: Size, name: Str) -> Int? {
  at = @defect_by_name.get((reel, name)) else return none
  @defects.get(at)?.line
}

spec fn Mill.bears_out_defect(self, rejection: Rejection, defect: NewDefect) -> Bool {
  match rejection {
    :unknown_reel(name) => name == defect.reel and not @knows(name)
    :not_a_reel(name) => name == defect.reel and @knows(name) and not @has_reel(name)
    :defect_repeated(name, cited) => name == defect.name and any number, reel in @reels {
      reel.name == defect.reel
        and @has_defect_on(reel, name)
        and @line_that_logged(number, name) == cited
    }
    :off_the_reel(name, whole) => name == defect.reel
      and (defect.area.along.end > whole.along.end or defect.area.across.end > whole.across.end)
      and any reel in @reels { reel.name == name and reel.area == whole }
    else => false
  }
}

// A finding's reason also has to be the first that applies.
spec fn Mill.bears_out_finding(self, rejection: Rejection, finding: Finding) -> Bool {
  source = finding.source
  index = @piece_by_name.get(source) else return rejection == :unknown_source(source)
  piece = @pieces.get(index) else return false
  winding = piece.winding
  if winding.length == 0 {
    return rejection is :found_too_late(name, cited)
      and name == source
      and piece.last_unwound_on == cited
  }

  if not fits(finding, winding) {
    return rejection == :off_the_roll(source, winding.length, winding.width)
  }

  if finding.across is none and crosses_splice(finding, winding) {
    return rejection is :across_a_splice
  }

  :defect_repeated(name, cited) = rejection else return false
  name == finding.name
    and (any reel in 0..@reels.size {
      @reaches(finding, winding, reel) and @line_that_logged(reel, name) == cited
    })
    and every reel in 0..@reels.size {
      if @reaches(finding, winding, reel) and @line_that_logged(reel, name) is some(logged_on) {
        cited <= logged_on
      }
    }
}

spec fn Mill.bears_out_feeds(self, rejection: Rejection, feeds: [Feed], line: Int) -> Bool {
  any at in 0..feeds.size { @bears_out_feed(rejection, feeds, at, line) }
}

spec fn Mill.bears_out_feed(self, rejection: Rejection, feeds: [Feed], at: Int, line: Int) -> Bool {
  feed = feeds.get(at) else return false
  index = @piece_by_name.get(feed.name) else return rejection == :unknown_source(feed.name)
  piece = @pieces.get(index) else return false
  left = @left_after(feeds[..at], feed.name)
  asked = feed.length else left

  // The record's own earlier feeds may have been the last to take from this source.
  unwound_on = if left < piece.winding.length { some(line) } else { piece.last_unwound_on }
  match rejection {
    :used_up(name, cited) => name == feed.name and left == 0 and unwound_on == cited
    :overdrawn(name, said_left, cited) => name == feed.name
      and said_left == left
      and left < asked <= piece.length_as_made
      and unwound_on == cited
    :too_short(name, said_left, made) =>
      name == feed.name and said_left == left and made == piece.length_as_made and made < asked
    :widths_differ(name, width, first_width) => name == feed.name
      and width == piece.winding.width
      and @winding_of(feeds[0].name)?.width == first_width
      and width != first_width
    :too_long_to_count => @fed_length(feeds[..at]) + asked > Int.max_value()
    else => false
  }
}

spec fn bears_out_widths(rejection: Rejection, lanes: [Lane], width: Int) -> Bool {
  given = lanes.sum(lane => lane.width else 0)
  has_rest = any lane in lanes { lane.width is none }
  match rejection {
    :lanes_too_wide(said) => said == width and (given > width or (has_rest and given == width))
    :lanes_too_narrow(said, spare) =>
      said == width and not has_rest and spare > 0 and given + spare == width
    else => false
  }
}

spec fn Mill.bears_out_names(self, rejection: Rejection, lanes: [Lane], line: Int) -> Bool {
  rejection is :name_taken(name, cited) and any at, lane in lanes {
    lane.target == :roll(name)
      and (@knows(name) or any earlier in 0..at { lanes[earlier].target == lane.target })
      and cited == (@line_that_named(name) else line)
  }
}

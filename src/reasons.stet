// When each reason for a rejection is true. The lines that a reason cites are left to the tests.
part of mill

spec fn Mill.bears_out(self, rejection: Rejection, record: Record) -> Bool {
  match record {
    :reel(reel) => rejection is :name_taken(name, _) and name == reel.name and @knows(name)
    :defect(defect) => @bears_out_defect(rejection, defect)
    :run(run) => @bears_out_feeds(rejection, run.feeds)
      or bears_out_widths(rejection, run.lanes, @fed_width(run))
      or @bears_out_names(rejection, run.lanes)
  }
}

spec fn Mill.knows(self, name: Str) -> Bool { @piece_by_name.has(name) }

spec fn Mill.bears_out_defect(self, rejection: Rejection, defect: NewDefect) -> Bool {
  match rejection {
    :unknown_reel(name) => name == defect.reel and not @knows(name)
    :not_a_reel(name) => name == defect.reel and @knows(name) and not @has_reel(name)
    :defect_repeated(name, _) => name == defect.name and any reel in @reels {
      reel.name == defect.reel and any earlier in reel.defects { earlier.name == name }
    }
    :off_the_reel(name, whole) => name == defect.reel
      and (defect.area.along.end > whole.along.end or defect.area.across.end > whole.across.end)
      and any reel in @reels { reel.name == name and reel.area == whole }
    else => false
  }
}

spec fn Mill.bears_out_feeds(self, rejection: Rejection, feeds: [Feed]) -> Bool {
  any at in 0..feeds.size { @bears_out_feed(rejection, feeds, at) }
}

spec fn Mill.bears_out_feed(self, rejection: Rejection, feeds: [Feed], at: Int) -> Bool {
  feed = feeds.get(at) else return false
  index = @piece_by_name.get(feed.name) else return rejection == :unknown_source(feed.name)
  piece = @pieces.get(index) else return false
  left = @left_after(feeds[..at], feed.name)
  asked = feed.length else left
  match rejection {
    :used_up(name, _) => name == feed.name and left == 0
    :overdrawn(name, said_left, _) =>
      name == feed.name and said_left == left and left < asked <= piece.length_as_made
    :too_short(name, said_left, made) =>
      name == feed.name and said_left == left and made == piece.length_as_made and made < asked
    :widths_differ(name, width, first_width) => name == feed.name
      and width == piece.winding.width
      and @winding_of(feeds[0].name)?.width == first_width
      and width != first_width
    :too_long_to_count => @fed_length(feeds[..at]) + asked > Int.max_value()
    else => false
  }
}

spec fn bears_out_widths(rejection: Rejection, lanes: [Lane], width: Int) -> Bool {
  given = lanes.sum(lane => lane.width else 0)
  has_rest = any lane in lanes { lane.width is none }
  match rejection {
    :lanes_too_wide(said) => said == width and (given > width or (has_rest and given == width))
    :lanes_too_narrow(said, spare) =>
      said == width and not has_rest and spare > 0 and given + spare == width
    else => false
  }
}

spec fn Mill.bears_out_names(self, rejection: Rejection, lanes: [Lane]) -> Bool {
  rejection is :name_taken(name, _) and any at, lane in lanes {
    lane.target == :roll(name)
      and (@knows(name) or any earlier in 0..at { lanes[earlier].target == lane.target })
  }
}

// The paper that's wound on one core, and how a winder moves it to another.
//
// Positions along a reel or a roll count from its core, and positions across it from its front
// edge.
import ./lengths { Extent, Position, Span }

// An unbroken rectangle of one reel's paper.
pub data Stretch {
  reel: Size,  // The reels are numbered in the order of the log.
  along: Span,
  across: Span,
  is_reversed: Bool,  // The end that was nearer the reel's core is now the outer one.
}

// A milestone is the distance from the core to every 64th splice. They let a position be found
// without adding up all the stretches before it. One at each splice would slow winding by a third.
const milestone_gap = 64

// Whether the stretch with this index begins at a milestone.
fn is_milestone(at: Size) -> Bool { at % milestone_gap == 0 and at > 0 }

// The stretches run from the core outward, with a splice between each and the next.
pub type Winding {
  pub readonly width: Extent,
  pub readonly length: Position,
  pub readonly stretches: List<Stretch>,
  milestones: List<Position> = [],
}
  claim @length == total_length(@stretches)
  claim @milestones.size == max(@stretches.size - 1, 0) / milestone_gap
  claim every at, milestone in @milestones {
    milestone == total_length(@stretches[..(at + 1) * milestone_gap])
  }
  claim every stretch in @stretches { stretch.across.end - stretch.across.start == @width }

// One square micrometre of a reel. The claims follow each of them through every operation.
pub spec data Spot { reel: Int, along: Int, across: Int }

pub spec fn total_length(stretches: [Stretch]) -> Int {
  stretches.sum(stretch => stretch.along.end - stretch.along.start)
}

// The spot of the reel that lies this far from the stretch's inner end and its front edge.
pub spec fn Stretch.origin(self, along: Int, across: Int) -> Spot {
  Spot {
    reel: @reel,
    along: if @is_reversed { @along.end - 1 - along } else { @along.start + along },
    across: @across.start + across,
  }
}

// The spot that lies this far from the core and the front edge, or none beyond the outer end.
pub spec fn origin(stretches: [Stretch], along: Int, across: Int) -> Spot? {
  outer = stretches.last() else return none
  inner = stretches[..stretches.size - 1]
  if along < total_length(inner) { return origin(inner, along, across) }
  if along < total_length(stretches) {
    outer.origin(along - total_length(inner), across)
  } else {
    none
  }
}

pub spec fn Stretch.holds(self, spot: Spot) -> Bool {
  spot.reel == @reel
    and @along.start <= spot.along < @along.end
    and @across.start <= spot.across < @across.end
}

// How many times a spot appears in these stretches.
pub spec fn copies(stretches: [Stretch], spot: Spot) -> Int {
  stretches.count(stretch => stretch.holds(spot))
}

// The same, but only between the front edge and a knife.
pub spec fn copies_before(stretches: [Stretch], spot: Spot, knife: Int) -> Int {
  stretches.count(stretch => stretch.holds(spot) and spot.across - stretch.across.start < knife)
}

// How far a spot lies from the inner end and the front edge of a winding or a stretch.
pub spec data Place { along: Int, across: Int }

// Where a spot lies, if the stretch holds it. This undoes `Stretch.origin`.
pub spec fn Stretch.place_of(self, spot: Spot) -> Place {
  Place {
    along: if @is_reversed { @along.end - 1 - spot.along } else { spot.along - @along.start },
    across: spot.across - @across.start,
  }
}

// Where a spot lies, if the stretches hold it. This undoes `origin`.
pub spec fn place_of(stretches: [Stretch], width: Int, spot: Spot) -> Place {
  claim if copies(stretches, spot) > 0
      and every stretch in stretches { stretch.across.size() == width } {
    0 <= result.along < total_length(stretches)
      and 0 <= result.across < width
      and origin(stretches, result.along, result.across) == spot
  }

  outer = stretches.last() else return Place { along: 0, across: 0 }
  inner = stretches[..stretches.size - 1]
  if not outer.holds(spot) { return place_of(inner, width, spot) }
  on_outer = outer.place_of(spot)
  Place { ..on_outer, along: total_length(inner) + on_outer.along }
}

pub fn Winding.empty(width: Extent) -> Winding { Winding { width, length: 0, stretches: [] } }

pub fn Winding.of_reel(reel: Size, length: Extent, width: Extent) -> Winding {
  // A reel that's just been made holds its own paper, in order.
  claim every along in 0..length {
    every across: Int {
      origin(result.stretches, along, across) == Spot { reel, along, across }
    }
  }

  whole = Stretch {
    reel,
    along: Span { start: 0, end: length },
    across: Span { start: 0, end: width },
    is_reversed: false,
  }

  Winding { width, length, stretches: [whole] }
}

fn Stretch.turned(self) -> Stretch { Stretch { ..self, is_reversed: not @is_reversed } }

// The part that lies between two distances from the stretch's inner end.
fn Stretch.shortened(self, between: Span) -> Stretch {
  start = if @is_reversed { @along.end - between.end } else { @along.start + between.start }
  Stretch { ..self, along: Span { start, end: start + between.size() } }
}

// The part that lies between two distances from the stretch's front edge.
fn Stretch.narrowed(self, between: Span) -> Stretch {
  edge = @across.start
  Stretch { ..self, across: Span { start: edge + between.start, end: edge + between.end } }
}

// Whether this is `whole` with nothing changed, except that some may have come off its outside.
pub spec fn Winding.is_inner_part_of(self, whole: Winding) -> Bool {
  @width == whole.width and @length <= whole.length and every along in 0..@length {
    every across: Int {
      origin(@stretches, along, across) == origin(whole.stretches, along, across)
    }
  }
}

// Unwinds this much from the outside of `source`, and winds it on over what's already here.
pub fn Winding.wind_from(edit self, edit source: Winding, length: Extent) {
  require source.width == @width, length <= source.length, length <= Int.max_value() - @length

  claim @length == old @length + length and source.length == old source.length - length
  claim @width == old @width

  // The paper that comes off first is wound on first, so it's turned around.
  claim every moved in 0..length {
    every across: Int {
      origin(@stretches, old @length + moved, across)
        == origin(old source.stretches, old source.length - 1 - moved, across)
    }
  }

  // The paper that stays on either core doesn't move.
  claim every along in 0..old @length {
    every across: Int {
      origin(@stretches, along, across) == origin(old @stretches, along, across)
    }
  }

  claim source.is_inner_part_of(old source)

  // No paper is made or lost.
  claim every spot: Spot {
    copies(@stretches, spot) + copies(source.stretches, spot)
      == copies(old @stretches, spot) + copies(old source.stretches, spot)
  }

  stretches_before = source.stretches.size
  var wanted: Int = length
  while wanted > 0 {
    invariant @length == old @length + length - wanted
    invariant source.length == old source.length - length + wanted
    invariant source.is_inner_part_of(old source)
    invariant every along in old @length..@length {
      every across: Int {
        origin(@stretches, along, across)
          == origin(old source.stretches, old source.length - 1 - (along - old @length), across)
      }
    }

    stretch = source.unwind_stretch(wanted)
    @wind_on(stretch.turned())

    wanted -= stretch.along.size()
  }

  // Used rolls are kept, so without this a long chain of splices would hold on to quadratic memory.
  // Waiting until the count drops below a power of two keeps small cuts from a long roll cheap.
  if source.stretches.size.bit_width() < stretches_before.bit_width() {
    source.stretches.shrink_to_fit()
    source.milestones.shrink_to_fit()
  }
}

// Removes the outermost stretch, or just its outer part if it's longer than `max_length`.
fn Winding.unwind_stretch(edit self, max_length: Extent) -> Stretch {
  claim result.along.size() <= max_length and @length == old @length - result.along.size()
  claim every along in @length..old @length {
    every across: Int {
      origin(old @stretches, along, across) == result.origin(along - @length, across)
    }
  }

  var outer = @stretches.pop() else panic("a winding that has a length has a stretch")
  if max_length < outer.along.size() {
    cut = outer.along.size() - max_length
    @stretches.push(outer.shortened(Span { start: 0, end: cut }))
    outer = outer.shortened(Span { start: cut, end: outer.along.size() })
  } else if is_milestone(@stretches.size) {
    _ = @milestones.pop()
  }

  @length -= outer.along.size()
  outer
}

fn Winding.wind_on(edit self, stretch: Stretch) {
  require stretch.across.size() == @width
  claim @length == old @length + stretch.along.size()
  claim every along in 0..@length {
    every across: Int {
      origin(@stretches, along, across)
        == if along < old @length {
          origin(old @stretches, along, across)
        } else {
          stretch.origin(along - old @length, across)
        }
    }
  }

  if is_milestone(@stretches.size) { @milestones.push(@length) }
  @stretches.push(stretch)
  @length += stretch.along.size()
}

// Whether a splice lies between two distances from the core, and not just at one of them.
pub spec fn has_splice(stretches: [Stretch], start: Int, end: Int) -> Bool {
  any at in 1..stretches.size { start < total_length(stretches[..at]) < end }
}

proof fn origin_on_stretch(stretches: [Stretch], at: Int) {
  require 0 <= at < stretches.size

  claim every along in total_length(stretches[..at])..total_length(stretches[..at + 1]) {
    every across: Int {
      origin(stretches, along, across)
        == stretches[at].origin(along - total_length(stretches[..at]), across)
    }
  }
}

// The paper at any place on a winding is held by one of its stretches.
pub proof fn origin_is_held(stretches: [Stretch], width: Int, along: Int, across: Int) {
  require every stretch in stretches { stretch.across.size() == width }
  require 0 <= along < total_length(stretches), 0 <= across < width

  claim origin(stretches, along, across) is some(spot) and copies(stretches, spot) > 0
}

// The paper that lies between two distances from the core, at its full width.
pub fn Winding.segment(self, between: Span) -> Winding {
  require between.end <= @length

  claim never panics
  claim result.length == between.size() and result.width == @width
  claim (result.stretches.size > 1) == has_splice(@stretches, between.start, between.end)
  claim every spot: Spot { copies(result.stretches, spot) <= copies(@stretches, spot) }
  claim every along in 0..between.size() {
    every across: Int {
      origin(result.stretches, along, across) == origin(@stretches, between.start + along, across)
    }
  }

  var segment = Winding.empty(@width)
  passed = @milestones.partition_point(milestone => milestone <= between.start)
  var at = passed * milestone_gap, start = if passed == 0 { 0 } else { @milestones[passed - 1] }
  while start < between.end {
    invariant 0 <= at <= @stretches.size and start == total_length(@stretches[..at])
    invariant segment.width == @width
    invariant segment.length == max(min(start, between.end) - between.start, 0)
    invariant (segment.stretches.size > 1)
      == has_splice(@stretches[..at], between.start, between.end)
    invariant every spot: Spot {
      copies(segment.stretches, spot) <= copies(@stretches[..at], spot)
    }

    invariant every along in 0..segment.length {
      every across: Int {
        origin(segment.stretches, along, across)
          == origin(@stretches, between.start + along, across)
      }
    }

    stretch = @stretches[at]
    proof origin_on_stretch(@stretches, at)
    end = start + stretch.along.size()
    if end > between.start {
      part = Span { start: max(between.start, start) - start, end: min(between.end, end) - start }
      segment.wind_on(stretch.shortened(part))
    }

    start = end
    at += 1
  }

  segment
}

// Whether this is the whole length of the paper that lies this far in from `whole`'s front edge.
pub spec fn Winding.is_lane_of(self, whole: Winding, edge: Int, width: Int) -> Bool {
  @width == width and @length == whole.length and every along in 0..@length {
    every across: Int {
      origin(@stretches, along, across) == origin(whole.stretches, along, edge + across)
    }
  }
}

// The part of the paper that lies between two knives, along its whole length.
pub fn Winding.lane(self, between: Span) -> Winding {
  require between.end <= @width

  // Slitting only moves the front edge.
  claim result.is_lane_of(self, between.start, between.size())
  claim result.stretches.size == @stretches.size
  claim every spot: Spot {
    copies(result.stretches, spot)
      == copies_before(@stretches, spot, between.end)
        - copies_before(@stretches, spot, between.start)
  }

  var lane = Winding.empty(between.size())
  lane.stretches.reserve(@stretches.size)
  for at, stretch in @stretches {
    invariant lane.width == between.size() and lane.length == total_length(@stretches[..at])

    // The proof is found without this, but only by a long search.
    invariant every along in 0..lane.length {
      every across: Int {
        origin(lane.stretches, along, across)
          == origin(@stretches[..at], along, between.start + across)
      }
    }

    lane.wind_on(stretch.narrowed(between))
  }

  lane
}

// Divides the paper into lanes of these widths, from the front edge.
pub fn Winding.slit(self, widths: [Extent]) -> List<Winding> {
  proved require widths.sum() == @width

  claim result.size == widths.size

  // Each lane has its own width, and begins where the lanes before it end.
  claim every at, lane in result { lane.is_lane_of(self, widths[..at].sum(), widths[at]) }

  // No paper is made or lost.
  claim every spot: Spot {
    result.sum(lane => copies(lane.stretches, spot)) == copies(@stretches, spot)
  }

  var lanes = List<Winding>(), edge = 0
  for at, width in widths {
    invariant edge == widths[..at].sum() and lanes.size == at
    invariant every spot: Spot {
      lanes.sum(lane => copies(lane.stretches, spot)) == copies_before(@stretches, spot, edge)
    }

    lanes.push(@lane(Span { start: edge, end: edge + width }))
    edge += width
  }

  lanes
}

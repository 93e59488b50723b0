// Where the reels' defects lie on a roll.
//
// A defect is only ever stored in its reel's own coordinates. Its place on a roll is worked out
// from the roll's stretches, so no operation has to carry it along, and none can drop it.
import ./lengths { Extent, Position, Span }
import ./span_index { SpanIndex, times_listed }
import ./windings { Spot, Stretch, Winding, copies, origin, place_of, total_length }

// A rectangle on a reel or a roll.
pub data Area { along: Span, across: Span }

// A whole defect, as its record gave it. Its paper is in one or more patches on the reels.
pub data Defect {
  name: Text,
  line: Int,
  source: Size,  // The reel or roll that its record named, as an index into `Mill.pieces`.
  length: Extent,
  width: Extent,
  note: Text,
}

// A rectangle of a defect's paper, on its reel. A defect has just one, unless it was found across a
// splice. Then it has one for each stretch that it was on.
pub data Patch {
  defect: Size,  // An index into `Mill.defects`.
  area: Area,
}

// A reel as the paper machine made it.
pub data Reel { name: Text, area: Area, patches: List<Patch> = [] }

// Some or all of one reel's patches, which can be looked up by where they lie along it.
pub type PatchIndex { pub readonly patches: [Patch], along: SpanIndex }
  claim @along.spans == @patches.map(patch => patch.area.along)

pub fn PatchIndex.new(patches: [Patch]) -> PatchIndex {
  claim result.patches == patches

  PatchIndex { patches, along: SpanIndex(patches.map(patch => patch.area.along)) }
}

// The part of a defect that one stretch holds, with its `area` in the roll's coordinates.
pub data Mark {
  defect: Size,  // An index into `Mill.defects`.
  reel: Size,
  area: Area,
  on_reel: Area,
  patch: ProofOnly<Size>,  // Its patch's place among those that were searched, for the claims.
}

pub spec fn Area.covers(self, along: Int, across: Int) -> Bool {
  @along.start <= along < @along.end and @across.start <= across < @across.end
}

// The claims ask, of every place on a roll and every patch, whether the one shows the other.
pub spec data Probe { along: Int, across: Int, reel: Int, patch: Int }

spec fn times_marked(marks: [Mark], probe: Probe) -> Int {
  marks.count(
    mark => mark.reel == probe.reel
      and mark.patch == probe.patch
      and mark.area.covers(probe.along, probe.across)
  )
}

// Here the probe is a place on the reel.
pub spec fn Mark.traces(self, probe: Probe) -> Bool {
  @reel == probe.reel and @patch == probe.patch and @on_reel.covers(probe.along, probe.across)
}

spec fn times_traced(marks: [Mark], probe: Probe) -> Int { marks.count(mark => mark.traces(probe)) }

pub spec fn Probe.spot(self) -> Spot { Spot { reel: @reel, along: @along, across: @across } }

// Whether a mark's two areas are of one size, and the one holds the paper that's at the other.
pub spec fn Mark.is_true_of(self, stretches: [Stretch]) -> Bool {
  @area.along.size() == @on_reel.along.size()
    and @area.across.size() == @on_reel.across.size()
    and every along in @area.along.start..@area.along.end {
      every across in @area.across.start..@area.across.end {
        origin(stretches, along, across) is some(spot)
          and spot.reel == @reel
          and @on_reel.covers(spot.along, spot.across)
      }
    }
}

// Whether a mark gives the same defect as the patch that it came from.
pub spec fn Mark.has_right_defect(self, reels: [PatchIndex]) -> Bool {
  @reel < reels.size
    and @patch < reels[@reel].patches.size
    and reels[@reel].patches[@patch].defect == @defect
}

pub spec fn is_traceable(probe: Probe, reels: [PatchIndex]) -> Bool {
  0 <= probe.reel < reels.size and is_in_patch(probe.spot(), reels[probe.reel].patches, probe)
}

pub spec fn is_in_patch(spot: Spot, patches: [Patch], probe: Probe) -> Bool {
  spot.reel == probe.reel
    and 0 <= probe.patch < patches.size
    and patches[probe.patch].area.covers(spot.along, spot.across)
}

spec fn is_defective(stretches: [Stretch], reels: [PatchIndex], probe: Probe) -> Bool {
  origin(stretches, probe.along, probe.across) is some(spot)
    and 0 <= spot.reel < reels.size
    and is_in_patch(spot, reels[spot.reel].patches, probe)
}

// Whether a stretch that begins this far from the core holds the probe's place.
spec fn is_on(stretch: Stretch, start: Int, probe: Probe) -> Bool {
  0 <= probe.along - start < stretch.along.size() and 0 <= probe.across < stretch.across.size()
}

// The same as `Mark.is_true_of`, for one stretch that begins this far from the core.
spec fn lies_on(mark: Mark, stretch: Stretch, start: Int) -> Bool {
  (area, on_reel) = (mark.area, mark.on_reel)
  inner = stretch.origin(area.along.start - start, area.across.start)
  mark.reel == stretch.reel
    and start <= area.along.start
    and area.along.end <= start + stretch.along.size()
    and area.along.size() == on_reel.along.size()
    and area.across.size() == on_reel.across.size()
    and inner.across == on_reel.across.start
    and inner.along == if stretch.is_reversed { on_reel.along.end - 1 } else { on_reel.along.start }
}

proof fn mark_is_true(mark: Mark, stretches: [Stretch], at: Int) {
  require 0 <= at < stretches.size and lies_on(mark, stretches[at], total_length(stretches[..at]))

  claim mark.is_true_of(stretches)
}

// The part of `span` that's within `window`.
fn clip(span: Span, window: Span) -> Span? {
  start = max(span.start, window.start)
  end = min(span.end, window.end)
  if start < end { Span { start, end } } else { none }
}

// The part of an area of the reel that a stretch holds.
fn part_on(area: Area, stretch: Stretch) -> Area? {
  Area { along: try clip(area.along, stretch.along), across: try clip(area.across, stretch.across) }
}

// Where such a part lies, if the stretch begins this far from the core.
fn place(part: Area, stretch: Stretch, start: Position) -> Area {
  offset = if stretch.is_reversed {
    stretch.along.end - part.along.end
  } else {
    part.along.start - stretch.along.start
  }

  edge = stretch.across.start
  Area {
    along: Span { start: start + offset, end: start + offset + part.along.size() },
    across: Span { start: part.across.start - edge, end: part.across.end - edge },
  }
}

// The defects on one stretch, if it begins this far from the core, in the order they were logged.
pub fn marks_on(stretch: Stretch, start: Position, reel: PatchIndex) -> List<Mark> {
  claim every probe: Probe {
    times_marked(result, probe) == Int(
      is_on(stretch, start, probe)
        and is_in_patch(stretch.origin(probe.along - start, probe.across), reel.patches, probe)
    )
  }

  claim every probe: Probe {
    times_traced(result, probe)
      == Int(stretch.holds(probe.spot()) and is_in_patch(probe.spot(), reel.patches, probe))
  }

  claim every mark in result { lies_on(mark, stretch, start) }
  claim every mark in result { reel.patches.get(mark.patch)?.defect == mark.defect }

  // What a stretch holds of a patch is in one mark, and is never divided between two.
  claim every at in 1..result.size { result[at - 1].patch < result[at].patch }

  var marks = List<Mark>()
  nearby = reel.along.overlapping(stretch.along)
  for at, index in nearby {
    invariant every mark in marks { at > 0 and mark.patch <= nearby[at - 1] }
    invariant every probe: Probe {
      times_marked(marks, probe) == Int(
        is_on(stretch, start, probe)
          and is_in_patch(stretch.origin(probe.along - start, probe.across), reel.patches, probe)
          and times_listed(nearby[..at], probe.patch) > 0
      )
    }

    invariant every probe: Probe {
      times_traced(marks, probe) == Int(
        stretch.holds(probe.spot())
          and is_in_patch(probe.spot(), reel.patches, probe)
          and times_listed(nearby[..at], probe.patch) > 0
      )
    }

    patch = reel.patches[index]
    on_reel = part_on(patch.area, stretch) else continue
    marks.push(Mark {
      defect: patch.defect,
      reel: stretch.reel,
      area: place(on_reel, stretch, start),
      on_reel,
      patch: proof_only(index),
    })
  }

  marks
}

// The defects on a winding, from its core outward.
pub fn locate(winding: Winding, reels: [PatchIndex]) -> List<Mark> {
  // A patch is marked just once at each place whose paper came from it, and at no other place.
  claim every probe: Probe {
    times_marked(result, probe) == Int(
      0 <= probe.along
        and 0 <= probe.across < winding.width
        and is_defective(winding.stretches, reels, probe)
    )
  }

  // Each spot of a patch that's here is given once on its reel too, by the mark that shows it.
  claim every probe: Probe {
    times_traced(result, probe)
      == if is_traceable(probe, reels) { copies(winding.stretches, probe.spot()) } else { 0 }
  }

  claim every mark in result { mark.is_true_of(winding.stretches) }
  claim every mark in result { mark.has_right_defect(reels) }

  var marks = List<Mark>(), start = 0
  for at, stretch in winding.stretches {
    invariant start == total_length(winding.stretches[..at])
    invariant every probe: Probe {
      times_marked(marks, probe) == Int(
        0 <= probe.along
          and 0 <= probe.across < winding.width
          and is_defective(winding.stretches[..at], reels, probe)
      )
    }

    more = marks_on(stretch, start, reels[stretch.reel])
    prove every mark in more { mark.is_true_of(winding.stretches) } by {
      mark_is_true(mark, winding.stretches, at)
    }

    marks.append(more)
    start += stretch.along.size()
  }

  marks.sort_by(mark => (mark.area.along.start, mark.area.across.start))
  marks
}

// A roll that holds any of a defect's paper is never passed as free of that defect.
pub proof fn no_defect_is_hidden(winding: Winding, reels: [PatchIndex], spot: Spot, patch: Size) {
  require copies(winding.stretches, spot) > 0
  require 0 <= spot.reel < reels.size and patch < reels[spot.reel].patches.size
  require reels[spot.reel].patches[patch].area.covers(spot.along, spot.across)

  claim if locate(winding, reels) returns marks {
    any mark in marks {
      mark.reel == spot.reel and mark.defect == reels[spot.reel].patches[patch].defect
    }
  }

  held = place_of(winding.stretches, winding.width, spot)
  probe = Probe { along: held.along, across: held.across, reel: spot.reel, patch }
  prove if locate(winding, reels) returns marks { times_marked(marks, probe) == 1 }
}

pub fn Mark.is_whole(self, defect: Defect) -> Bool {
  @area.along.size() == defect.length and @area.across.size() == defect.width
}

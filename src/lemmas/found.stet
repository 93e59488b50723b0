// Lemmas for the proof of apply/found.stet. The rules speak of the places on a roll, and the code
// of the stretches that it cuts out there. These show that both mean the same paper.
part of mill

// Any part of a piece holds only paper that was made, and none of it twice.
proof fn holds_real_paper(mill: Mill, piece: Size, part: Winding) {
  require piece < mill.pieces.size
  require every spot: Spot {
    copies(part.stretches, spot) <= copies(mill.pieces[piece].winding.stretches, spot)
  }

  claim every spot: Spot {
    copies(part.stretches, spot) <= Int(was_made(mill.reels, spot))
  }

  claim every stretch in part.stretches { stretch.reel < mill.reels.size }

  prove every stretch in part.stretches { copies(part.stretches, stretch.origin(0, 0)) > 0 }
}

spec fn is_laid_over(part: Winding, whole: Winding, start: Int, edge: Int) -> Bool {
  every along in 0..part.length {
    every across: Int {
      origin(part.stretches, along, across) == origin(whole.stretches, start + along, edge + across)
    }
  }
}

proof fn lane_is_found(
  mill: Mill,
  finding: Finding,
  winding: Winding,
  segment: Winding,
  lane: Winding,
) {
  require segment.length == finding.along.size()
  require is_laid_over(segment, winding, inner_end(finding, winding), 0)
  require finding.across is some(span) and lane.is_lane_of(segment, span.start, span.size())

  claim every spot: Spot {
    (copies(lane.stretches, spot) > 0) == mill.is_found(finding, winding, spot)
  }

  start = inner_end(finding, winding)
  span = finding.across else return
  prove every spot: Spot {
    if copies(lane.stretches, spot) > 0 { mill.is_found(finding, winding, spot) }
  } by {
    place = place_of(lane.stretches, lane.width, spot)
    prove if copies(lane.stretches, spot) > 0 {
      origin(winding.stretches, start + place.along, span.start + place.across) == spot
    }
  }

  prove every along in start..start + lane.length {
    every across in span.start..span.end {
      origin(winding.stretches, along, across) is some(spot) and copies(lane.stretches, spot) > 0
    }
  } by {
    origin_is_held(lane.stretches, lane.width, along - start, across - span.start)
  }
}

proof fn widened_is_found(
  mill: Mill,
  finding: Finding,
  winding: Winding,
  only: Stretch,
  widened: Stretch,
) {
  require finding.across is none and only.along.size() == finding.along.size()
  require every along in 0..only.along.size() {
    origin(winding.stretches, inner_end(finding, winding) + along, 0) == only.origin(along, 0)
  }

  require widened.reel == only.reel and widened.along == only.along
  require only.reel < mill.reels.size
    and widened.across == mill.reels[only.reel].area.across
    and only.along.end <= mill.reels[only.reel].area.along.end

  claim every spot: Spot { widened.holds(spot) == mill.is_found(finding, winding, spot) }

  start = inner_end(finding, winding)
  prove every spot: Spot {
    if widened.holds(spot) { mill.is_found(finding, winding, spot) }
  } by {
    along = only.place_of(spot).along
    prove if widened.holds(spot) {
      origin(winding.stretches, start + along, 0) == only.origin(along, 0)
    }
  }
}

proof fn reaches_marked_reels(mill: Mill, finding: Finding, marked: [Stretch]) {
  require mill.winding_of(finding.source) is some(winding) and every spot: Spot {
    copies(marked, spot) == Int(mill.is_found(finding, winding, spot))
  }

  claim if mill.winding_of(finding.source) is some(winding) {
    (every stretch in marked { mill.reaches(finding, winding, stretch.reel) }) and every reel: Int {
      if mill.reaches(finding, winding, reel) {
        any stretch in marked { stretch.reel == reel }
      }
    }
  }

  prove every stretch in marked { copies(marked, stretch.origin(0, 0)) > 0 }
}

// Carries out a `found` record, by working its defect back from the roll to the reels. From then on
// it's kept like any other, in their coordinates, so it follows its paper wherever that goes.
part of mill

fn Mill.add_finding(edit self, finding: Finding, line: Int) {
  claim never panics
  claim succeeds == (old self).allows(:found(finding))
  claim if fails Rejection(why) { (old self).bears_out_finding(why, finding) }
  claim if fails { identical(self, old self) }
  claim if succeeds { (old self).gains_finding(finding, self) }
  claim if succeeds { (old self).dates_changes(line, self) }

  source = @piece_by_name.get(finding.source) else fail Rejection.unknown_source(finding.source)
  marked = @paper_at(finding, source)
  proof reaches_marked_reels(self, finding, marked)
  if @earliest_clash(marked, finding.name) is some(earlier) {
    fail Rejection.defect_repeated(finding.name, earlier)
  }

  defect = @defects.size
  @defects.push(Defect {
    name: finding.name,
    line,
    source,
    length: finding.along.size(),
    width: marked[0].across.size(),
    note: finding.note,
  })

  for at, stretch in marked {
    invariant @reels.size == (old @reels).size and keeps_patches(old @reels, @reels)
    invariant every spot: Spot {
      times_covered(@reels, defect, spot) == copies(marked[..at], spot)
    }

    invariant are_patches_of(defect, marked[0].across.size(), finding, old @reels, @reels)
    invariant patches_are_named(@defect_by_name, @defects, @reels)
    invariant names_have_patches(@defect_by_name, @defects, @reels)

    @defect_by_name[(stretch.reel, finding.name)] = defect
    area = Area { along: stretch.along, across: stretch.across }
    @reels[stretch.reel].patches.push(Patch { defect, area })
  }
}

// The stretches that a finding marks, given the index of the piece that it names.
fn Mill.paper_at(self, finding: Finding, index: Size) -> List<Stretch> {
  proved require @piece_by_name.get(finding.source) == index

  claim never panics
  claim succeeds == (@winding_of(finding.source) is some(wound) and can_lie_on(finding, wound))
  claim if fails Rejection(why) { @bears_out_finding(why, finding) }
  claim if succeeds and @winding_of(finding.source) is some(wound) {
    (result.size > 1) == crosses_splice(finding, wound)
      and every spot: Spot { copies(result, spot) == Int(@is_found(finding, wound, spot)) }
  }

  claim if succeeds {
    result.size > 0 and every stretch in result {
      stretch.reel < @reels.size
        and stretch.across.size() == (finding.across else @reels[stretch.reel].area.across).size()
    }
  }

  source = finding.source
  piece = @pieces[index]
  winding = piece.winding
  if winding.length == 0 {
    used_up_on = piece.last_unwound_on else panic("no piece is made empty")
    fail Rejection.found_too_late(source, used_up_on)
  }

  if finding.along.end > winding.length
      or (finding.across is some(across) and across.end > winding.width) {
    fail Rejection.off_the_roll(source, winding.length, winding.width)
  }

  from_core = match finding.from {
    :core => finding.along
    :outer_end => finding.along.mirrored(winding.length)
  }

  segment = winding.segment(from_core)
  prove from_core.start == inner_end(finding, winding)
    and from_core.end == outer_end(finding, winding)
  prove is_laid_over(segment, winding, from_core.start, 0)
  proof holds_real_paper(self, index, segment)
  if finding.across is some(across) {
    lane = segment.lane(across)
    proof lane_is_found(self, finding, winding, segment, lane)
    proof holds_real_paper(self, index, lane)
    return lane.stretches
  }

  [only] = segment.stretches else fail Rejection.across_a_splice
  widened = Stretch { ..only, across: @reels[only.reel].area.across }
  prove was_made(@reels, Spot {
    reel: only.reel,
    along: only.along.end - 1,
    across: only.across.start,
  })

  proof widened_is_found(self, finding, winding, only, widened)
  [widened]
}

// The first line that gave this name to a defect on any of these stretches' reels.
fn Mill.earliest_clash(self, marked: [Stretch], name: Str) -> Int? {
  claim match result {
    none => every stretch in marked { not @defect_by_name.has((stretch.reel, name)) }
    some(first) => (any stretch in marked { @line_that_logged(stretch.reel, name) == first })
      and every stretch in marked { first <= (@line_that_logged(stretch.reel, name) else first) }
  }

  marked
    .filter_map(stretch => some(@defects[try @defect_by_name.get((stretch.reel, name))].line))
    .min()
}

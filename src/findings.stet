// Works a defect that was found on a roll back to its reels. From then on it's kept like any other,
// in their coordinates, so it follows its paper wherever that goes.
part of mill

fn Mill.add_finding(edit self, finding: Finding, line: Int) {
  parts = @paper_at(finding)
  if @earliest_clash(parts, finding.name) is some(earlier) {
    fail Rejection.defect_repeated(finding.name, earlier)
  }

  for part in parts {
    @defect_lines[(part.reel, finding.name)] = line
    @reels[part.reel].defects.push(Defect {
      name: finding.name,
      area: Area { along: part.along, across: part.across },
      note: finding.note,
      found_on: finding.source,
      crosses_splice: parts.size > 1,
    })
  }
}

fn Mill.paper_at(self, finding: Finding) -> List<Stretch> {
  source = finding.source
  piece = @pieces[@piece_by_name.get(source) else fail Rejection.unknown_source(source)]
  winding = piece.winding
  if winding.length == 0 {
    used_up_on = piece.last_unwound_on else panic("no piece is made empty")
    fail Rejection.found_too_late(source, used_up_on)
  }

  if finding.along.end > winding.length
      or (finding.across is some(across) and across.end > winding.width) {
    fail Rejection.off_the_roll(source, winding.length, winding.width)
  }

  from_core = match finding.from {
    :core => finding.along
    :outer_end => finding.along.mirrored(winding.length)
  }

  section = winding.section(from_core)
  if finding.across is some(across) { return section.lane(across).stretches }
  [only] = section.stretches else fail Rejection.across_a_splice
  [Stretch { ..only, across: @reels[only.reel].area.across }]
}

// The first line that gave this name to a defect on any of these stretches' reels.
fn Mill.earliest_clash(self, parts: [Stretch], name: Str) -> Int? {
  parts.filter_map(part => @defect_lines.get((part.reel, name))).min()
}

// Carries out a `defect` record.
part of mill

// A defect may be logged long after its reel was used up, so this ignores what's left of the reel.
fn Mill.add_defect(edit self, defect: NewDefect, line: Int) {
  piece = @piece_by_name.get(defect.reel) else fail Rejection.unknown_reel(defect.reel)
  :reel(index) = @pieces[piece].kind else fail Rejection.not_a_reel(defect.reel)
  if @defect_by_name.get((index, defect.name)) is some(earlier) {
    fail Rejection.defect_repeated(defect.name, @defects[earlier].line)
  }

  whole = @reels[index].area
  if defect.area.along.end > whole.along.end or defect.area.across.end > whole.across.end {
    fail Rejection.off_the_reel(defect.reel, whole)
  }

  @defect_by_name[(index, defect.name)] = @defects.size
  @reels[index].patches.push(Patch { defect: @defects.size, area: defect.area })
  @defects.push(Defect {
    name: defect.name,
    line,
    source: piece,
    length: defect.area.along.size(),
    width: defect.area.across.size(),
    note: defect.note,
  })
}

// Tells the specks, which --min-size only counts, from the defects that are listed.
import ./defects { Defect, Mark }
import ./lengths { Extent }
import ./mill { Mill }

// A defect is measured whole, so that a sliver of a large one isn't taken for a speck.
fn is_speck(defect: Defect, size: Extent) -> Bool {
  defect.full_length < size and defect.area.across.size() < size
}

spec fn is_of_speck(mark: Mark, mill: Mill, min_size: Extent?) -> Bool {
  min_size is some(size)
    and mill.reels.get(mark.reel) is some(reel)
    and reel.defects.get(mark.defect) is some(defect)
    and max(defect.full_length, defect.area.across.end - defect.area.across.start) < size
}

// Takes the specks' marks out, and returns the lines that logged them. A speck is known by its
// line, since it may have several marks, even from different reels, or share its name.
pub fn remove_specks(edit marks: List<Mark>, mill: Mill, min_size: Extent?) -> Set<Int> {
  // Every other mark stays, as it was and in order.
  claim marks == (old marks).filter(mark => not is_of_speck(mark, mill, min_size))

  // Each speck that's here is counted, and nothing else is.
  claim every line: Int {
    result.has(line) == any mark in old marks {
      is_of_speck(mark, mill, min_size)
        and mill.is_logged_on(mark.reel, mill.reels[mark.reel].defects[mark.defect].name, line)
    }
  }

  // Paper that has any defect is never left looking clean, and nothing is left out unasked.
  claim if marks.is_empty() and result.is_empty() { (old marks).is_empty() }
  claim if min_size is none { marks == old marks and result.is_empty() }

  var lines = Set<Int>()
  size = min_size else return lines
  for mark in marks {
    defect = mill.reels[mark.reel].defects[mark.defect]
    if is_speck(defect, size) { lines.add(mill.line_of_defect(mark.reel, defect.name)) }
  }

  marks.retain(mark => not is_speck(mill.reels[mark.reel].defects[mark.defect], size))
  lines
}

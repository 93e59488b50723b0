// Tells the specks, which --min-size only counts, from the defects that are listed.
import ./defects { Defect, Mark }
import ./lengths { Extent }
import ./mill { Mill }

// A defect is measured whole, so that a sliver of a large one isn't taken for a speck.
fn is_speck(defect: Defect, size: Extent) -> Bool {
  defect.full_length < size and defect.area.across.size() < size
}

// Takes the specks' marks out, and returns the lines that logged them. A speck is known by its
// line, since it may have several marks, even from different reels, or share its name.
pub fn remove_specks(edit marks: List<Mark>, mill: Mill, min_size: Extent?) -> Set<Int> {
  var lines = Set<Int>()
  size = min_size else return lines
  for mark in marks {
    defect = mill.reels[mark.reel].defects[mark.defect]
    if is_speck(defect, size) { lines.add(mill.line_of_defect(mark.reel, defect.name)) }
  }

  marks.retain(mark => not is_speck(mill.reels[mark.reel].defects[mark.defect], size))
  lines
}

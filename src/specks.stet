// Tells the specks, which --min-size only counts, from the defects that are listed.
import ./defects { Defect, Mark }
import ./lengths { Extent }
import ./mill { Mill }

// A defect is measured whole, so that a sliver of a large one isn't taken for a speck.
fn is_speck(defect: Defect, min_size: Extent?) -> Bool {
  min_size is some(size) and defect.full_length < size and defect.area.across.size() < size
}

// Returns the marks to list, and the line of each speck that the others belong to. A speck is known
// by its line, since it may have several marks, even from different reels, or share its name.
pub fn sift(marks: [Mark], mill: Mill, min_size: Extent?) -> (List<Mark>, Set<Int>) {
  var listed = List<Mark>(), specks = Set<Int>()
  for mark in marks {
    defect = mill.reels[mark.reel].defects[mark.defect]
    if is_speck(defect, min_size) {
      specks.add(mill.line_of_defect(mark.reel, defect.name))
    } else {
      listed.push(mark)
    }
  }

  (listed, specks)
}

// Tells the specks, which --min-size only counts, from the defects that are listed.
import ./defects { Defect, Mark }
import ./lengths { Extent }
import ./mill { Mill }

// A defect is measured whole, so that a sliver of a large one isn't taken for a speck.
fn is_speck(defect: Defect, size: Extent) -> Bool { defect.length < size and defect.width < size }

spec fn is_of_speck(mark: Mark, mill: Mill, min_size: Extent?) -> Bool {
  min_size is some(size)
    and mill.defects.get(mark.defect) is some(defect)
    and max(defect.length, defect.width) < size
}

// Takes the specks' marks out, and returns the specks' indexes in `Mill.defects`. That's a set,
// since one speck may have several marks.
pub fn remove_specks(edit marks: List<Mark>, mill: Mill, min_size: Extent?) -> Set<Size> {
  // Every other mark stays, as it was and in order.
  claim marks == (old marks).filter(mark => not is_of_speck(mark, mill, min_size))

  // Each speck that's here is counted, and nothing else is.
  claim every defect: Size {
    result.has(defect)
      == any mark in old marks { mark.defect == defect and is_of_speck(mark, mill, min_size) }
  }

  // Paper that has any defect is never left looking clean, and nothing is left out unasked.
  claim if marks.is_empty() and result.is_empty() { (old marks).is_empty() }
  claim if min_size is none { marks == old marks and result.is_empty() }

  var specks = Set<Size>()
  size = min_size else return specks
  for mark in marks {
    if is_speck(mill.defects[mark.defect], size) { specks.add(mark.defect) }
  }

  marks.retain(mark => not is_speck(mill.defects[mark.defect], size))
  specks
}

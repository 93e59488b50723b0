// What an engineer expects of a rewind, stated without accepted.stet's definitions of what a run
// does. These functions are only here for their claims, and go through `Mill.apply` as main does.
part of mill

spec fn Mill.has_paper(self, name: Str) -> Bool { (@winding_of(name)?.length else 0) > 0 }

// Whether each spot is as far from the one's core as it is from the other's outer end.
spec fn are_mirrored(one: Winding?, other: Winding?) -> Bool {
  (some(was), some(now)) = (one, other) else return false
  now.length == was.length and now.width == was.width and every along in 0..was.length {
    every across in 0..was.width {
      origin(now.stretches, along, across) == origin(was.stretches, was.length - 1 - along, across)
    }
  }
}

spec fn are_alike(one: Winding?, other: Winding?) -> Bool {
  (some(was), some(now)) = (one, other) else return false
  now.length == was.length and now.width == was.width and every along in 0..was.length {
    every across in 0..was.width {
      origin(now.stretches, along, across) == origin(was.stretches, along, across)
    }
  }
}

// Applies the record that `rewind SOURCE into TARGET` is read as.
fn rewind(edit mill: Mill, source: Str, target: Str) {
  proved require mill.has_paper(source) and not mill.piece_by_name.has(target)

  claim succeeds
    and not mill.has_paper(source)
    and mill.reels == old mill.reels
    and mill.defects == old mill.defects
  claim are_mirrored((old mill).winding_of(source), mill.winding_of(target))
  claim every name: Text {
    mill.piece_by_name.has(name) == (name == target or (old mill).piece_by_name.has(name))
  }

  mill.apply(
    :run(Run { feeds: [Feed { name: source }], lanes: [Lane { target: :roll(target) }] }),
    1,
  )
}

// Two full rewinds are accepted, and put every spot back where it was, with the same defects.
pub fn two_rewinds_change_nothing(edit mill: Mill, source: Str, between: Str, target: Str) {
  proved require mill.has_paper(source) and between != target
  proved require not mill.piece_by_name.has(between) and not mill.piece_by_name.has(target)

  claim succeeds and mill.reels == old mill.reels and mill.defects == old mill.defects
  claim are_alike((old mill).winding_of(source), mill.winding_of(target))

  rewind(edit mill, source, between)
  rewind(edit mill, between, target)
}

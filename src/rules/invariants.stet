// The terms of the claims on `Mill`, which say what's true whatever records have been applied.
part of mill

// Whether a piece has a `last_unwound_on` just if it has lost paper, and isn't empty without one.
spec fn has_line_if_unwound(piece: Piece) -> Bool {
  match piece.last_unwound_on {
    some(_) => piece.winding.length < piece.length_as_made
    none => piece.winding.length == piece.length_as_made and piece.winding.length > 0
  }
}

spec fn names_match(piece_by_name: Map<Text, Size>, pieces: [Piece], reels: [Reel]) -> Bool {
  (every name, at in piece_by_name { at < pieces.size and name_of(pieces[at].kind, reels) == name })
    and every at, piece in pieces {
      piece.kind is :waste
        or (name_of(piece.kind, reels) is some(name) and piece_by_name.get(name) == at)
    }
}

spec fn name_of(kind: Kind, reels: [Reel]) -> Text? {
  match kind {
    :reel(reel) => reels.get(reel)?.name
    :roll(name) => name
    :waste => none
  }
}

// Whether each patch is of a defect, and on its reel that defect's name leads to that defect.
spec fn patches_are_named(
  by_name: Map<(Size, Text), Size>,
  defects: [Defect],
  reels: [Reel],
) -> Bool {
  every number, reel in reels {
    every patch in reel.patches {
      patch.defect < defects.size
        and by_name.get((number, defects[patch.defect].name)) == patch.defect
    }
  }
}

// Whether each name that's taken on a reel leads to a defect of that name, with a patch there.
spec fn names_have_patches(
  by_name: Map<(Size, Text), Size>,
  defects: [Defect],
  reels: [Reel],
) -> Bool {
  every reel: Size {
    every name: Text {
      if by_name.get((reel, name)) is some(at) {
        at < defects.size
          and defects[at].name == name
          and reel < reels.size
          and any patch in reels[reel].patches { patch.defect == at }
      }
    }
  }
}

pub spec fn copies_in(pieces: [Piece], spot: Spot) -> Int {
  pieces.sum(piece => copies(piece.winding.stretches, spot))
}

pub spec fn was_made(reels: [Reel], spot: Spot) -> Bool {
  0 <= spot.reel < reels.size and reels[spot.reel].area.covers(spot.along, spot.across)
}

// Whether every reel is still there, with every patch that it had, in the same place.
spec fn keeps_patches(before: [Reel], after: [Reel]) -> Bool {
  before.size <= after.size and every at, was in before {
    after[at].name == was.name
      and after[at].area == was.area
      and was.patches.is_prefix_of(after[at].patches)
  }
}

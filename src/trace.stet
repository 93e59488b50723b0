// Writes where each defect of one name is at the end of the log, for --trace.
import ./defects { Mark, Patch, PatchIndex, Probe, is_in_patch, is_traceable, locate }
import ./mill { Kind, Mill, copies_in, was_made }
import ./report { indented_table }

// A part of a defect, on the piece that holds it now.
data Sighting { piece: Size, mark: Mark }

spec fn times_seen(sightings: [Sighting], probe: Probe) -> Int {
  sightings.count(seen => seen.mark.traces(probe))
}

spec fn is_there(seen: Sighting, mill: Mill) -> Bool {
  mill.pieces.get(seen.piece) is some(piece) and seen.mark.is_true_of(piece.winding.stretches)
}

// Returns none if no defect has the name.
pub fn write(mill: Mill, name: Str) -> Text? {
  // The whole mill is searched, for the name that was asked for.
  claim before sightings_of(searched, sought) { identical(searched, mill) and sought == name }

  sightings = sightings_of(mill, name)
  if sightings.is_empty() { return none }
  sightings.chunks_by(seen => seen.mark.defect).map(parts => section(mill, parts)).join("\n")
}

// The patches that the defects of this name have on a reel.
spec fn patches_named(mill: Mill, reel: Int, name: Str) -> [Patch] {
  made = mill.reels.get(reel) else return []
  made.patches.filter(patch => mill.defects.get(patch.defect)?.name == name)
}

// The parts of the defects of this name, in the log's order of defects and then in the report's.
fn sightings_of(mill: Mill, name: Str) -> List<Sighting> {
  // Every bit of each defect is in just one part, and no other paper is in any.
  claim every probe: Probe {
    times_seen(result, probe) == Int(
      is_in_patch(probe.spot(), patches_named(mill, probe.reel, name), probe)
        and was_made(mill.reels, probe.spot())
    )
  }

  // Each part is put down to the defect whose paper it is.
  claim every seen in result {
    patches_named(mill, seen.mark.reel, name).get(seen.mark.patch)?.defect == seen.mark.defect
  }

  // Each part is on the piece that it names, at the place that it gives.
  claim every seen in result { is_there(seen, mill) }

  named =
    mill.reels.map(reel => reel.patches.filter(patch => mill.defects[patch.defect].name == name))
  reels = named.map(patches => PatchIndex(patches))
  var sightings = List<Sighting>()
  for at, piece in mill.pieces {
    invariant every probe: Probe {
      times_seen(sightings, probe)
        == if is_traceable(probe, reels) { copies_in(mill.pieces[..at], probe.spot()) } else { 0 }
    }

    sightings.append(locate(piece.winding, reels).map(mark => Sighting { piece: at, mark }))
  }

  sightings.sort_by(seen => (seen.mark.defect, rank(mill.pieces[seen.piece].kind)))
  sightings
}

table rank(kind: Kind) -> Int {
  :roll(_) => 0
  :reel(_) => 1
  :waste   => 2
}

fn section(mill: Mill, parts: [Sighting]) -> Text {
  defect = mill.defects[parts[0].mark.defect]
  source = mill.name_in_log(mill.pieces[defect.source])
  note = if defect.note.is_empty() { "" } else { ": {defect.note}" }
  "Defect {defect.name} on {source}, line {defect.line}{note}\n" + indented_table(
    ["now on", "reel", "along reel", "across reel", "from core", "from outer end", "across"],
    parts.map(seen => row(mill, seen)),
  )
}

fn row(mill: Mill, seen: Sighting) -> List<Text> {
  piece = mill.pieces[seen.piece]
  mark = seen.mark
  var cells: List<Text> = [
    match piece.kind {
      :roll(name) => "roll {name}"
      :reel(reel) => "reel {mill.reels[reel].name}"
      :waste => "waste, line {piece.made_on}"
    },
    mill.reels[mark.reel].name,
    mark.on_reel.along.in_metres(),
    mark.on_reel.across.in_millimetres(),
  ]

  // Waste has no core to measure from.
  if piece.kind is not :waste {
    cells.append([
      mark.area.along.in_metres(),
      mark.area.along.mirrored(piece.winding.length).in_metres(),
      mark.area.across.in_millimetres(),
    ])
  }

  cells
}

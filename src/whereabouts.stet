// Writes where each defect of one name is at the end of the log, for --trace.
import ./defects { IndexedReel, Mark, Probe, Reel, is_traceable, locate }
import ./mill { Kind, Mill, copies_in, was_made }
import ./report { indented_table }

// A part of a defect, on the piece that holds it now.
data Sighting { piece: Size, mark: Mark }

spec fn times_seen(sightings: [Sighting], probe: Probe) -> Int {
  sightings.count(seen => seen.mark.traces(probe))
}

spec fn is_there(seen: Sighting, mill: Mill) -> Bool {
  mill.pieces.get(seen.piece) is some(piece) and seen.mark.is_true_of(piece.winding.stretches)
}

// Returns none if no defect has the name.
pub fn write(mill: Mill, name: Str) -> Text? {
  // The defects that are looked for are all those of that name, and no others.
  claim before find(_, searched, _) {
    searched.size == mill.reels.size and every at, reel in mill.reels {
      searched[at].defects == reel.defects.filter(defect => defect.name == name)
    }
  }

  named = mill.reels.map(reel => Reel {
    name: reel.name,
    area: reel.area,
    defects: reel.defects.filter(defect => defect.name == name),
  })

  reels = named.map(reel => IndexedReel(reel))
  sightings = find(mill, reels, name)
  if sightings.is_empty() { return none }
  sightings
    .chunks_by(seen => mill.line_of_defect(seen.mark.reel, name))
    .map(parts => section(mill, reels, parts))
    .join("\n")
}

// The parts of these reels' defects, by the line that logged them and then in the report's order.
fn find(mill: Mill, reels: [IndexedReel], name: Str) -> List<Sighting> {
  // Every bit of each defect is in just one part, and no other paper is in any.
  claim every probe: Probe {
    times_seen(result, probe)
      == Int(is_traceable(probe, reels) and was_made(mill.reels, probe.spot()))
  }

  // Each part is on the piece that it names, at the place that it gives.
  claim every seen in result { is_there(seen, mill) }

  var sightings = List<Sighting>()
  for at, piece in mill.pieces {
    invariant every probe: Probe {
      times_seen(sightings, probe)
        == if is_traceable(probe, reels) { copies_in(mill.pieces[..at], probe.spot()) } else { 0 }
    }

    sightings.append(locate(piece.winding, reels).map(mark => Sighting { piece: at, mark }))
  }

  sightings.sort_by(seen => {
    (mill.line_of_defect(seen.mark.reel, name), rank(mill.pieces[seen.piece].kind))
  })

  sightings
}

table rank(kind: Kind) -> Int {
  :roll(_) => 0
  :reel(_) => 1
  :waste   => 2
}

fn section(mill: Mill, reels: [IndexedReel], parts: [Sighting]) -> Text {
  first = parts[0].mark
  reel = reels[first.reel]
  defect = reel.defects[first.defect]
  line = mill.line_of_defect(first.reel, defect.name)
  note = if defect.note.is_empty() { "" } else { ": {defect.note}" }
  "Defect {defect.name} on {defect.found_on else reel.name}, line {line}{note}\n" + indented_table(
    ["now on", "reel", "along reel", "across reel", "from core", "from outer end", "across"],
    parts.map(seen => row(mill, seen)),
  )
}

fn row(mill: Mill, seen: Sighting) -> List<Text> {
  piece = mill.pieces[seen.piece]
  mark = seen.mark
  var cells: List<Text> = [
    match piece.kind {
      :roll(name) => "roll {name}"
      :reel(reel) => "reel {mill.reels[reel].name}"
      :waste => "waste, line {piece.made_on}"
    },
    mill.reels[mark.reel].name,
    mark.on_reel.along.in_metres(),
    mark.on_reel.across.in_millimetres(),
  ]

  // Waste has no core to measure from.
  if piece.kind is not :waste {
    cells.append([
      mark.area.along.in_metres(),
      mark.area.along.mirrored(piece.winding.length).in_metres(),
      mark.area.across.in_millimetres(),
    ])
  }

  cells
}

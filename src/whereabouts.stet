// Writes where each defect of one name is at the end of the log, for --trace.
import ./defects { IndexedReel, Mark, Reel, locate }
import ./mill { Kind, Mill }
import ./report { indented_table }

// A part of a defect, on the piece that holds it now.
data Sighting { piece: Size, mark: Mark }

// Returns none if no defect has the name.
pub fn write(mill: Mill, name: Str) -> Text? {
  named = mill.reels.map(reel => Reel {
    name: reel.name,
    area: reel.area,
    defects: reel.defects.filter(defect => defect.name == name),
  })

  reels = named.map(reel => IndexedReel(reel))
  sightings = find(mill, reels, name)
  if sightings.is_empty() { return none }
  sightings
    .chunks_by(seen => mill.line_of_defect(seen.mark.reel, name))
    .map(parts => section(mill, reels, parts))
    .join("\n")
}

// The parts of these reels' defects, by the line that logged them and then in the report's order.
fn find(mill: Mill, reels: [IndexedReel], name: Str) -> List<Sighting> {
  var sightings = List<Sighting>()
  for at, piece in mill.pieces {
    for mark in locate(piece.winding, reels) { sightings.push(Sighting { piece: at, mark }) }
  }

  sightings.sort_by(seen => {
    (mill.line_of_defect(seen.mark.reel, name), rank(mill.pieces[seen.piece].kind))
  })

  sightings
}

table rank(kind: Kind) -> Int {
  :roll(_) => 0
  :reel(_) => 1
  :waste   => 2
}

fn section(mill: Mill, reels: [IndexedReel], parts: [Sighting]) -> Text {
  first = parts[0].mark
  reel = reels[first.reel]
  defect = reel.defects[first.defect]
  line = mill.line_of_defect(first.reel, defect.name)
  note = if defect.note.is_empty() { "" } else { ": {defect.note}" }
  "Defect {defect.name} on {defect.found_on else reel.name}, line {line}{note}\n" + indented_table(
    ["now on", "reel", "along reel", "across reel", "from core", "from outer end", "across"],
    parts.map(seen => row(mill, seen)),
  )
}

fn row(mill: Mill, seen: Sighting) -> List<Text> {
  piece = mill.pieces[seen.piece]
  mark = seen.mark
  var cells: List<Text> = [
    match piece.kind {
      :roll(name) => "roll {name}"
      :reel(reel) => "reel {mill.reels[reel].name}"
      :waste => "waste, line {piece.made_on}"
    },
    mill.reels[mark.reel].name,
    mark.on_reel.along.in_metres(),
    mark.on_reel.across.in_millimetres(),
  ]

  // Waste has no core to measure from.
  if piece.kind is not :waste {
    cells.append([
      mark.area.along.in_metres(),
      mark.area.along.mirrored(piece.winding.length).in_metres(),
      mark.area.across.in_millimetres(),
    ])
  }

  cells
}

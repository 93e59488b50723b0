// Writes what became of the paper: the finished rolls, what's left on reels, and the waste.
import unicode
import ./defects { Mark, PatchIndex, locate, marks_on }
import ./lengths { Extent, Span, in_metres, in_millimetres }
import ./mill { Mill, Piece }
import ./specks { remove_specks }
import ./windings { Stretch, Winding }

// With a `min_size`, the defects that are smaller than that are only counted.
pub fn write(mill: Mill, min_size: Extent? = none) -> Text {
  // Defects are looked for among all those that were logged.
  claim before locate(_, searched) {
    searched.size == mill.reels.size
      and every at, reel in mill.reels { searched[at].patches == reel.patches }
  }

  // Every section is held to the size that was asked for.
  claim before remove_specks(_, _, size) { size == min_size }

  indexes = mill.reels.map(reel => PatchIndex(reel.patches))
  var rolls = List<Text>(), leftovers = List<Text>(), waste = List<List<Text>>()
  for piece in mill.pieces {
    if piece.winding.length == 0 { continue }
    match piece.kind {
      :roll(name) => {
        marks = locate(piece.winding, indexes)
        rolls.push(section("Roll {name}", piece, marks, mill, min_size))
      }
      :reel(reel) => {
        marks = locate(piece.winding, indexes)
        title = "Left on reel {mill.reels[reel].name}"
        leftovers.push(section(title, piece, marks, mill, min_size))
      }
      :waste => for stretch in piece.winding.stretches {
        marks = marks_on(stretch, 0, indexes[stretch.reel])
        waste.push(waste_row(piece.made_on, stretch, marks, mill, min_size))
      }
    }
  }

  var sections = rolls
  if sections.is_empty() { sections.push("No finished rolls\n") }
  sections.append(leftovers)
  if not waste.is_empty() {
    sections.push(
      "Waste\n" + indented_table(["line", "reel", "along reel", "across reel", "defects"], waste)
    )
  }

  sections.join("\n")
}

fn section(
  title: Str,
  piece: Piece,
  take marks: List<Mark>,
  mill: Mill,
  min_size: Extent?,
) -> Text {
  winding = piece.winding
  size = "{in_metres(winding.length)} long, {in_millimetres(winding.width)} wide"
  unwound = if piece.last_unwound_on is some(line) { ", last unwound on line {line}" } else { "" }
  "{title}: {size}, made on line {piece.made_on}{unwound}\n"
    + ancestry_table(winding, mill)
    + defect_table(marks, winding.length, mill, min_size)
}

fn ancestry_table(winding: Winding, mill: Mill) -> Text {
  var rows = List<List<Text>>(), start = 0
  for at, stretch in winding.stretches {
    on_roll = Span { start, end: start + stretch.along.size() }
    rows.push([
      "{at + 1}",
      on_roll.in_metres(),
      mill.reels[stretch.reel].name,
      stretch.along.in_metres(),
      stretch.across.in_millimetres(),
      if stretch.is_reversed { "reversed" } else { "as made" },
    ])
    start = on_roll.end
  }

  indented_table(["stretch", "from core", "reel", "along reel", "across reel", "direction"], rows)
}

fn defect_table(take marks: List<Mark>, roll_length: Int, mill: Mill, min_size: Extent?) -> Text {
  if marks.is_empty() { return "  no defects\n" }
  specks = remove_specks(edit marks, mill, min_size)
  tally = if min_size is some(size) and not specks.is_empty() {
    speck_line(specks.size, size)
  } else {
    ""
  }

  if marks.is_empty() { return tally }
  indented_table(
    ["defect", "reel", "from core", "from outer end", "across", "extent", "note"],
    marks.map(mark => defect_row(mark, roll_length, mill)),
  ) + tally
}

fn speck_line(count: Int, min_size: Extent) -> Text {
  noun = if count == 1 { "speck" } else { "specks" }
  "  {count} {noun} under {in_millimetres(min_size)} not listed\n"
}

fn defect_row(mark: Mark, roll_length: Int, mill: Mill) -> List<Text> {
  defect = mill.defects[mark.defect]
  [
    defect.name,
    mill.reels[mark.reel].name,
    mark.area.along.in_metres(),
    mark.area.along.mirrored(roll_length).in_metres(),
    mark.area.across.in_millimetres(),
    if mark.is_whole(defect) { "whole" } else { "part" },
    defect.note,
  ]
}

// Waste has no core to measure from, so each stretch is only given by its place on its reel.
fn waste_row(
  line: Int,
  stretch: Stretch,
  take marks: List<Mark>,
  mill: Mill,
  min_size: Extent?,
) -> List<Text> {
  _ = remove_specks(edit marks, mill, min_size)
  names = marks.map(mark => {
    defect = mill.defects[mark.defect]
    if mark.is_whole(defect) { defect.name } else { "{defect.name} (part)" }
  })

  [
    "{line}",
    mill.reels[stretch.reel].name,
    stretch.along.in_metres(),
    stretch.across.in_millimetres(),
    names.join(", "),
  ]
}

pub fn indented_table(take headings: List<Text>, take rows: List<List<Text>>) -> Text {
  rows.insert(0, headings)
  var text = ""
  for line in unicode.format_table(rows, []).lines() { text.add("  {line.trim_end()}\n") }
  text
}

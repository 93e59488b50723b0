import unicode

const metre = 1_000_000
const millimetre = 1000

fn run(take feeds: List<Feed>, take lanes: List<Lane>) -> Record { :run(Run { feeds, lanes }) }

fn reason(line: [u8]) -> Text {
  _ = parse(line) catch e { return e.reason }
  "accepted"
}

// Each kind of record

test "a reel" {
  expect parse("reel R#1\tlength 12m  width 60mm # the night shift")
    == :reel(NewReel { name: "R#1", length: 12 * metre, width: 60 * millimetre })
}

test "a defect, whose note runs to the end of the line" {
  area = Area { along: Span { start: metre, end: 2 * metre }, across: Span { start: 0, end: 500 } }

  expect parse("defect D on R along 1m..2m across 0mm..0.5mm  hole, felt #2 ")
    == :defect(NewDefect { name: "D", reel: "R", area, note: "hole, felt #2" })
  expect parse("defect D on R along 1m..2m across 0mm..0.5mm")
    == :defect(NewDefect { name: "D", reel: "R", area, note: "" })
}

test "a finding is measured from either end, and has a note like a defect's" {
  (words, from) = each(("core", End.core), ("outer\tend", End.outer_end))
  (along, across) = (Span { start: metre, end: 2 * metre }, Span { start: 0, end: 500 })
  note = each("", "hole, felt #2")
  expect parse("found F on A from {words} 1m..2m across 0mm..0.5mm  {note} ")
    == :found(Finding { name: "F", source: "A", from, along, across, note })
}

test "a finding from either end may be across the reel" {
  (words, from) = each(("core", End.core), ("outer end", End.outer_end))
  along = Span { start: metre, end: 2 * metre }
  expect parse("found F on A from {words} 1m..2m across reel wrinkle")
    == :found(Finding { name: "F", source: "A", from, along, across: none, note: "wrinkle" })
}

test "each operation is a run of the winder" {
  all_of_a = Feed { name: "A" }
  some_of_b = Feed { name: "B", length: 5 * metre }
  onto_c = Lane { target: :roll("C") }
  expect parse("rewind A into C") == run([all_of_a], [onto_c])
  expect parse("cut B 5m into C") == run([some_of_b], [onto_c])
  expect parse("splice A+B 5m into C") == run([all_of_a, some_of_b], [onto_c])
  expect parse("scrap A") == run([all_of_a], [Lane { target: :waste }])
  expect parse("scrap B 5m") == run([some_of_b], [Lane { target: :waste }])
  expect parse("slit B 5m + A into waste 1mm, C rest")
    == run([some_of_b, all_of_a], [Lane { target: :waste, width: millimetre }, onto_c])
}

test "a malformed record says what was expected" {
  expect reason("unwind A")
    == "expected reel, defect, found, rewind, cut, splice, slit or scrap, but found 'unwind'"
  expect reason("reel R width 1m") == "expected 'length', but found 'width'"
  expect reason("reel R length 0m width 1m")
    == "expected a length above zero, such as 1200.5m, but found '0m'"
  expect reason("cut A 5,000m into B")
    == "expected a length above zero, such as 1200.5m, but found '5'"
  expect reason("rewind A 5m into B") == "expected 'into', but found '5m'"
  expect reason("rewind A into") == "expected a name for the new roll, but the record ends"
  expect reason("rewind A into waste") == "expected a name for the new roll, but found 'waste'"
  expect reason("rewind A into B, C") == "expected the end of the record, but found ','"
  expect reason("splice A into B") == "expected '+' and another roll to splice on, but found 'into'"
  expect reason("slit A into B rest, C rest") == "only one lane can take the rest of the width"
  expect reason("slit A into B, C rest")
    == "expected 'rest' or a width above zero, such as 2400mm, but found ','"
}

test "a malformed finding says what was expected" {
  expect reason("found F on A along 1m..2m") == "expected 'from', but found 'along'"
  expect reason("found F on A from 1m..2m") == "expected 'core' or 'outer end', but found '1m..2m'"
  expect reason("found F on A from outer 1m..2m") == "expected 'end', but found '1m..2m'"
  expect reason("found F on A from core 1m..2m") == "expected 'across', but the record ends"
  expect reason("found F on A from outer end 2m..1m across 0m..1m")
    == "expected a range that ends above its start, but found '2m..1m'"
}

// Distances

// Each place in a record that holds a distance, marked by a ?.
const places_for_distances = [
  "reel R length ? width 1m",
  "reel R length 1m width ?",
  "defect D on R along ?..1m across 0m..1m",
  "defect D on R along 0m..? across 0m..1m",
  "defect D on R along 0m..1m across ?..1m",
  "defect D on R along 0m..1m across 0m..?",
  "found F on R from core ?..1m across 0m..1m",
  "found F on R from outer end 0m..? across 0m..1m",
  "found F on R from core 0m..1m across ?..1m",
  "found F on R from core 0m..1m across 0m..?",
  "cut R ? into A",
  "splice R + S ? into A",
  "slit R ? into A rest",
  "slit R into A rest, B ?",
  "scrap R ?",
]

test "a defect needs a size in both directions" {
  expect reason("defect D on R along 2m across 0m..1m")
    == "expected a range such as 10m..12.5m or 400mm..450mm, but found '2m'"
  range = each("2m..2m", "2m..1m")
  expect reason("defect D on R along 0m..1m across {range}")
    == "expected a range that ends above its start, but found '{range}'"
}

test "a distance that's too fine or too large is rejected for that" {
  expect reason("cut R 1200.3000000000002m into A")
    == "1200.3000000000002m is finer than a micrometre"
  expect reason("scrap R 9223372036855m") == "9223372036855m is over 9223372036854.775807m"
}

test "wherever a distance can't be held exactly, the reason says why" (number: u32) {
  record = each(places_for_distances)
  (unit, places) = each(("m", 6), ("mm", 3))
  fine = "{number}.{Int(number).zero_pad(places)}1{unit}"
  expect reason(record.replace("?", fine)) == "{fine} is finer than a micrometre"

  large = "{Int.max_value() / 10.pow(places) + 1 + Int(number)}.50000000{unit}"
  expect reason(record.replace("?", large)) == "{large} is over 9223372036854.775807m"
}

// Names

// Each place in a record that holds a name, marked by a ?.
const places_for_names = [
  "reel ? length 1m width 1m",
  "defect ? on R along 0m..1m across 0m..1m",
  "defect D on ? along 0m..1m across 0m..1m",
  "found ? on R from core 0m..1m across 0m..1m",
  "found F on ? from outer end 0m..1m across 0m..1m",
  "rewind ? into A",
  "rewind R into ?",
  "cut ? 1m into A",
  "cut R 1m into ?",
  "splice R + ? into A",
  "splice R + S into ?",
  "slit ? into A rest",
  "slit R into A 1m, ? rest",
  "scrap ?",
]

test "a name can be in any script, and a note or a comment can hold invisible characters" {
  name = each("Rulle-Å1", "e\u{301}", "卷一", "لفة", "रोल")
  expect reason(each(places_for_names).replace("?", name) + " # 5\u{a0}mm\u{200c}") == "accepted"
}

test "no name is waste, however it's capitalised, but a longer one can hold that word" {
  word = "{each("w", "W")}{each("a", "A")}{each("s", "S")}{each("t", "T")}{each("e", "E")}"
  for record in places_for_names {
    expect reason(record.replace("?", "{word}1")) == "accepted"
    expect reason(record.replace("?", "a{word}")) == "accepted"

    // A lane can be waste. Anywhere else, the reason is the same as for `into`.
    if word == "waste" and record.ends_with("? rest") { continue }
    expect reason(record.replace("?", word))
      == reason(record.replace("?", "into")).replace("found 'into'", "found '{word}'")
    expect parse(record.replace("?", word)) fails Malformed { .. }
  }
}

// Characters that can't be seen or printed

test "text that couldn't be printed safely is refused" {
  expect reason([0xff]) == "the line isn't UTF-8"
  expect reason(each("scrap A\u{1b}[2J", "# a comment\rscrap A"))
    == "the line has a control character"
}

test "a character that can't be seen doesn't make a new name" {
  expect reason("slit R into waste\u{a0} 100mm, A rest")
    == "expected a new roll's name or 'waste', but found 'waste<invisible U+00A0>'"
  expect reason("reel R1\u{200b} length 1m width 1m")
    == "expected a name for the reel, but found 'R1<invisible U+200B>'"
}

// As where two logs that were saved on Windows have been joined.
test "a reason shows the character that spoiled a word" {
  expect reason("\u{feff}scrap R")
    == "expected reel, defect, found, rewind, cut, splice, slit or scrap, but found "
      + "'<invisible U+FEFF>scrap'"
}

test "no name can hold any character that Unicode lists as blank or invisible" {
  record = each(places_for_names)
  property = each("White_Space", "Default_Ignorable_Code_Point")
  ranges = unicode.property_ranges(property) else panic("Unicode has this property")
  for range in ranges.chunks(2) {
    for code in range[0]..=range[1] {
      char = Char.of(u32(code)) else panic("these are all characters")
      expect parse(record.replace("?", "X{char}Y")) fails Malformed { .. }
    }
  }
}

// Notes

const defect_with_no_note = "defect D on R along 1m..2m across 0mm..1mm"
const finding_with_no_note = "found F on A from core 1m..2m across 0mm..1mm"
const across_the_reel = "found F on A from outer end 1m..2m across reel"
const range_in_note = "a note can't hold a range (log each area as its own defect)"

const records_with_notes = [defect_with_no_note, finding_with_no_note, across_the_reel]

fn note_of(line: Str) -> Text? {
  match parse(line) {
    some(:defect(defect)) => defect.note
    some(:found(finding)) => finding.note
    else => none
  }
}

// Every note that's made of at most this many of the fragments, in any order and with repeats.
fn short_notes(fragments: [Str], max_count: Int) -> Set<Text> {
  var notes: List<Text> = [""]
  for _ in 0..max_count {
    notes = notes.flat_map(note => [note] + fragments.map(next => note + next))
  }

  Set.of(notes)
}

test "a range after a defect's area is refused, whatever is around it" (from: u16, to: u16) {
  before = each(" ", ",", ", ", "+", "\t", " and along ", " # ", " felt #2 (", " fades... é ")
  unit = each("m", "mm", ".5m", "")
  after = each("", ")", " or so..", " # checked")
  record = each(records_with_notes)
  expect reason("{record}{before}{from}{unit}..{to}{unit}{after}") == range_in_note
}

test "a short note is kept as it is, unless it has two dots and then a digit" {
  for note in short_notes([".", "0", "9", " ", "#", "é"], 5) {
    line = "{defect_with_no_note} {note}"
    if note.contains("..0") or note.contains("..9") {
      expect reason(line) == range_in_note
    } else {
      expect parse(line) is some(:defect(defect)) and defect.note == note.trim()
    }
  }
}

test "a short note reads as it was written, whether a blank or a comma sets it off" {
  record = each(records_with_notes)
  for note in short_notes([",", " ", "+", "#2", "é"], 4) {
    for comma in [",", ", ", " ,", " \t,\t "] {
      expect note_of("{record}{comma}{note}") == note.trim()
    }

    if not note.trim().starts_with(",") { expect note_of("{record} {note}") == note.trim() }
  }
}

// Comments

// Each form of record that can end in a comment, with a space between every two words or marks.
const records_without_notes = [
  "reel R length 1m width 1m",
  "rewind R into A",
  "cut R 1m into A",
  "splice R + S 1m + T into A",
  "slit R 1m + S into A 1m , waste 1mm , B rest",
  "scrap R",
  "scrap R 1m",
]

// The record with a ? before each word but the first, and in place of each of those.
fn places_inside(record: Str) -> List<Text> {
  words = record.words().list()
  var places = List<Text>()
  for at in 1..words.size {
    for next in [at, at + 1] {
      places.push("{words[..at].join(" ")} ? {words[next..].join(" ")}")
    }
  }

  places
}

test "blank lines and comments hold no record" {
  expect parse(each("", " \t", "# reel R", "  #")) is none
}

test "a line whose first word begins with # and a digit is a comment" {
  expect parse("{each("", " ", "\t ")}#{each(0..10)}{each("", " scrap A", "0m #2")}") is none
}

test "anywhere in a record, a word that begins with # and a digit is refused as a wrong word" {
  word = "#{each(0..10)}{each("", "0m", "m..99m", "#", "é")}"
  places = records_without_notes.flat_map(record => places_inside(record) + ["{record} ?"])
    + records_with_notes.flat_map(record => places_inside(record))
  for spaced in places {
    tight = spaced.replace(" , ", ",").replace(" + ", "+")
    for place in [spaced, tight, spaced.replace(" ", "\t")] {
      // Waste is wrong everywhere, since it isn't a keyword, a name or a distance.
      (wanted, some("")) = reason(place.replace("?", "Waste")).cut_text("found 'Waste'")
        else panic("Waste is refused by name")
      expect reason(place.replace("?", word)) == "{wanted}found '{word}'"
    }
  }
}

test "any other word that begins with # starts a comment, which may hold #2" {
  record = each(records_without_notes)
  comment = each("#", "# 2", "#\t2", "##2", "#B 20m", "#-2", "#/", "#:", "#,2", "#２", "#on #2")
  expect parse("{record} {comment}") == parse(record)
}

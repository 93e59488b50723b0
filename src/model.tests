// Compares whole reports and traces with those of a slow model, which shares no code with the
// program. It divides the paper into cells, keeps every one, and moves them a row at a time as a
// winder would.
import ./helpers { mill_from }
import ./lengths { Extent }
import ./report
import ./trace

type Small = Int where 0 <= it <= 7

// The sides that a cell can have. Sums of them carry into the next unit, and end in zeros or don't.
table Side       | micrometres: Int {
  metre          | 1_000_000
  millimetre     | 1000
  micrometre     | 1
  quarter_mm     | 250
  almost_a_metre | 999_999
  beyond_a_float | 9_007_199_254_740_993
}

data Grid { along: Side, across: Side, are_units_swapped: Bool }

// A length of 0 takes all that's left.
data Pick { roll: Small, length: Small }

// Few records with many feeds or lanes are valid by chance. A careful one is adjusted to fit the
// paper that's there.
data Feeds { first: Pick, more: List<Pick>, is_careful: Bool } where more.size <= 4
data Strip { width: Small, is_waste: Bool }

// `rest` picks the lane that takes the rest of the width, if any does.
data Lanes { first: Strip, more: List<Strip>, rest: Small?, is_careful: Bool } where more.size <= 4

// With no `across`, a finding is across the reel. It may take the name of an earlier flaw. A
// careful one is adjusted to fit its roll.
data Finding {
  roll: Small,
  is_from_core: Bool,
  along: (u8, Small),
  across: (Small, Small)?,
  namesake: Small?,
  is_careful: Bool,
}

type Step =
  | reel(length: Small, is_narrow: Bool)
  | defect(reel: Small, along: Small, length: Small, across: Small, width: Small)
  | found(Finding)
  | wind(Pick)
  | splice(Feeds, last: Pick)
  | slit(Feeds, Lanes)
  | scrap(Pick)
  | reuse(roll: Small)

// One cell's length of a roll. Rows that have never been cut apart have the same `history`.
data Row { reel: Text, along: Int, across: List<Int>, is_reversed: Bool, history: Text }

// The rows run from the core outward. Waste has no name.
data Roll { name: Text, is_reel: Bool, line: Int, unwound: Text = "", rows: List<Row> }
data ReelSize { name: Text, length: Int, width: Int }

// A cell is given by its reel, and by how far along and across that it lay.
type Cell = (Text, Int, Int)

// Its length is the number of rows that its record took in.
data Flaw { name: Text, on: Text, line: Int, length: Int, cells: Set<Cell> }

type Model {
  grid: Grid,
  reels: List<ReelSize> = [],
  rolls: List<Roll> = [],
  flaws: List<Flaw> = [],
}

fn written(micrometres: Int, unit: Str) -> Text {
  (one, places) = if unit == "m" { (1_000_000, 6) } else { (1000, 3) }
  var fraction = (micrometres % one).zero_pad(places)
  while fraction.ends_with("0") { _ = fraction.pop() }
  "{micrometres / one}{if fraction == "" { "" } else { "." }}{fraction}{unit}"
}

// A log may give any distance in either unit.
fn Model.logged_along(self, cells: Int) -> Text {
  written(cells * @grid.along.micrometres, if @grid.are_units_swapped { "mm" } else { "m" })
}

fn Model.logged_across(self, cells: Int) -> Text {
  written(cells * @grid.across.micrometres, if @grid.are_units_swapped { "m" } else { "mm" })
}

fn Model.shown_along(self, cells: Int) -> Text { written(cells * @grid.along.micrometres, "m") }

fn Model.shown_across(self, cells: Int) -> Text { written(cells * @grid.across.micrometres, "mm") }

fn count_from(start: Int, size: Int) -> List<Int> { List.filled_by(size, at => start + at) }

fn Feeds.picks(self) -> List<Pick> { [@first] + @more }

// Takes a step, and returns its record and whether that should be accepted.
fn Model.take_step(edit self, step: Step, line: Int) -> (Text, Bool) {
  name = "P{line}"
  match step {
    :reel(length, is_narrow) => @make_reel(name, 6 + length, if is_narrow { 3 } else { 6 }, line)
    :defect(index, along, length, across, width) => {
      reel = @reels[index % @reels.size]
      (end, edge) = (along + length + 1, across / 2 + width / 2 + 1)
      fits = end <= reel.length and edge <= reel.width
      var flaw = Flaw { name, on: reel.name, line, length: end - along, cells: Set() }
      for row in along..end {
        for column in across / 2..edge { flaw.cells.add((reel.name, row, column)) }
      }

      place = "along {@logged_along(along)}..{@logged_along(end)} "
        + "across {@logged_across(across / 2)}..{@logged_across(edge)}"
      ("defect {name} on {reel.name} {place}", @log_flaw(flaw, fits))
    }
    :found(finding) => @find(finding, line)
    :wind(pick) => {
      (feed, rows) = @unwind([pick], false, line)
      verb = if pick.length == 0 { "rewind" } else { "cut" }
      ("{verb} {feed} into {name}", @keep(name, rows, line))
    }
    :splice(feeds, last) => {
      (listed, rows) = @unwind(feeds.picks() + [last], feeds.is_careful, line)
      ("splice {listed} into {name}", @keep(name, rows, line))
    }
    :slit(feeds, lanes) => @slit(feeds, lanes, line)
    :scrap(pick) => {
      (feed, rows) = @unwind([pick], false, line)
      ("scrap {feed}", @keep("", rows, line))
    }
    :reuse(index) => {
      gone = @rolls.filter(roll => roll.rows.is_empty())
      ("rewind {gone.get(index)?.name else "nothing"} into {name}", false)
    }
  }
}

fn Model.make_reel(edit self, name: Str, length: Int, width: Int, line: Int) -> (Text, Bool) {
  rows = count_from(0, length).map(along => Row {
    reel: name,
    along,
    across: count_from(0, width),
    is_reversed: false,
    history: "",
  })

  @reels.push(ReelSize { name, length, width })
  @rolls.push(Roll { name, is_reel: true, line, rows })
  ("reel {name} length {@logged_along(length)} width {@logged_across(width)}", true)
}

fn Model.log_flaw(edit self, flaw: Flaw, fits: Bool) -> Bool {
  @flaws.push(flaw)
  fits
}

fn Model.live_rolls(self) -> List<Int> {
  count_from(0, @rolls.size).filter(at => @rolls[at].name != "" and @rolls[at].rows.size > 0)
}

// Turns a drawn start and size into the two ends of a range, on paper with this many cells.
fn drawn_range(start: Int, size: Int, cells: Int, is_careful: Bool) -> (Int, Int) {
  first = start % cells
  (first, if is_careful { min(first + 1 + size, cells) } else { first + 1 + size })
}

// Puts a mark on each cell that the finder's finger is on.
fn Model.find(edit self, finding: Finding, line: Int) -> (Text, Bool) {
  live = @live_rolls()
  if live.is_empty() {
    return ("found F on nothing from core 0m..1m across reel", false)
  }

  roll = @rolls[live[live.size - 1 - finding.roll % live.size]]
  name = finding.namesake.map(at => @flaws[at % @flaws.size].name) else "P{line}"
  (length, width) = (roll.rows.size, roll.rows[0].across.size)
  (start, end) = drawn_range(finding.along.0, finding.along.1, length, finding.is_careful)
  edges = finding.across.map(drawn => drawn_range(drawn.0, drawn.1, width, finding.is_careful))
  from = if finding.is_from_core { "core" } else { "outer end" }
  across = edges.map(((near, far)) => "{@logged_across(near)}..{@logged_across(far)}") else "reel"
  record = "found {name} on {roll.name} from {from} {@logged_along(start)}..{@logged_along(end)} "
    + "across {across}"
  if end > length or (edges is some((_, far)) and far > width) { return (record, false) }

  rows = (if finding.is_from_core { roll.rows } else { roll.rows.reversed() })[start..end]
  if edges is none and rows.any(row => row.history != rows[0].history) { return (record, false) }
  var flaw = Flaw { name, on: roll.name, line, length: rows.size, cells: Set() }
  for row in rows {
    reel = @reels.first_where(made => made.name == row.reel) else panic("no such reel")
    columns = edges.map(((near, far)) => copy row.across[near..far]) else count_from(0, reel.width)
    for column in columns { flaw.cells.add((row.reel, row.along, column)) }
  }

  is_taken = @flaws.any(earlier => {
    earlier.name == name and earlier.cells.any(cell => rows.any(row => row.reel == cell.0))
  })

  (record, @log_flaw(flaw, not is_taken))
}

// Returns the feeds as a record gives them, and the rows in the order that they come off, or none
// if that's impossible.
fn Model.unwind(edit self, picks: [Pick], is_careful: Bool, line: Int) -> (Text, List<Row>?) {
  live = @live_rolls()
  if live.is_empty() { return (picks.map(_ => "nothing 1m").join(" + "), none) }

  var feeds = List<Text>(), rows = List<Row>(), is_possible = true
  for at, pick in picks {
    fitting = live.filter(index => @rolls[index].can_follow(rows))
    choices = if is_careful and not fitting.is_empty() { fitting } else { live }
    chosen = choices[choices.size - 1 - pick.roll % choices.size]
    length = if is_careful { min(pick.length, @rolls[chosen].rows.size) } else { pick.length }
    feeds.push(@rolls[chosen].name + if length == 0 { "" } else { " {@logged_along(length)}" })

    edit roll = @rolls[chosen]
    roll.unwound = ", last unwound on line {line}"
    if roll.rows.is_empty() or length > roll.rows.size { is_possible = false }
    count = if length == 0 { roll.rows.size } else { length }
    for _ in 0..count {
      row = roll.rows.pop() else break
      rows.push(Row { ..row, is_reversed: not row.is_reversed, history: "{row.history}/{at}" })
    }
  }

  is_even = rows.all(row => row.across.size == rows[0].across.size)
  (feeds.join(" + "), if is_possible and is_even { some(rows) } else { none })
}

fn Roll.can_follow(self, wound: [Row]) -> Bool {
  not @rows.is_empty() and wound.all(row => row.across.size == @rows[0].across.size)
}

fn Model.keep(edit self, name: Str, wound: List<Row>?, line: Int) -> Bool {
  rows = wound else return false
  @rolls.push(Roll { name, is_reel: false, line, rows })
  true
}

// The lanes' widths as they're logged, with none for the rest.
fn Lanes.widths(self, paper_width: Int) -> List<Int?> {
  var widths = ([@first] + @more).map(strip => 1 + strip.width % 3)
  if @is_careful {
    while widths[..widths.size - 1].sum() >= paper_width { _ = widths.pop() }
    widths[widths.size - 1] = paper_width - widths[..widths.size - 1].sum()
  }

  rest = @rest.map(at => at % widths.size)
  count_from(0, widths.size).map(at => if at == rest { none } else { some(widths[at]) })
}

fn Model.slit(edit self, feeds: Feeds, lanes: Lanes, line: Int) -> (Text, Bool) {
  (listed, wound) = @unwind(feeds.picks(), feeds.is_careful, line)
  rows = wound else []
  paper_width = rows.first()?.across.size else 6
  widths = lanes.widths(paper_width)
  spare = paper_width - widths.sum(width => width else 0)
  fits = wound is not none and if lanes.rest is none { spare == 0 } else { spare > 0 }

  var logged = List<Text>(), edge = 0
  for at, width in widths {
    is_waste = ([lanes.first] + lanes.more)[at].is_waste
    name: Text = if is_waste { "" } else { "P{line}.{at}" }
    size = width.map(cells => @logged_across(cells)) else "rest"
    logged.push("{if is_waste { "waste" } else { name }} {size}")
    if not fits { continue }

    knife = edge + (width else spare)
    _ = @keep(name, rows.map(row => Row { ..row, across: row.across[edge..knife] }), line)
    edge = knife
  }

  ("slit {listed} into {logged.join(", ")}", fits)
}

fn ends_of(cells: [Int]) -> List<Int> {
  [cells.min() else panic("no cells"), (cells.max() else panic("no cells")) + 1]
}

fn Model.range_along(self, rows: [Int]) -> Text {
  ends_of(rows).map(end => @shown_along(end)).join("..")
}

fn Model.range_across(self, columns: [Int]) -> Text {
  ends_of(columns).map(end => @shown_across(end)).join("..")
}

// The row numbers between each splice and the next.
fn Roll.stretches(self) -> List<List<Int>> {
  var stretches = List<List<Int>>()
  for at, row in @rows {
    if at == 0 or row.history != @rows[at - 1].history { stretches.push([]) }
    stretches[stretches.size - 1].push(at)
  }

  stretches
}

fn Model.source_of(self, roll: Roll, stretch: [Int]) -> Text {
  row = roll.rows[stretch[0]]
  "{row.reel} {@range_along(stretch.map(at => roll.rows[at].along))} {@range_across(row.across)}"
}

// The cells of a stretch that show a flaw.
data Sighting { flaw: Flaw, reel: Text, rows: List<Int>, columns: List<Int> }

fn Sighting.is_whole(self) -> Bool { @rows.size * @columns.size == @flaw.cells.size }

fn Flaw.is_on(self, row: Row, column: Int) -> Bool {
  @cells.has((row.reel, row.along, row.across[column]))
}

fn Model.inspect(self, roll: Roll, stretch: [Int]) -> List<Sighting> {
  first = roll.rows[stretch[0]]
  columns = count_from(0, first.across.size)
  @flaws.filter_map(flaw => {
    rows = stretch.filter(at => columns.any(column => flaw.is_on(roll.rows[at], column)))
    if rows.is_empty() { return none }
    marked = columns.filter(column => rows.any(at => flaw.is_on(roll.rows[at], column)))
    some(Sighting { flaw, reel: first.reel, rows, columns: marked })
  })
}

fn Model.place_on(self, roll: Roll, seen: Sighting) -> Text {
  from_outside = @range_along(seen.rows.map(at => roll.rows.size - 1 - at))
  "{@range_along(seen.rows)} {from_outside} {@range_across(seen.columns)}"
}

fn Model.longer_side(self, flaw: Flaw) -> Int {
  width = flaw.cells.size / flaw.length
  max(flaw.length * @grid.along.micrometres, width * @grid.across.micrometres)
}

fn Model.is_speck(self, flaw: Flaw, min_size: Int) -> Bool { @longer_side(flaw) < min_size }

fn Model.describe(self, title: Str, roll: Roll, min_size: Int) -> List<Text> {
  size = "{@shown_along(roll.rows.size)} long, {@shown_across(roll.rows[0].across.size)} wide"
  var lines: List<Text> = [
    "{title} {roll.name}: {size}, made on line {roll.line}{roll.unwound}",
    "stretch from core reel along reel across reel direction",
  ]

  var sightings = List<Sighting>()
  for at, stretch in roll.stretches() {
    direction = if roll.rows[stretch[0]].is_reversed { "reversed" } else { "as made" }
    lines.push("{at + 1} {@range_along(stretch)} {@source_of(roll, stretch)} {direction}")
    sightings.append(@inspect(roll, stretch))
  }

  if sightings.is_empty() { lines.push("no defects") }
  listed = sightings.filter(seen => not @is_speck(seen.flaw, min_size))
  if listed.size > 0 {
    lines.push("defect reel from core from outer end across extent note")
  }

  for seen in listed.sorted_by(each_one => (each_one.rows[0], each_one.columns[0])) {
    place = @place_on(roll, seen)
    lines.push(
      "{seen.flaw.name} {seen.reel} {place} {if seen.is_whole() { "whole" } else { "part" }}"
    )
  }

  specks = @flaws.count(flaw => {
    @is_speck(flaw, min_size) and sightings.any(seen => seen.flaw.line == flaw.line)
  })

  if specks == 1 {
    lines.push("1 speck under {written(min_size, "mm")} not listed")
  }

  if specks > 1 {
    lines.push("{specks} specks under {written(min_size, "mm")} not listed")
  }

  lines
}

fn Model.report_lines(self, min_size: Int = 0) -> List<Text> {
  held = @rolls.filter(roll => roll.rows.size > 0)
  var lines = held
    .filter(roll => not roll.is_reel and roll.name != "")
    .flat_map(roll => @describe("Roll", roll, min_size))
  if lines.is_empty() { lines.push("No finished rolls") }
  for roll in held {
    if roll.is_reel { lines.append(@describe("Left on reel", roll, min_size)) }
  }

  waste = held.filter(roll => roll.name == "")
  if waste.size > 0 {
    lines.append(["Waste", "line reel along reel across reel defects"])
  }

  for roll in waste {
    for stretch in roll.stretches() {
      names = @inspect(roll, stretch)
        .filter(seen => not @is_speck(seen.flaw, min_size))
        .map(seen => seen.flaw.name + if seen.is_whole() { "" } else { " (part)" })
      lines.push("{roll.line} {@source_of(roll, stretch)} {names.join(", ")}".trim_end())
    }
  }

  lines
}

fn Model.trace_lines(self, name: Str) -> List<Text> {
  rolls = @rolls.filter(roll => not roll.is_reel and roll.name != "")
    + @rolls.filter(roll => roll.is_reel)
    + @rolls.filter(roll => roll.name == "")
  var lines = List<Text>()
  for flaw in @flaws.filter(logged => logged.name == name) {
    lines.push("Defect {name} on {flaw.on}, line {flaw.line}")
    lines.push("now on reel along reel across reel from core from outer end across")
    var shown = 0
    for roll in rolls {
      for seen in roll.stretches().flat_map(stretch => @inspect(roll, stretch)) {
        if seen.flaw.line != flaw.line { continue }
        lines.push(@trace_row(roll, seen))
        shown += seen.rows.size * seen.columns.size
      }
    }

    expect shown == flaw.cells.size
  }

  lines
}

fn Model.trace_row(self, roll: Roll, seen: Sighting) -> Text {
  along = @range_along(seen.rows.map(at => roll.rows[at].along))
  across = @range_across(seen.columns.map(at => roll.rows[seen.rows[0]].across[at]))
  if roll.name == "" {
    return "waste, line {roll.line} {seen.reel} {along} {across}"
  }

  kind = if roll.is_reel { "reel" } else { "roll" }
  "{kind} {roll.name} {seen.reel} {along} {across} {@place_on(roll, seen)}"
}

// The program's report or trace without its layout, or else the lines that it rejects.
fn outcome(log: [Text], traced: Str? = none, min_size: Extent? = none) -> List<Text> {
  mill = mill_from(log) catch rejected {
    return rejected.problems.map(problem => "rejected {problem.line}")
  }

  text = match traced {
    some(name) => trace.write(mill, name) else "no such defect"
    none => report.write(mill, min_size)
  }

  text.lines().filter(line => line != "").map(line => line.words().list().join(" "))
}

// Every log begins with two reels and a defect on each, so that even a short one has something to
// do.
const opening: List<Step> = [
  :reel(4, false),
  :reel(2, false),
  :defect(0, 3, 4, 2, 4),
  :defect(1, 5, 1, 0, 7),
]

// Few drawn logs find a defect on a splice, so each is also tried on a roll of several stretches.
const splicing: Step = :splice(
  Feeds {
    first: Pick { roll: 0, length: 3 },
    more: [Pick { roll: 1, length: 4 }],
    is_careful: true,
  },
  Pick { roll: 0, length: 2 },
)

test "the report, the traces and the rejected lines match a model that moves every cell" (
  grid: Grid,
  steps: List<Step>,
  findings: [Finding; 2],
) {
  spliced = if each(false, true) {
    [splicing] + findings.map(finding => Step.found(finding))
  } else {
    []
  }

  var model = Model { grid }, log = List<Text>(), accepted = List<Text>(), rejected = List<Text>()
  for at, step in opening + spliced + steps {
    var next = copy model
    (record, is_accepted) = next.take_step(step, at + 1)
    log.push(record)
    accepted.push(if is_accepted { record } else { "" })
    if is_accepted { model = next } else { rejected.push("rejected {at + 1}") }
  }

  expect outcome(accepted) == model.report_lines()
  for name in Set.of(model.flaws.map(flaw => flaw.name)) {
    expect outcome(accepted, name) == model.trace_lines(name)
  }

  // Each flaw is tried at the largest size that lists it, and at the smallest that doesn't.
  for size in Set.of(model.flaws.map(flaw => model.longer_side(flaw))) {
    for min_size in [size, size + 1] {
      expect outcome(accepted, min_size: Extent(min_size)) == model.report_lines(min_size)
    }
  }

  if not rejected.is_empty() { expect outcome(log) == rejected }
}

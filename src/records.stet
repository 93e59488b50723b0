// Reads one line of the log. README.md gives the syntax.
import unicode
import ./defects { Area }
import ./lengths { Extent, Position, Span, in_metres }
import ./lengths

pub type Record = reel(NewReel) | defect(NewDefect) | found(Finding) | run(Run)

pub data NewReel { name: Text, length: Extent, width: Extent }
pub data NewDefect { name: Text, reel: Text, area: Area, note: Text }

// A defect that's located on a roll, or on what's left of a reel, as that stands now. With no
// `across`, it runs the full width of its original reel.
pub data Finding { name: Text, source: Text, from: End, along: Span, across: Span?, note: Text }

pub type End = core | outer_end

// Every operation is one run of a winder. The feeds are unwound one after another, spliced, and
// wound onto a new core for each lane. So the paper is turned once, however much is done to it.
pub data Run { feeds: List<Feed>, lanes: List<Lane> }
  where feeds.size > 0 and lanes.size > 0 and lanes.count(lane => lane.width is none) <= 1

// With no length, a feed is all that's left on its core.
pub data Feed { name: Text, length: Extent? = none }

// Lanes are listed from the front edge. One with no width takes what the others leave.
pub data Lane { target: Target, width: Extent? = none }

pub type Target = roll(Text) | waste

pub data Malformed { reason: Text }

const punctuation = ascii_set(",+")
const word_ends = ascii_set(" \t,+")

// Returns none for a blank line or a comment.
pub fn parse(line: [u8]) -> Record? {
  // No roll is called waste, however it's capitalised.
  claim if succeeds and result is some(:run(run)) {
    every lane in run.lanes { not is_called_waste(lane.target) }
  }

  text = line.utf8() else fail Malformed { reason: "the line isn't UTF-8" }

  // Names and notes are printed, so they mustn't be able to drive a terminal. Comments are checked
  // too, since a stray carriage return in one may hide a record.
  if text.chars.any(char => char != '\t' and char.is_unsafe_to_print()) {
    fail Malformed { reason: "the line has a control character" }
  }

  // Until a record has begun, any # starts a comment.
  var words = Words { rest: text.trim_start() }
  if words.rest.is_empty() or words.rest.starts_with("#") { return none }
  record = words.record()
  if not words.peek().is_empty() { fail words.expected("the end of the record") }
  record
}

spec fn is_called_waste(target: Target) -> Bool {
  target is :roll(name) and name.bytes.equals_no_case_ascii("waste")
}

// The part of a line that hasn't been read yet.
type Words { rest: Str }

fn Words.record(edit self) -> Record {
  if @accept("reel") { return :reel(@reel()) }
  if @accept("defect") { return :defect(@defect()) }
  if @accept("found") { return :found(@finding()) }
  if @accept("rewind") { return :run(@into_one_roll([Feed { name: @source() }])) }
  if @accept("cut") { return :run(@cut()) }
  if @accept("splice") { return :run(@splice()) }
  if @accept("slit") { return :run(@slit()) }
  if @accept("scrap") { return :run(@scrap()) }

  fail @expected("reel, defect, found, rewind, cut, splice, slit or scrap")
}

fn Words.reel(edit self) -> NewReel {
  name = @name("a name for the reel")
  @require_word("length")
  length = @extent(a_length)
  @require_word("width")
  NewReel { name, length, width: @extent("a width above zero, such as 2400mm") }
}

fn Words.defect(edit self) -> NewDefect {
  name = @name("a name for the defect")
  @require_word("on")
  reel = @name("the name of a reel")
  @require_word("along")
  along = @span()
  @require_word("across")
  area = Area { along, across: @span() }
  NewDefect { name, reel, area, note: @note() }
}

fn Words.finding(edit self) -> Finding {
  name = @name("a name for the defect")
  @require_word("on")
  source = @source()
  @require_word("from")
  from = @end()
  along = @span()
  @require_word("across")
  across = if @accept("reel") { none } else { some(@span()) }
  Finding { name, source, from, along, across, note: @note() }
}

fn Words.end(edit self) -> End {
  if @accept("core") { return :core }
  if not @accept("outer") { fail @expected("'core' or 'outer end'") }
  @require_word("end")
  :outer_end
}

// One comma may set a note off from its record. A note keeps any #, as in "mark from felt #2".
fn Words.note(edit self) -> Text {
  note = @rest.trim().trim_prefix(",").trim_start().replace("\t", " ")
  if has_range(note) {
    fail Malformed { reason: "a note can't hold a range (log each area as its own defect)" }
  }

  @rest = ""
  note
}

// A range in a note wouldn't be tracked, so a roll that got just that paper would look clean.
fn has_range(note: [u8]) -> Bool {
  for at, byte in note {
    if byte.is_digit() and note[..at].ends_with("..") { return true }
  }

  false
}

fn Words.cut(edit self) -> Run {
  name = @source()
  length = @extent(a_length)
  @into_one_roll([Feed { name, length }])
}

fn Words.splice(edit self) -> Run {
  feeds = @feeds()
  if feeds.size < 2 { fail @expected("'+' and another roll to splice on") }
  @into_one_roll(feeds)
}

fn Words.slit(edit self) -> Run {
  feeds = @feeds()
  @require_word("into")
  var lanes: List<Lane> = [@lane()]
  while @accept(",") { lanes.push(@lane()) }
  if lanes.count(lane => lane.width is none) > 1 {
    fail Malformed { reason: "only one lane can take the rest of the width" }
  }

  // allow(slow-guard): it's one pass over one record's lanes.
  Run { feeds, lanes }
}

fn Words.scrap(edit self) -> Run { one_lane([@feed()], :waste) }

fn Words.into_one_roll(edit self, take feeds: List<Feed>) -> Run {
  @require_word("into")
  one_lane(feeds, :roll(@name("a name for the new roll")))
}

fn one_lane(take feeds: List<Feed>, take target: Target) -> Run {
  // allow(slow-guard): there's just one lane to count.
  Run { feeds, lanes: [Lane { target }] }
}

fn Words.feeds(edit self) -> List<Feed> {
  var feeds: List<Feed> = [@feed()]
  while @accept("+") { feeds.push(@feed()) }
  feeds
}

fn Words.feed(edit self) -> Feed {
  name = @source()
  if @peek() is "" | "+" | "into" { return Feed { name } }
  Feed { name, length: @extent(a_length) }
}

fn Words.lane(edit self) -> Lane {
  target: Target = if @accept("waste") {
    :waste
  } else {
    :roll(@name("a new roll's name or 'waste'"))
  }

  if @accept("rest") { return Lane { target } }
  Lane { target, width: @extent("'rest' or a width above zero, such as 2400mm") }
}

fn Words.source(edit self) -> Text { @name("the name of a reel or a roll") }

fn Words.name(edit self, wanted: Str) -> Text {
  word = @peek()
  if word is "" | "," | "+" | "into"
      or word.starts_with("#")
      or word.equals_no_case_ascii("waste") {
    fail @expected(wanted)
  }

  // Such a name would look like another one, or like `waste`, and not be the same.
  if word.chars.any(is_invisible) { fail @expected(wanted) }
  @skip(word)
  word
}

fn is_invisible(char: Char) -> Bool { char.is_space() or unicode.is_default_ignorable(char) }

const a_length = "a length above zero, such as 1200.5m"

fn Words.extent(edit self, wanted: Str) -> Extent {
  word = @peek()
  extent = Extent.of(@distance(word, wanted)) else fail @expected(wanted)
  @skip(word)
  extent
}

fn Words.span(edit self) -> Span {
  wanted = "a range such as 10m..12.5m or 400mm..450mm"
  word = @peek()
  (from, some(to)) = word.cut_text("..") else fail @expected(wanted)
  start = @distance(from, wanted)
  end = @distance(to, wanted)
  if start >= end { fail @expected("a range that ends above its start") }
  @skip(word)
  Span { start, end }
}

// Reads `text`, which is the next word or a part of it.
fn Words.distance(self, text: Str, wanted: Str) -> Position {
  lengths.parse(text) catch unreadable {
    fail match unreadable {
      :not_a_distance => @expected(wanted)
      :too_fine => Malformed { reason: "{text} is finer than a micrometre" }
      :too_large => Malformed { reason: "{text} is over {in_metres(Int.max_value())}" }
    }
  }
}

fn Words.require_word(edit self, word: Str) {
  if not @accept(word) { fail @expected("'{word}'") }
}

fn Words.accept(edit self, word: Str) -> Bool {
  if @peek() != word { return false }
  @skip(word)
  true
}

// The next word or punctuation mark, or "" at the end of the record.
fn Words.peek(self) -> Str {
  text = @rest.trim_start()
  if text.is_empty() or starts_comment(text) { return "" }
  if punctuation.has(text[0]) { return text[..1] }
  text[..text.find_in(word_ends) else text.size]
}

// In a record, a # only starts a comment at the start of a word, and with no digit after it. Or
// else `scrap A#2` or `scrap A #2` would scrap A.
fn starts_comment(text: Str) -> Bool {
  text.starts_with("#") and text.get(1) is not some('0'..='9')
}

// Moves past the word that `peek` has just returned.
fn Words.skip(edit self, word: Str) { @rest = @rest.trim_start()[word.size..] }

fn Words.expected(self, wanted: Str) -> Malformed {
  word = @peek()
  instead = if word.is_empty() { "the record ends" } else { "found '{made_visible(word)}'" }
  Malformed { reason: "expected {wanted}, but {instead}" }
}

fn made_visible(word: Str) -> Text {
  var shown = ""
  for char in word.chars {
    if is_invisible(char) {
      shown.add("<invisible U+{Int(char).hex(4).upper_ascii()}>")
    } else {
      shown.push_char(char)
    }
  }

  shown
}

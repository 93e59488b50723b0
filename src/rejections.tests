// Compares each rejection's whole text with that of a model, which keeps what every accepted line
// did and searches that history for the line to cite. It shares no code with the program.
import ./helpers { problems }

// With so few names, records often clash.
type Name = a | b | c | d
type Metres = Int where 1 <= it <= 4

// With no length, a feed takes all that's left.
data Feed { source: Name, length: Metres? }
type Feeds = List<Feed> where 1 <= it.size <= 3

// A finding covers the metres that are numbered `first` and `last`, and any between them.
data Finding { source: Name, is_from_core: Bool, first: Metres, last: Metres, across: Across }
type Across = reel | fitting | too_wide

type Step =
  | reel(Name, Metres)
  | defect(Name, reel: Name)
  | found(Name, Finding)
  | wind(Feeds, Name)
  | comment
  | garbled

// One metre of paper. Metres that have never been cut apart are equal.
data Metre { reel: Name, feeds: List<Int> = [] }

// The paper is listed from the core.
type Deed = made(is_reel: Bool, paper: List<Metre>) | unwound(length: Int) | marked(defect: Name)
data Event { line: Int, name: Name, deed: Deed }

type History { events: List<Event> = [], never_made: List<(Name, Int)> = [] }

data Refusal { reason: Text }

fn Finding.start(self) -> Int { min(@first, @last) - 1 }

fn Finding.end(self) -> Int { max(@first, @last) }

fn written(step: Step) -> Text {
  match step {
    :reel(name, length) => "reel {name} length {length}m width 1m"
    :defect(name, reel) => "defect {name} on {reel} along 0m..1m across 0m..1m"
    :found(name, finding) => {
      from = if finding.is_from_core { "core" } else { "outer end" }
      across = match finding.across {
        :reel => "reel"
        :fitting => "0m..1m"
        :too_wide => "0m..2m"
      }

      "found {name} on {finding.source} from {from} {finding.start()}m..{finding.end()}m "
        + "across {across}"
    }
    :wind(feeds, name) => {
      listed =
        feeds.map(feed => "{feed.source}" + (feed.length.map(length => " {length}m") else ""))
      "slit {listed.join(" + ")} into {name} rest"
    }
    :comment => "# a comment"
    :garbled => "reel a length"
  }
}

fn History.take_step(edit self, step: Step, line: Int) {
  match step {
    :reel(name, length) => @make(name, :made(true, List.filled(length, Metre { reel: name })), line)
    :defect(name, reel) => @mark(name, reel, line)
    :found(name, finding) => @find(name, finding, line)
    :wind(feeds, name) => {
      var paper = List<Metre>()
      for at, feed in feeds {
        for metre in @unwind(feed, line) {
          paper.push(Metre { ..metre, feeds: metre.feeds + [at] })
        }
      }

      @make(name, :made(false, paper), line)
    }
    :comment => {}
    :garbled => fail Refusal {
      reason: "expected a length above zero, such as 1200.5m, but the record ends",
    }
  }
}

fn History.of(self, name: Name) -> List<Event> { @events.filter(event => event.name == name) }

fn History.make(edit self, name: Name, deed: Deed, line: Int) {
  if @of(name).first() is some(first) {
    fail Refusal { reason: "the name {name} was already given on line {first.line}" }
  }

  @events.push(Event { line, name, deed })
}

fn History.mark(edit self, name: Name, reel: Name, line: Int) {
  past = @of(reel)
  :made(is_reel, _) = past.first()?.deed else fail @unknown("reel", reel)
  if not is_reel {
    fail Refusal {
      reason: "{reel} is a roll, but a defect is located on its original reel (log it with 'found')",
    }
  }

  @take_name(name, [reel], line)
}

fn History.take_name(edit self, name: Name, reels: [Name], line: Int) {
  clash = @events.first_where(event => reels.has(event.name) and event.deed == :marked(name))
  if clash is some(earlier) {
    fail Refusal { reason: "this reel's defect {name} was already logged on line {earlier.line}" }
  }

  for reel in reels {
    @events.push(Event { line, name: reel, deed: :marked(name) })
  }
}

// The paper that a reel or a roll was made with, and how much of it is left.
fn History.stock(self, name: Name) -> (List<Metre>, Int) {
  past = @of(name)
  :made(_, paper) = past.first()?.deed else fail @unknown("reel or roll", name)
  (paper, paper.size - past.sum(event => if event.deed is :unwound(length) { length } else { 0 }))
}

fn History.find(edit self, name: Name, finding: Finding, line: Int) {
  source = finding.source
  (paper, left) = @stock(source)
  if left == 0 and @of(source).last_where(event => event.deed is :unwound(_)) is some(latest) {
    fail Refusal {
      reason: "{source} was used up on line {latest.line}, so log the defect before that line",
    }
  }

  if finding.end() > left or finding.across is :too_wide {
    fail Refusal {
      reason: "the defect doesn't fit on {source}, which is {left}m long and 1000mm wide",
    }
  }

  measured = if finding.is_from_core { copy paper[..left] } else { paper[..left].reversed() }
  marked = measured[finding.start()..finding.end()]
  if finding.across is :reel and marked.any(metre => metre != marked[0]) {
    fail Refusal { reason: "a defect across the reel can't cross a splice" }
  }

  @take_name(name, marked.map(metre => metre.reel), line)
}

// Returns the paper that the feed takes, in the order that it comes off.
fn History.unwind(edit self, feed: Feed, line: Int) -> List<Metre> {
  name = feed.source
  past = @of(name)
  (paper, left) = @stock(name)
  made = paper.size
  asked = feed.length else left
  if past.last_where(event => event.deed is :unwound(_)) is some(latest) {
    if left == 0 {
      fail Refusal { reason: "material used twice: {name} was used up on line {latest.line}" }
    }

    if asked > made {
      fail Refusal { reason: "{name} was only {made}m long to begin with, and has {left}m left" }
    }

    if asked > left {
      fail Refusal {
        reason: "material used twice: {name} has only {left}m left after line {latest.line}",
      }
    }
  }

  if asked > made { fail Refusal { reason: "{name} is only {made}m long" } }
  @events.push(Event { line, name, deed: :unwound(asked) })
  paper[left - asked..left].reversed()
}

fn History.unknown(self, kind: Str, name: Name) -> Refusal {
  cause = @never_made
    .last_where(((missing, _)) => missing == name)
    .map(((_, line)) => " (line {line}, which would have made it, was rejected)")
  Refusal { reason: "unknown {kind} {name}{cause else ""}" }
}

test "every rejected record is listed, with the reason and the lines that its history gives" (
  steps: List<Step>,
) {
  var opening: List<Step> = [:reel(:a, 4), :reel(:b, 4)]

  // Few logs have a splice between two reels by chance, and a defect on it too.
  feeds: Feeds = [Feed { source: :a, length: 2 }, Feed { source: :b, length: 2 }]
  if each(false, true) { opening.push(:wind(feeds, :c)) }
  var history = History {}, log = List<Text>(), expected = List<Text>()
  for at, step in opening + steps {
    line = at + 1
    log.push(written(step))
    var next = copy history
    next.take_step(step, line) catch refusal {
      expected.push("{line}: {refusal.reason}")
      if step is :wind(_, name) { history.never_made.push((name, line)) }
      continue
    }

    history = next
  }

  expect problems(log) == expected
}

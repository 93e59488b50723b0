// Compares each rejection's whole text with that of a model, which keeps what every accepted line
// did and searches that history for the line to cite. It shares no code with the program.
import ./tracer { Tracer }

// With so few names, records often clash.
type Name = a | b | c | d
type Metres = Int where 1 <= it <= 4

// With no length, a feed takes all that's left.
data Feed { source: Name, length: Metres? }
type Feeds = List<Feed> where 1 <= it.size <= 3

type Step = reel(Name, Metres) | defect(Name, reel: Name) | wind(Feeds, Name) | comment | garbled

type Deed = made(is_reel: Bool, length: Int) | unwound(length: Int) | marked(defect: Name)
data Event { line: Int, name: Name, deed: Deed }

type History { events: List<Event> = [], never_made: List<(Name, Int)> = [] }

data Refusal { reason: Text }

fn written(step: Step) -> Text {
  match step {
    :reel(name, length) => "reel {name} length {length}m width 1m"
    :defect(name, reel) => "defect {name} on {reel} along 0m..1m across 0m..1m"
    :wind(feeds, name) => {
      listed =
        feeds.map(feed => "{feed.source}" + (feed.length.map(length => " {length}m") else ""))
      "slit {listed.join(" + ")} into {name} rest"
    }
    :comment => "# a comment"
    :garbled => "reel a length"
  }
}

fn History.take_step(edit self, step: Step, line: Int) {
  match step {
    :reel(name, length) => @make(name, :made(true, length), line)
    :defect(name, reel) => @mark(name, reel, line)
    :wind(feeds, name) => {
      var length = 0
      for feed in feeds { length += @unwind(feed, line) }
      @make(name, :made(false, length), line)
    }
    :comment => {}
    :garbled => fail Refusal {
      reason: "expected a length above zero, such as 1200.5m, but the record ends",
    }
  }
}

fn History.of(self, name: Name) -> List<Event> { @events.filter(event => event.name == name) }

fn History.make(edit self, name: Name, deed: Deed, line: Int) {
  if @of(name).first() is some(first) {
    fail Refusal { reason: "the name {name} was already given on line {first.line}" }
  }

  @events.push(Event { line, name, deed })
}

fn History.mark(edit self, name: Name, reel: Name, line: Int) {
  past = @of(reel)
  :made(is_reel, _) = past.first()?.deed else fail @unknown("reel", reel)
  if not is_reel {
    fail Refusal {
      reason: "{reel} is a roll, but a defect is located on its original reel (log it with 'found')",
    }
  }

  if past.first_where(event => event.deed == :marked(name)) is some(earlier) {
    fail Refusal { reason: "this reel's defect {name} was already logged on line {earlier.line}" }
  }

  @events.push(Event { line, name: reel, deed: :marked(name) })
}

// Returns the length that the feed takes.
fn History.unwind(edit self, feed: Feed, line: Int) -> Int {
  name = feed.source
  past = @of(name)
  :made(_, made) = past.first()?.deed else fail @unknown("reel or roll", name)
  left = made - past.sum(event => if event.deed is :unwound(length) { length } else { 0 })
  asked = feed.length else left
  if past.last_where(event => event.deed is :unwound(_)) is some(latest) {
    if left == 0 {
      fail Refusal { reason: "material used twice: {name} was used up on line {latest.line}" }
    }

    if asked > made {
      fail Refusal { reason: "{name} was only {made}m long to begin with, and has {left}m left" }
    }

    if asked > left {
      fail Refusal {
        reason: "material used twice: {name} has only {left}m left after line {latest.line}",
      }
    }
  }

  if asked > made { fail Refusal { reason: "{name} is only {made}m long" } }
  @events.push(Event { line, name, deed: :unwound(asked) })
  asked
}

fn History.unknown(self, kind: Str, name: Name) -> Refusal {
  cause = @never_made
    .last_where(((missing, _)) => missing == name)
    .map(((_, line)) => " (line {line}, which would have made it, was rejected)")
  Refusal { reason: "unknown {kind} {name}{cause else ""}" }
}

test "every rejected record is listed, with the reason and the lines that its history gives" (
  steps: List<Step>,
) {
  opening: List<Step> = [:reel(:a, 4), :reel(:b, 4)]
  var history = History {}, tracer = Tracer.new(), expected = List<Text>()
  for at, step in opening + steps {
    line = at + 1
    tracer.add_line(written(step))
    var next = copy history
    next.take_step(step, line) catch refusal {
      expected.push("{line}: {refusal.reason}")
      if step is :wind(_, name) { history.never_made.push((name, line)) }
      continue
    }

    history = next
  }

  expect tracer.problems.map(problem => "{problem.line}: {problem.reason}") == expected
}

// Follows a log line by line. It goes on past a rejected record, so that one run finds them all.
import ./mill { Mill }
import ./records { Record }
import ./records
import ./rejections { Rejection }

pub data Problem { line: Int, reason: Text }

pub data RejectedLog { problems: List<Problem> }

pub type LogReader {
  mill: Mill = Mill.new(),
  line: Int = 0,
  pub readonly problems: List<Problem> = [],
  never_made: Map<Text, Int> = Map(),  // The names that rejected records gave, with their lines.
}

pub fn LogReader.new() -> LogReader {
  claim result.line == 0 and result.problems.is_empty() and result.mill.pieces.is_empty()

  LogReader {}
}

pub fn LogReader.add_line(edit self, text: [u8]) {
  claim @line == old @line + 1

  // A line that's rejected is listed once, with its number, and no other line is.
  claim (old @problems).is_prefix_of(@problems)
  claim if records.parse failed _ or Mill.apply failed _ {
    @problems.size == (old @problems).size + 1
      and @problems.last()?.line == @line
      and identical(@mill, old @mill)
  } else {
    @problems == old @problems
  }

  // Each record is applied once, just as it was read.
  claim Mill.apply.calls.size == Int(records.parse(text) returns parsed and parsed is not none)
  claim before Mill.apply(_, record, line) {
    records.parse(text) returns parsed and parsed == record and line == old @line + 1
  }

  // The mill that's kept for the next line has just the change that this line asked for.
  claim if records.parse(text) returns parsed and Mill.apply never failed _ {
    match parsed {
      some(record) => (old @mill).leads_to(record, @mill)
      none => identical(@mill, old @mill)
    }
  }

  @line += 1
  parsed = records.parse(text) catch malformed {
    return @problems.push(Problem { line: @line, reason: malformed.reason })
  }

  record = parsed else return
  @mill.apply(record, @line) catch rejection {
    @problems.push(Problem { line: @line, reason: @explain(rejection) })
    for name in names_given(record) { @never_made[name] = @line }
  }
}

// With a record left out, defects could be shown in the wrong places on rolls that look fine. So
// there's only a mill to report on if every record was accepted.
pub fn LogReader.finish(take self) -> Mill {
  claim succeeds == (old @problems).is_empty()
  claim if succeeds { identical(result, old @mill) }
  claim if fails RejectedLog(rejected) { rejected.problems == old @problems }

  if not @problems.is_empty() { fail RejectedLog { problems: @problems } }
  @mill
}

// Points from a record that only fails because of an earlier one to that one.
fn LogReader.explain(self, rejection: Rejection) -> Text {
  if rejection is :unknown_source(name) | :unknown_reel(name)
      and @never_made.get(name) is some(line) {
    return "{rejection.reason()} (line {line}, which would have made it, was rejected)"
  }

  rejection.reason()
}

fn names_given(record: Record) -> List<Text> {
  match record {
    :reel(reel) => [reel.name]
    :defect(_) | :found(_) => []
    :run(run) =>
      run.lanes.filter_map(lane => if lane.target is :roll(name) { some(name) } else { none })
  }
}

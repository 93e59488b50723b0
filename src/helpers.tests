// What the tests of several modules share.
import ./log_reader { LogReader }
import ./mill { Mill }

// The mill that a log leaves. This fails if any of its records is rejected.
pub fn mill_from_bytes(log: [u8]) -> Mill {
  var reader = LogReader.new()
  for line in log.split('\n') { reader.add_line(line) }
  reader.finish()
}

pub fn mill_from(lines: [Str]) -> Mill { mill_from_bytes(lines.join("\n")) }

// The number of each line that's rejected, with its reason.
pub fn problems(lines: [Str]) -> List<Text> {
  _ = mill_from(lines) catch rejected {
    return rejected.problems.map(problem => "{problem.line}: {problem.reason}")
  }

  []
}

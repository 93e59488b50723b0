// reeltrace [--min-size SIZE] [--trace NAME] [FILE]
//
// Exits with 1 if any record is rejected, 2 if the log can't be read, the arguments are wrong or no
// defect has the name to trace, and 3 if the report or the trace couldn't be written in full.
import cli
import io
import ./log_reader { LogReader, Problem }
import ./mill { Mill }
import ./options { Options, Output, was_size_refused }
import ./records
import ./report
import ./trace

spec fn was_any_rejected() -> Bool { records.parse failed _ or Mill.apply failed _ }

fn main() -> u8 {
  // A report is only printed if the whole log was read, and none of its records was rejected.
  claim before io.write_stdout(_) { read_log returned _ and not was_any_rejected() }
  claim never uses Stdout except [io.write_stdout, cli.read, cli.report]

  // A script can tell from the exit code whether it got a whole report.
  claim cli.read<Options> failed _ or (result == 0) == (io.write_stdout returned _)
  claim if was_any_rejected() { result != 0 }
  claim if was_size_refused() { result == 2 and read_log never called }

  // Unless the command line is refused, `answer` gets the output that it asks for.
  claim cli.read<Options> failed _ or was_size_refused() or answer called
  claim before answer(_, output) {
    any cli.read<Options> returned given { given.asks_for(output) }
  }

  // All the rest is left to `answer`.
  claim every answer returned code { result == code }
  claim never uses read_log except [answer]
  claim never uses reject except [answer]
  claim never uses io.write_stdout except [answer]

  given = cli.read<Options>("reeltrace", reject_repeats: true) catch e { return cli.report(e) }
  output = given.output()
    else return io.report(2, "reeltrace: --min-size needs a distance above zero, such as 5mm")
  answer(given.file, output)
}

// Reads the log, and prints either the output or the rejected lines.
fn answer(file: cli.FileOrDash?, output: Output) -> u8 {
  claim read_log called

  // A log that was read to its end has all of its problems listed.
  claim if was_any_rejected() {
    after read_log(_) returned _ { reject called }
  }

  claim before reject(problems) {
    any read_log(_) returned log { log.problems == problems }
  }

  // A good log gets the output that was asked for, from the mill that it left.
  claim if not was_any_rejected() {
    after read_log(_) returned _ { print called }
  }

  claim before LogReader.finish(reader) {
    any read_log(_) returned log { identical(log, reader) }
  }

  claim before print(printed, mill) {
    printed == output and any LogReader.finish(_) returned left { identical(left, mill) }
  }

  // The printing, and then the exit code, are left to `print`.
  claim every print returned code { result == code }
  claim never uses io.write_stdout except [print]

  reader = read_log(file) catch e { return io.report(2, "reeltrace: {e}") }
  mill = reader.finish() catch rejected { return reject(rejected.problems) }
  print(output, mill)
}

fn read_log(file: cli.FileOrDash?) -> LogReader {
  claim if succeeds { result.problems.is_empty() == not was_any_rejected() }

  var reader = LogReader.new()
  io.reader_or_stdin(file?.path()).each_line(line => {
    // No line is skipped, changed or handed on twice.
    claim LogReader.add_line(text: line) called and LogReader.add_line.calls.size == 1

    reader.add_line(line)
  })

  reader
}

fn reject(problems: [Problem]) -> u8 {
  // Each problem is printed once, in order, and then there's one more line.
  claim io.print_error.calls.size == problems.size + 1
  claim before io.print_error(text) {
    if problems.get(io.print_error.calls.size) is some(problem) {
      text == "line {problem.line}: {problem.reason}"
    }
  }

  for problem in problems { io.print_error("line {problem.line}: {problem.reason}") }
  count = problems.size.with_noun("record", "records")
  io.print_error("reeltrace: {count} rejected, so no report was written")
  1
}

fn print(output: Output, mill: Mill) -> u8 {
  // What's printed is this mill's report or trace, as `output` says.
  claim before report.write(shown, size) { identical(shown, mill) and output == :report(size) }
  claim before trace.write(shown, name) { identical(shown, mill) and output == :trace(name) }
  claim before io.write_stdout(bytes) {
    (any report.write(_, _) returned text { text.bytes == bytes })
      or any trace.write(_, _) returned some(text) { text.bytes == bytes }
  }

  // It's always printed, unless there's no defect to trace.
  claim io.write_stdout called or trace.write returned none
  claim if trace.write returned none { result == 2 }

  text = match output {
    :report(min_size) => report.write(mill, min_size)
    :trace(name) => trace.write(mill, name) else return refuse_unknown_defect(name)
  }

  io.write_stdout(text) catch e {
    return io.report(3, "reeltrace: the report is incomplete: {e}")
  }

  0
}

// The name is given back as it was typed. `io.report` would quote it or cut a long one short, and
// even with `system.unquoted_line` it would escape a tab.
fn refuse_unknown_defect(name: Str) -> u8 {
  io.print_error("reeltrace: no defect is named {name}")
  2
}

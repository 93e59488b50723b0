// reeltrace [--min-size SIZE] [--trace NAME] [FILE]
//
// Exits with 1 if any record is rejected, 2 if the log can't be read, the arguments are wrong or no
// defect has the name to trace, and 3 if the report or the trace couldn't be written in full.
import cli
import io
import ./lengths { Extent }
import ./lengths
import ./mill { Mill }
import ./records
import ./report
import ./log_reader { Problem, LogReader }
import ./trace

// Reads a paper mill's log of slitting and splicing, from FILE or standard input, and prints each
// finished roll's ancestry and defects. The log has one record on each line:
//
//   reel R1 length 9000m width 4100mm
//   defect D1 on R1 along 10m..12.5m across 400mm..450mm any note
//   found F1 on R1 from core 10m..12m across 0mm..50mm any note
//   found F2 on R1 from outer end 3m..4m across reel any note
//   slit R1 5000m into waste 100mm, A 2000mm, B rest
//   cut A 1200m into C
//   splice A + B 300m into D
//   rewind D into E
//   scrap E 20m
data Options {
  file: cli.FileOrDash?,
  min_size: cli.AnyText?,  // only count defects under this size, such as 5mm, both along and across
  trace: Text?,            // in place of the report, print where each defect of that name is
}

Options is cli.Cli {
  file as "FILE", min_size as "--min-size SIZE", trace as "--trace NAME"
}

fn parse_size(text: Str) -> Extent? {
  Extent.of(lengths.parse(text) catch _ { return none })
}

spec fn was_size_refused() -> Bool { parse_size returned none }

spec fn was_any_rejected() -> Bool { records.parse failed _ or Mill.apply failed _ }

fn read_log(file: cli.FileOrDash?) -> LogReader {
  claim if succeeds { result.problems.is_empty() == not was_any_rejected() }

  var reader = LogReader.new()
  io.reader_or_stdin(file?.path()).each_line(line => {
    // No line is skipped, changed or handed on twice.
    claim LogReader.add_line(text: line) called and LogReader.add_line.calls.size == 1

    reader.add_line(line)
  })

  reader
}

fn reject(problems: [Problem]) -> u8 {
  // Each problem is printed once, in order, and then there's one more line.
  claim io.print_error.calls.size == problems.size + 1
  claim before io.print_error(text) {
    if problems.get(io.print_error.calls.size) is some(problem) {
      text == "line {problem.line}: {problem.reason}"
    }
  }

  for problem in problems { io.print_error("line {problem.line}: {problem.reason}") }
  count = problems.size.with_noun("record", "records")
  io.print_error("reeltrace: {count} rejected, so no report was written")
  1
}

fn main() -> u8 {
  // A report is only printed if the whole log was read, and none of its records was rejected.
  claim before io.write_stdout(_) { read_log returned _ and not was_any_rejected() }
  claim never uses Stdout except [io.write_stdout, cli.read, cli.report]
  claim if was_any_rejected() { result != 0 }

  // Unless the command line is refused, the log is read, and a good one gets its report, or its
  // trace if there's a defect to trace.
  claim cli.read<Options> failed _ or was_size_refused() or read_log called
  claim if not was_any_rejected() {
    after read_log(_) returned _ { io.write_stdout called or trace.write returned none }
  }

  // A log that was read to its end has all of its problems listed.
  claim if was_any_rejected() {
    after read_log(_) returned _ { reject called }
  }

  claim before reject(problems) {
    any read_log(_) returned log { log.problems == problems }
  }

  // What's printed is the report on the mill that the log left, or the trace that was asked for.
  claim before LogReader.finish(reader) {
    any read_log(_) returned log { identical(log, reader) }
  }

  claim before report.write(mill, _) {
    any LogReader.finish(_) returned left { identical(left, mill) }
  }

  claim before trace.write(mill, name) {
    (any LogReader.finish(_) returned left { identical(left, mill) })
      and any cli.read<Options> returned options { options.trace == name }
  }

  claim before report.write(_, _) {
    any cli.read<Options> returned options { options.trace is none }
  }

  // The report gets the size that was asked for, and none if none was.
  claim before report.write(_, size) {
    any cli.read<Options> returned options {
      match options.min_size {
        some(given) => size is not none and parse_size(given.text()) == size
        none => size is none
      }
    }
  }

  claim before io.write_stdout(bytes) {
    (any report.write(_, _) returned text { text.bytes == bytes })
      or any trace.write(_, _) returned traced { traced is some(text) and text.bytes == bytes }
  }

  claim if trace.write returned none { result == 2 }
  claim if was_size_refused() { result == 2 and read_log never called }

  // A script can tell from the exit code whether it got a whole report.
  claim cli.read<Options> failed _ or (result == 0) == (io.write_stdout returned _)

  options = cli.read<Options>("reeltrace", reject_repeats: true) catch e { return cli.report(e) }
  var min_size: Extent? = none
  if options.min_size is some(given) {
    min_size = parse_size(given.text())
      else return io.report(2, "reeltrace: --min-size needs a distance above zero, such as 5mm")
  }

  reader = read_log(options.file) catch e { return io.report(2, "reeltrace: {e}") }
  mill = reader.finish() catch rejected { return reject(rejected.problems) }
  text = match options.trace {
    none => report.write(mill, min_size)
    some(name) => trace.write(mill, name) else {
      io.print_error("reeltrace: no defect is named {name}")
      return 2
    }
  }

  io.write_stdout(text) catch e {
    return io.report(3, "reeltrace: the report is incomplete: {e}")
  }

  0
}

// The command line, and the output that it asks for.
import cli
import ./lengths { Extent }
import ./lengths

// Reads a paper mill's log of slitting and splicing, from FILE or standard input, and prints each
// finished roll's ancestry and defects. The log has one record on each line:
//
//   reel R1 length 9000m width 4100mm
//   defect D1 on R1 along 10m..12.5m across 400mm..450mm any note
//   found F1 on R1 from core 10m..12m across 0mm..50mm any note
//   found F2 on R1 from outer end 3m..4m across reel any note
//   slit R1 5000m into waste 100mm, A 2000mm, B rest
//   cut A 1200m into C
//   splice A + B 300m into D
//   rewind D into E
//   scrap E 20m
pub data Options {
  file: cli.FileOrDash?,
  min_size: cli.AnyText?,  // only count defects under this size, such as 5mm, both along and across
  trace: Text?,            // in place of the report, print where each defect of that name is
}

// The comments on `Options` are the text of --help.
//
// A `cli.AnyText` takes the next argument even if it begins with a dash, so that `--min-size -x`
// is refused in the same words as any other bad size. A Text doesn't, so that `--trace` with its
// name forgotten can't take the next option for one.
Options is cli.Cli {
  file as "FILE", min_size as "--min-size SIZE", trace as "--trace NAME"
}

fn parse_size(text: Str) -> Extent? {
  Extent.of(lengths.parse(text) catch _ { return none })
}

pub spec fn was_size_refused() -> Bool { parse_size returned none }

pub type Output = report(min_size: Extent?) | trace(name: Text)

// Whether this is the trace of the name that was given, or with no name, the report. That has the
// size that was given, and none if none was.
pub spec fn Options.asks_for(self, output: Output) -> Bool {
  match output {
    :trace(name) => @trace == name
    :report(size) => @trace is none and match @min_size {
      some(given) => size is not none and parse_size(given.text()) == size
      none => size is none
    }
  }
}

// Returns none if the size is refused. It's checked even for a trace, which doesn't use it.
pub fn Options.output(self) -> Output? {
  claim (result is none) == was_size_refused()
  claim if result is some(output) { @asks_for(output) }

  min_size = if @min_size is some(given) { some(try parse_size(given.text())) } else { none }
  if @trace is some(name) { :trace(name) } else { :report(min_size) }
}

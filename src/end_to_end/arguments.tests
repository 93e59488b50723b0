// The command line: its help, and the arguments that are refused.
import server/scenarios { CommandResult }
import ../main { reeltrace }

with scenarios

test "a missing file or a wrong argument exits with 2" {
  expect reeltrace("x")
    == CommandResult { exit_code: 2, stderr: "reeltrace: \"x\": no such file or folder\n" }
  expect reeltrace("shift.log shift.log").exit_code == 2
  expect reeltrace("shift.log --trace").exit_code == 2
  expect reeltrace("--help").stdout.starts_with("usage: reeltrace [options] [FILE]")
}

test "the help lists --min-size" {
  expect reeltrace("--help").stdout.contains("\n  --min-size SIZE ")
}

test "a size that isn't a distance above zero is refused before the log is read" {
  stderr = "reeltrace: --min-size needs a distance above zero, such as 5mm\n"
  refusal = CommandResult { exit_code: 2, stderr }
  expect reeltrace("--min-size 5", "reel R1 length 100m width 1000mm\n") == refusal
  expect reeltrace("--min-size 0mm", "scrap A\n") == refusal
  expect reeltrace("--min-size= missing.log") == refusal
  expect reeltrace("--min-size 0m --trace D1 shift.log") == refusal
  for size in ["-5mm", "-x", "5cm", "5MM", ".5mm", "1mm..2mm", "5.0001mm", "9223372036855m"] {
    expect reeltrace("--min-size {size} shift.log") == refusal
  }
}

fn given_twice(option: Str) -> CommandResult {
  CommandResult { exit_code: 2, stderr: "reeltrace: {option} was given twice (see --help)\n" }
}

test "a second trace is refused, and doesn't replace the first" {
  input = """
    reel R length 100m width 1000mm
    defect P on R along 1m..2m across 0mm..1mm
    defect X on R along 1m..2m across 500mm..501mm
    slit R into A 400mm, B rest

    """
  expect reeltrace("--trace P --trace X", input) == given_twice("--trace")
}

test "a second size is refused before the log is read" {
  expect reeltrace("--min-size=5mm --trace P --min-size 5mm", "scrap A\n")
    == given_twice("--min-size")
}

test "a repeated option is refused however it's written, and whatever its values" {
  (option, values) = each(("--trace", ["D1", "D2", "D9"]), ("--min-size", ["5mm", "1m", "-x"]))
  uses = values.flat_map(value => [" ", "="].map(joint => "{option}{joint}{value}"))
  between = each("", "shift.log", "missing.log")
  for first in uses {
    for second in uses {
      expect reeltrace("{first} {between} {second}") == given_twice(option)
    }
  }
}

test "an option isn't taken for a forgotten name to trace" {
  stderr = "reeltrace: --trace needs a value after it, and a value that starts with a dash has to "
    + "be joined to it (see --help)\n"
  expect reeltrace("--trace --min-size=5mm shift.log") == CommandResult { exit_code: 2, stderr }
}

// These tests run the real main on a simulated machine.
import server/scenarios { CommandResult, run_command }

const shift_log: Str = embed "../examples/shift.log"
const shift_report: Str = embed "../examples/shift.txt"

fn with_tool(scene: fn()) {
  scenarios.run(main, autostart: false, files: [("shift.log", shift_log)], scene)
}

test "the log comes from a file or from standard input" with scenarios {
  with_tool(() => {
    expect run_command("shift.log") == CommandResult { stdout: shift_report }
    expect run_command("", input: shift_log) == CommandResult { stdout: shift_report }
    expect run_command("-", input: shift_log) == CommandResult { stdout: shift_report }
  })
}

test "a log that was saved on Windows reads the same" with scenarios {
  input = "\u{feff}" + shift_log.trim_end().replace("\n", "\r\n")
  with_tool(() => {
    expect run_command("", input: input) == CommandResult { stdout: shift_report }
  })
}

test "rejected records are listed in place of the report" with scenarios {
  input = shift_log + "cut R1 5m into F\ndefect D3 on R3 along 0m..1m across 0mm..1mm\n"
  stderr = """
    line 14: material used twice: R1 was used up on line 9
    line 15: unknown reel R3
    reeltrace: 2 records rejected, so no report was written

    """
  with_tool(() => {
    expect run_command("", input: input) == CommandResult { exit_code: 1, stderr }
  })
}

test "a missing file or a wrong argument exits with 2" with scenarios {
  with_tool(() => {
    expect run_command("x")
      == CommandResult { exit_code: 2, stderr: "reeltrace: \"x\": no such file or folder\n" }
    expect run_command("shift.log shift.log").exit_code == 2
    expect run_command("--help").stdout.starts_with("usage: reeltrace [FILE]")
  })
}

test "a damaged log gives a report or a rejection, and never a crash" (
  position: u16,
  new_byte: u8?,
) {
  var log = copy shift_log.bytes
  at = Int(position) % log.size
  if new_byte is some(byte) { log[at] = byte } else { _ = log.remove(at) }

  var tracer = Tracer.new()
  for line in log.split('\n') { tracer.add_line(line) }
  mill = tracer.finish() catch rejected {
    expect not rejected.problems.is_empty()
    return
  }

  expect report.write(mill).starts_with("Roll ")
}

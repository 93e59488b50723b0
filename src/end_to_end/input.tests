// Where the log comes from, and the forms that its bytes may take.
import server/scenarios { CommandResult }
import ../helpers { mill_from_bytes }
import ../main { reeltrace, shift_log, shift_report }
import ../report

with scenarios

test "the log comes from a file or from standard input" {
  expect reeltrace("shift.log") == CommandResult { stdout: shift_report }
  expect reeltrace("", input: shift_log) == CommandResult { stdout: shift_report }
  expect reeltrace("-", input: shift_log) == CommandResult { stdout: shift_report }
}

test "a log that was saved on Windows reads the same" {
  input = "\u{feff}" + shift_log.trim_end().replace("\n", "\r\n")
  expect reeltrace("", input) == CommandResult { stdout: shift_report }
}

test "a damaged log gives a report or a rejection, and never a crash" (
  position: u16,
  new_byte: u8?,
) {
  var log = copy shift_log.bytes
  at = Int(position) % log.size
  if new_byte is some(byte) { log[at] = byte } else { _ = log.remove(at) }

  mill = mill_from_bytes(log) catch rejected {
    expect not rejected.problems.is_empty()
    return
  }

  expect report.write(mill).starts_with("Roll ")
}

test "a file whose paper is all scrapped gives a report of just the waste" {
  log = """
    reel R length 100m width 1000mm
    scrap R 30m
    scrap R
    defect D on R along 69m..71m across 0mm..5mm

    """
  stdout = """
    No finished rolls

    Waste
      line  reel  along reel  across reel  defects
      2     R     70m..100m   0mm..1000mm  D (part)
      3     R     0m..70m     0mm..1000mm  D (part)

    """
  expect reeltrace("night.log", file: ("night.log", log)) == CommandResult { stdout }
}

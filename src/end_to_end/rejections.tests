// How rejected records are listed.
import server/scenarios { CommandResult }
import ../main { reeltrace, shift_log }

with scenarios

test "rejected records are listed in place of the report" {
  input = shift_log + "cut R1 5m into F\ndefect D3 on R3 along 0m..1m across 0mm..1mm\n"
  stderr = """
    line 14: material used twice: R1 was used up on line 9
    line 15: unknown reel R3
    reeltrace: 2 records rejected, so no report was written

    """
  expect reeltrace("", input) == CommandResult { exit_code: 1, stderr }
}

test "a third rejected record is listed too" {
  stderr = """
    line 1: unknown reel or roll A
    line 2: unknown reel or roll B
    line 3: unknown reel or roll C
    reeltrace: 3 records rejected, so no report was written

    """
  expect reeltrace("", "scrap A\nscrap B\nscrap C\n") == CommandResult { exit_code: 1, stderr }
}

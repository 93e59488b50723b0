// How rejected records are listed.
import server/scenarios { CommandResult }
import ../main { reeltrace, rejection_of_one, shift_log }

with scenarios

test "rejected records are listed in place of the report" {
  input = shift_log + "cut R1 5m into F\ndefect D3 on R3 along 0m..1m across 0mm..1mm\n"
  stderr = """
    line 14: material used twice: R1 was used up on line 9
    line 15: unknown reel R3
    reeltrace: 2 records rejected, so no report was written

    """
  expect reeltrace("", input) == CommandResult { exit_code: 1, stderr }
}

test "a third rejected record is listed too" {
  stderr = """
    line 1: unknown reel or roll A
    line 2: unknown reel or roll B
    line 3: unknown reel or roll C
    reeltrace: 3 records rejected, so no report was written

    """
  expect reeltrace("", "scrap A\nscrap B\nscrap C\n") == CommandResult { exit_code: 1, stderr }
}

test "a defect on a roll that was never made points to the rejected line" {
  input = """
    reel R length 100m width 1000mm
    cut R 200m into A
    defect D on A along 1m..2m across 0mm..5mm

    """
  stderr = """
    line 2: R is only 100m long
    line 3: unknown reel A (line 2, which would have made it, was rejected)
    reeltrace: 2 records rejected, so no report was written

    """
  expect reeltrace("", input) == CommandResult { exit_code: 1, stderr }
}

test "widths that differ by a micrometre can't be spliced" {
  input = """
    reel R length 100m width 1000mm
    reel S length 50m width 999.999mm
    splice R + S into A

    """
  expect reeltrace("", input) == rejection_of_one(
    "line 3: S is 999.999mm wide, so it can't be spliced to paper that's 1000mm wide"
  )
}

test "a distance that's too fine is rejected, and not rounded" {
  input = """
    reel R length 100m width 1000mm
    cut R 33.3333333m into A

    """
  expect reeltrace("", input) == rejection_of_one("line 2: 33.3333333m is finer than a micrometre")
}

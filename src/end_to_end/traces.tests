// What --trace prints.
import server/scenarios { CommandResult }
import ../main { reeltrace }

with scenarios

test "a trace shows a defect across the reel on the paper that lay beside it" {
  input = """
    reel R1 length 100m width 1000mm
    slit R1 60m into waste 100mm, A 400mm, B rest
    rewind B into C
    found F2 on A from outer end 3m..5m across reel wrinkle
    cut C 56m into D
    """
  stdout = """
    Defect F2 on A, line 4: wrinkle
      now on         reel  along reel  across reel    from core  from outer end  across
      roll A         R1    43m..45m    100mm..500mm   55m..57m   3m..5m          0mm..400mm
      roll C         R1    43m..44m    500mm..1000mm  3m..4m     0m..1m          0mm..500mm
      roll D         R1    44m..45m    500mm..1000mm  55m..56m   0m..1m          0mm..500mm
      waste, line 2  R1    43m..45m    0mm..100mm

    """
  expect reeltrace("--trace F2", input) == CommandResult { stdout }
}

test "a trace has a section for each defect of that name" {
  input = """
    reel R1 length 100m width 1000mm
    reel R2 length 50m width 1000mm
    reel R3 length 80m width 1000mm
    defect D1 on R3 along 69m..71m across 0mm..10mm
    splice R1 + R2 into A
    found D1 on A from core 99m..102m across 300mm..500mm crease
    cut R3 10m into B
    """
  stdout = """
    Defect D1 on R3, line 4
      now on   reel  along reel  across reel  from core  from outer end  across
      roll B   R3    70m..71m    0mm..10mm    9m..10m    0m..1m          0mm..10mm
      reel R3  R3    69m..70m    0mm..10mm    69m..70m   0m..1m          0mm..10mm

    Defect D1 on A, line 6: crease
      now on  reel  along reel  across reel   from core   from outer end  across
      roll A  R1    0m..1m      300mm..500mm  99m..100m   50m..51m        300mm..500mm
      roll A  R2    48m..50m    300mm..500mm  100m..102m  48m..50m        300mm..500mm

    """
  expect reeltrace("--trace D1", input) == CommandResult { stdout }
}

test "tracing a name that no defect has exits with 2" {
  input = """
    reel R1 length 100m width 1000mm
    found F1 on R1 from outer end 0m..1m across 0mm..5mm
    """
  expect reeltrace("--trace F9", input)
    == CommandResult { exit_code: 2, stderr: "reeltrace: no defect is named F9\n" }
}

test "any name that a defect can have is traced, or else given back as it is" {
  name = each("D#1", "-x", "é=1", "reel")
  input = "reel R length 5m width 1m\nfound {name} on R from core 1m..2m across reel\n"
  expect reeltrace("--trace={name}", input).stdout.lines().first() == "Defect {name} on R, line 2"
  expect reeltrace("shift.log --trace={name}")
    == CommandResult { exit_code: 2, stderr: "reeltrace: no defect is named {name}\n" }
}

test "a name that looks like a negative number is traced" {
  input = """
    reel R length 100m width 1000mm
    defect -1 on R along 60m..70m across 300mm..400mm
    slit R 40m into A 400mm, B rest

    """
  stdout = """
    Defect -1 on R, line 2
      now on  reel  along reel  across reel   from core  from outer end  across
      roll A  R     60m..70m    300mm..400mm  30m..40m   0m..10m         300mm..400mm

    """
  expect reeltrace("--trace=-1 -", input) == CommandResult { stdout }
}

test "an unknown name is neither quoted, escaped nor cut short" {
  name: Text = each("two words", "a\ttab", "D".repeat(2000))
  expect reeltrace("--trace '{name}' shift.log")
    == CommandResult { exit_code: 2, stderr: "reeltrace: no defect is named {name}\n" }
}

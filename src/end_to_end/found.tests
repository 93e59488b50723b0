// Defects that are found on a roll.
import server/scenarios { CommandResult }
import ../main { reeltrace, rejection_of_one }

with scenarios

test "a found defect follows its paper through a later rewind" {
  input = """
    reel R1 length 100m width 1000mm
    slit R1 60m into waste 100mm, A 400mm, B rest
    scrap B 10m
    found F1 on B from outer end 3m..4.5m across 20mm..50mm hole
    rewind B into C
    """
  stdout = """
    Roll A: 60m long, 400mm wide, made on line 2
      stretch  from core  reel  along reel  across reel   direction
      1        0m..60m    R1    40m..100m   100mm..500mm  reversed
      no defects

    Roll C: 50m long, 500mm wide, made on line 5
      stretch  from core  reel  along reel  across reel    direction
      1        0m..50m    R1    50m..100m   500mm..1000mm  as made
      defect  reel  from core  from outer end  across      extent  note
      F1      R1    3m..4.5m   45.5m..47m      20mm..50mm  whole   hole

    Left on reel R1: 40m long, 1000mm wide, made on line 1, last unwound on line 2
      stretch  from core  reel  along reel  across reel  direction
      1        0m..40m    R1    0m..40m     0mm..1000mm  as made
      no defects

    Waste
      line  reel  along reel  across reel    defects
      2     R1    40m..100m   0mm..100mm
      3     R1    40m..50m    500mm..1000mm

    """
  expect reeltrace("", input) == CommandResult { stdout }
}

test "a defect that's found across a splice is a part on each side of it" {
  input = """
    reel R1 length 100m width 1000mm
    reel R2 length 50m width 1000mm
    splice R1 + R2 into A
    found F1 on A from core 99m..102m across 300mm..500mm bad splice
    slit A into B 400mm, waste rest
    """
  stdout = """
    Roll B: 150m long, 400mm wide, made on line 5
      stretch  from core  reel  along reel  across reel  direction
      1        0m..50m    R2    0m..50m     0mm..400mm   as made
      2        50m..150m  R1    0m..100m    0mm..400mm   as made
      defect  reel  from core  from outer end  across        extent  note
      F1      R2    48m..50m   100m..102m      300mm..400mm  part    bad splice
      F1      R1    50m..51m   99m..100m       300mm..400mm  part    bad splice

    Waste
      line  reel  along reel  across reel    defects
      5     R2    0m..50m     400mm..1000mm  F1 (part)
      5     R1    0m..100m    400mm..1000mm  F1 (part)

    """
  expect reeltrace("", input) == CommandResult { stdout }
}

test "a defect can't be found on a roll that's used up" {
  input = """
    reel R1 length 100m width 1000mm
    rewind R1 into A
    rewind A into B
    found F1 on A from core 1m..2m across 0mm..5mm
    """
  expect reeltrace("", input)
    == rejection_of_one("line 4: A was used up on line 3, so log the defect before that line")
}

test "a defect across the reel may touch a splice, but not cross it" {
  input = """
    reel R1 length 100m width 1000mm
    cut R1 30m into A
    cut R1 20m into B
    splice A + B into C
    found F1 on C from core 29m..30m across reel
    found F2 on C from core 29m..31m across reel
    """
  expect reeltrace("", input)
    == rejection_of_one("line 6: a defect across the reel can't cross a splice")
}

test "a found defect's name cites its earliest clash, even under --trace" {
  input = """
    reel R1 length 100m width 1000mm
    reel R2 length 50m width 1000mm
    defect F1 on R2 along 1m..2m across 0mm..5mm
    defect F1 on R1 along 1m..2m across 0mm..5mm
    splice R1 + R2 into A
    found F1 on A from core 99m..102m across 300mm..500mm
    """
  expect reeltrace("--trace F1", input)
    == rejection_of_one("line 6: this reel's defect F1 was already logged on line 3")
}

// What --min-size leaves out, and what it leaves alone.
import server/scenarios { CommandResult }
import ../main { reeltrace, rejection_of_one }

with scenarios

test "a speck is under the size both along and across" {
  input = """
    reel R1 length 100m width 1000mm
    defect CAMERA-0001 on R1 along 10m..10.004999m across 100mm..104.999mm pinhole
    defect D2 on R1 along 20m..20.005m across 100mm..101mm
    defect D3 on R1 along 30m..30.001m across 100mm..105mm
    defect D4 on R1 along 40m..70m across 200mm..200.5mm streak
    defect D5 on R1 along 80m..80.001m across 0mm..1mm dirt
    rewind R1 into A

    """
  stdout = """
    Roll A: 100m long, 1000mm wide, made on line 7
      stretch  from core  reel  along reel  across reel  direction
      1        0m..100m   R1    0m..100m    0mm..1000mm  reversed
      defect  reel  from core     from outer end  across          extent  note
      D4      R1    30m..60m      40m..70m        200mm..200.5mm  whole   streak
      D3      R1    69.999m..70m  30m..30.001m    100mm..105mm    whole
      D2      R1    79.995m..80m  20m..20.005m    100mm..101mm    whole
      2 specks under 5mm not listed

    """
  expect reeltrace("--min-size 5mm", input) == CommandResult { stdout }
}

test "each section counts its own specks, and gives the size in mm" {
  input = """
    reel R1 length 100m width 1000mm
    defect D1 on R1 along 90m..90.002m across 10mm..12mm pinhole
    defect D2 on R1 along 5m..5.001m across 10mm..11mm
    defect D3 on R1 along 6m..6.003m across 10mm..11mm dirt
    slit R1 60m into A 400mm, B rest

    """
  stdout = """
    Roll A: 60m long, 400mm wide, made on line 5
      stretch  from core  reel  along reel  across reel  direction
      1        0m..60m    R1    40m..100m   0mm..400mm   reversed
      1 speck under 2.5mm not listed

    Roll B: 60m long, 600mm wide, made on line 5
      stretch  from core  reel  along reel  across reel    direction
      1        0m..60m    R1    40m..100m   400mm..1000mm  reversed
      no defects

    Left on reel R1: 40m long, 1000mm wide, made on line 1, last unwound on line 5
      stretch  from core  reel  along reel  across reel  direction
      1        0m..40m    R1    0m..40m     0mm..1000mm  as made
      defect  reel  from core   from outer end  across      extent  note
      D3      R1    6m..6.003m  33.997m..34m    10mm..11mm  whole   dirt
      1 speck under 2.5mm not listed

    """
  expect reeltrace("--min-size 0.0025m", input) == CommandResult { stdout }
}

test "the waste table keeps its rows, and neither names nor counts specks" {
  input = """
    reel R1 length 100m width 1000mm
    defect D1 on R1 along 10m..10.002m across 10mm..12mm
    defect D2 on R1 along 20m..21m across 0mm..30mm edge crack
    defect D3 on R1 along 3m..3.001m across 500mm..501mm
    slit R1 into waste 100mm, A rest
    scrap A 10m

    """
  stdout = """
    Roll A: 90m long, 900mm wide, made on line 5, last unwound on line 6
      stretch  from core  reel  along reel  across reel    direction
      1        0m..90m    R1    10m..100m   100mm..1000mm  reversed
      no defects

    Waste
      line  reel  along reel  across reel    defects
      5     R1    0m..100m    0mm..100mm     D2
      6     R1    0m..10m     100mm..1000mm

    """
  expect reeltrace("--min-size 5mm", input) == CommandResult { stdout }
}

test "specks are counted whichever record logged them, even if they share a name" {
  input = """
    reel R1 length 100m width 1000mm
    reel R2 length 50m width 1000mm
    defect D1 on R1 along 10m..10.002m across 10mm..12mm
    defect D1 on R2 along 10m..10.002m across 10mm..12mm
    splice R1 + R2 into A
    found F1 on A from outer end 3m..3.004m across 20mm..24mm pinhole
    found F2 on A from core 7m..7.001m across reel crease

    """
  stdout = """
    Roll A: 150m long, 1000mm wide, made on line 5
      stretch  from core   reel  along reel  across reel  direction
      1        0m..100m    R1    0m..100m    0mm..1000mm  reversed
      2        100m..150m  R2    0m..50m     0mm..1000mm  reversed
      defect  reel  from core   from outer end  across       extent  note
      F2      R1    7m..7.001m  142.999m..143m  0mm..1000mm  whole   crease
      3 specks under 5mm not listed

    """
  expect reeltrace("--min-size 5mm", input) == CommandResult { stdout }
}

test "a speck is traced like any other defect" {
  input = """
    reel R1 length 100m width 1000mm
    defect D1 on R1 along 10m..10.002m across 10mm..12mm pinhole
    rewind R1 into A

    """
  stdout = """
    Defect D1 on R1, line 2: pinhole
      now on  reel  along reel    across reel  from core     from outer end  across
      roll A  R1    10m..10.002m  10mm..12mm   89.998m..90m  10m..10.002m    10mm..12mm

    """
  expect reeltrace("--min-size 5mm --trace D1", input) == CommandResult { stdout }
}

test "a speck's record is rejected like any other" {
  input = """
    reel R1 length 100m width 1000mm
    defect D1 on R1 along 10m..10.002m across 10mm..12mm
    defect D1 on R1 along 20m..20.002m across 10mm..12mm

    """
  expect reeltrace("--min-size 5mm", input)
    == rejection_of_one("line 3: this reel's defect D1 was already logged on line 2")
}

test "a speck on a splice is counted once, and a sliver of a larger defect is listed" {
  input = """
    reel R length 100m width 1000mm
    reel S length 50m width 1000mm
    defect BIG on R along 95m..95.002m across 390mm..401mm slime
    defect DOT on R along 89.999m..90.001m across 10mm..12mm
    slit R 10m + S + R into A 400mm, B rest

    """
  stdout = """
    Roll A: 150m long, 400mm wide, made on line 5
      stretch  from core  reel  along reel  across reel  direction
      1        0m..10m    R     90m..100m   0mm..400mm   reversed
      2        10m..60m   S     0m..50m     0mm..400mm   reversed
      3        60m..150m  R     0m..90m     0mm..400mm   reversed
      defect  reel  from core   from outer end  across        extent  note
      BIG     R     4.998m..5m  145m..145.002m  390mm..400mm  part    slime
      1 speck under 5mm not listed

    Roll B: 150m long, 600mm wide, made on line 5
      stretch  from core  reel  along reel  across reel    direction
      1        0m..10m    R     90m..100m   400mm..1000mm  reversed
      2        10m..60m   S     0m..50m     400mm..1000mm  reversed
      3        60m..150m  R     0m..90m     400mm..1000mm  reversed
      defect  reel  from core   from outer end  across    extent  note
      BIG     R     4.998m..5m  145m..145.002m  0mm..1mm  part    slime

    """
  expect reeltrace("--min-size 5mm", input) == CommandResult { stdout }
}

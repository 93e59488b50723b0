// What a defect's note may hold, and how it's shown.
import server/scenarios { CommandResult }
import ../main { reeltrace, rejection_of_one }

with scenarios

test "a defect's second place isn't passed over as a note" {
  after_area = each(", 500mm..600mm", " felt #2 mark (also at 500..600mm)")
  input = """
    reel R length 100m width 1000mm
    defect D on R along 1m..2m across 0mm..1mm{after_area}
    slit R into A 400mm, B rest

    """
  expect reeltrace("", input)
    == rejection_of_one("line 2: a note can't hold a range (log each area as its own defect)")
}

test "what only comes close to a range or to waste is accepted" {
  input = """
    reel R length 100m width 1000mm
    defect D on R along 1m..2m across 0mm..1mm fades out... 3mm deep, felt #2
    defect E on R along 1m..2m across 500mm..600mm like 700mm-800mm
    slit R into Waste1 400mm, r rest # knives 0mm..400mm
    """
  stdout = """
    Roll Waste1: 100m long, 400mm wide, made on line 4
      stretch  from core  reel  along reel  across reel  direction
      1        0m..100m   R     0m..100m    0mm..400mm   reversed
      defect  reel  from core  from outer end  across    extent  note
      D       R     98m..99m   1m..2m          0mm..1mm  whole   fades out... 3mm deep, felt #2

    Roll r: 100m long, 600mm wide, made on line 4
      stretch  from core  reel  along reel  across reel    direction
      1        0m..100m   R     0m..100m    400mm..1000mm  reversed
      defect  reel  from core  from outer end  across        extent  note
      E       R     98m..99m   1m..2m          100mm..200mm  whole   like 700mm-800mm

    """
  expect reeltrace("", input) == CommandResult { stdout }
}

test "a report's notes lose one comma from their start, and keep the others" {
  input = """
    reel R length 100m width 1000mm
    defect D on R along 1m..2m across 0mm..1mm,hole, deep,
    rewind R into A
    found F on A from core 3m..4m across reel , wrinkle
    found G on A from core 5m..6m across 0mm..5mm,, odd

    """
  stdout = """
    Roll A: 100m long, 1000mm wide, made on line 3
      stretch  from core  reel  along reel  across reel  direction
      1        0m..100m   R     0m..100m    0mm..1000mm  reversed
      defect  reel  from core  from outer end  across       extent  note
      F       R     3m..4m     96m..97m        0mm..1000mm  whole   wrinkle
      G       R     5m..6m     94m..95m        0mm..5mm     whole   , odd
      D       R     98m..99m   1m..2m          0mm..1mm     whole   hole, deep,

    """
  expect reeltrace("", input) == CommandResult { stdout }
}

test "a trace's heading has no comma before the note, and none in place of one" {
  input = """
    reel R length 100m width 1000mm
    reel Q length 50m width 1000mm
    defect D on R along 1m..2m across 0mm..1mm, hole
    found D on Q from outer end 3m..4m across reel,

    """
  stdout = """
    Defect D on R, line 3: hole
      now on  reel  along reel  across reel  from core  from outer end  across
      reel R  R     1m..2m      0mm..1mm     1m..2m     98m..99m        0mm..1mm

    Defect D on Q, line 4
      now on  reel  along reel  across reel  from core  from outer end  across
      reel Q  Q     46m..47m    0mm..1000mm  46m..47m   3m..4m          0mm..1000mm

    """
  expect reeltrace("--trace D", input) == CommandResult { stdout }
}

test "a tab inside a note becomes a space" {
  input = "\u{feff}reel R length 100m width 1000mm\r\n"
    + "defect D on R along 1m..2m across 0mm..5mm edge\tcrack\r\n"
    + "rewind R into A"
  stdout = """
    Roll A: 100m long, 1000mm wide, made on line 3
      stretch  from core  reel  along reel  across reel  direction
      1        0m..100m   R     0m..100m    0mm..1000mm  reversed
      defect  reel  from core  from outer end  across    extent  note
      D       R     98m..99m   1m..2m          0mm..5mm  whole   edge crack

    """
  expect reeltrace("", input) == CommandResult { stdout }
}

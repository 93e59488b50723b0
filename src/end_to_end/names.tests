// What can be a name, and where a # begins a comment.
import server/scenarios { CommandResult }
import ../main { reeltrace, rejection_of_one }

with scenarios

test "trim isn't reported as a finished roll for having a capital letter" {
  (record, problem) = each(
    ("slit R into Waste 100mm, B rest", "a new roll's name or 'waste', but found 'Waste'"),
    ("cut R 10m into WASTE", "a name for the new roll, but found 'WASTE'"),
  )
  expect reeltrace("", "reel R length 100m width 1000mm\n{record}\n")
    == rejection_of_one("line 2: expected {problem}")
}

test "a stray space before #2 doesn't scrap a whole roll" {
  input = """
    reel R length 100m width 1000mm
    slit R into A 400mm, A#2 rest
    scrap A #2 20m

    """
  expect reeltrace("", input)
    == rejection_of_one("line 3: expected a length above zero, such as 1200.5m, but found '#2'")
}

test "#2 neither ends a record nor names a roll" {
  (record, wanted) = each(
    ("rewind R into A #2", "the end of the record"),
    ("rewind R into #2", "a name for the new roll"),
  )
  expect reeltrace("", "reel R length 100m width 1000mm\n{record}\n")
    == rejection_of_one("line 2: expected {wanted}, but found '#2'")
}

test "#2 may begin a comment line, or be in a comment, a note or a name" {
  input = """
    reel R length 100m width 1000mm
      #2 winder, night shift
    defect D on R along 30m..31m across 500mm..510mm #2 felt mark
    slit R into A 400mm, A#2 rest #new knives
    scrap A#2 20m # 2 slabs, on #2 winder

    """
  stdout = """
    Roll A: 100m long, 400mm wide, made on line 4
      stretch  from core  reel  along reel  across reel  direction
      1        0m..100m   R     0m..100m    0mm..400mm   reversed
      no defects

    Roll A#2: 80m long, 600mm wide, made on line 4, last unwound on line 5
      stretch  from core  reel  along reel  across reel    direction
      1        0m..80m    R     20m..100m   400mm..1000mm  reversed
      defect  reel  from core  from outer end  across        extent  note
      D       R     69m..70m   10m..11m        100mm..110mm  whole   #2 felt mark

    Waste
      line  reel  along reel  across reel    defects
      5     R     0m..20m     400mm..1000mm

    """
  expect reeltrace("", input) == CommandResult { stdout }
}

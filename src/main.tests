// These tests run the real main on a simulated machine.
import server/scenarios { CommandResult, run_command }
import ./helpers { mill_from_bytes }

const shift_log: Str = embed "../examples/shift.log"
const shift_report: Str = embed "../examples/shift.txt"

with scenarios

// Runs the command on a new machine, whose only file is shift.log.
fn reeltrace(arguments: Str, input: Str = "") -> CommandResult {
  var outcome: CommandResult? = none
  scenarios.run(main, autostart: false, files: [("shift.log", shift_log)], () => {
    outcome = run_command(arguments, input)
  })

  outcome else panic("the scene always runs")
}

fn rejection_of_one(problem: Str) -> CommandResult {
  stderr = "{problem}\nreeltrace: 1 record rejected, so no report was written\n"
  CommandResult { exit_code: 1, stderr }
}

fn given_twice(option: Str) -> CommandResult {
  CommandResult { exit_code: 2, stderr: "reeltrace: {option} was given twice (see --help)\n" }
}

test "the log comes from a file or from standard input" {
  expect reeltrace("shift.log") == CommandResult { stdout: shift_report }
  expect reeltrace("", input: shift_log) == CommandResult { stdout: shift_report }
  expect reeltrace("-", input: shift_log) == CommandResult { stdout: shift_report }
}

test "a log that was saved on Windows reads the same" {
  input = "\u{feff}" + shift_log.trim_end().replace("\n", "\r\n")
  expect reeltrace("", input) == CommandResult { stdout: shift_report }
}

test "rejected records are listed in place of the report" {
  input = shift_log + "cut R1 5m into F\ndefect D3 on R3 along 0m..1m across 0mm..1mm\n"
  stderr = """
    line 14: material used twice: R1 was used up on line 9
    line 15: unknown reel R3
    reeltrace: 2 records rejected, so no report was written

    """
  expect reeltrace("", input) == CommandResult { exit_code: 1, stderr }
}

test "a missing file or a wrong argument exits with 2" {
  expect reeltrace("x")
    == CommandResult { exit_code: 2, stderr: "reeltrace: \"x\": no such file or folder\n" }
  expect reeltrace("shift.log shift.log").exit_code == 2
  expect reeltrace("shift.log --trace").exit_code == 2
  expect reeltrace("--help").stdout.starts_with("usage: reeltrace [options] [FILE]")
}

test "a damaged log gives a report or a rejection, and never a crash" (
  position: u16,
  new_byte: u8?,
) {
  var log = copy shift_log.bytes
  at = Int(position) % log.size
  if new_byte is some(byte) { log[at] = byte } else { _ = log.remove(at) }

  mill = mill_from_bytes(log) catch rejected {
    expect not rejected.problems.is_empty()
    return
  }

  expect report.write(mill).starts_with("Roll ")
}

test "a defect's second place isn't passed over as a note" {
  after_area = each(", 500mm..600mm", " felt #2 mark (also at 500..600mm)")
  input = """
    reel R length 100m width 1000mm
    defect D on R along 1m..2m across 0mm..1mm{after_area}
    slit R into A 400mm, B rest

    """
  expect reeltrace("", input)
    == rejection_of_one("line 2: a note can't hold a range (log each area as its own defect)")
}

test "what only comes close to a range or to waste is accepted" {
  input = """
    reel R length 100m width 1000mm
    defect D on R along 1m..2m across 0mm..1mm fades out... 3mm deep, felt #2
    defect E on R along 1m..2m across 500mm..600mm like 700mm-800mm
    slit R into Waste1 400mm, r rest # knives 0mm..400mm
    """
  stdout = """
    Roll Waste1: 100m long, 400mm wide, made on line 4
      stretch  from core  reel  along reel  across reel  direction
      1        0m..100m   R     0m..100m    0mm..400mm   reversed
      defect  reel  from core  from outer end  across    extent  note
      D       R     98m..99m   1m..2m          0mm..1mm  whole   fades out... 3mm deep, felt #2

    Roll r: 100m long, 600mm wide, made on line 4
      stretch  from core  reel  along reel  across reel    direction
      1        0m..100m   R     0m..100m    400mm..1000mm  reversed
      defect  reel  from core  from outer end  across        extent  note
      E       R     98m..99m   1m..2m          100mm..200mm  whole   like 700mm-800mm

    """
  expect reeltrace("", input) == CommandResult { stdout }
}

test "trim isn't reported as a finished roll for having a capital letter" {
  (record, problem) = each(
    ("slit R into Waste 100mm, B rest", "a new roll's name or 'waste', but found 'Waste'"),
    ("cut R 10m into WASTE", "a name for the new roll, but found 'WASTE'"),
  )
  expect reeltrace("", "reel R length 100m width 1000mm\n{record}\n")
    == rejection_of_one("line 2: expected {problem}")
}

test "a third rejected record is listed too" {
  stderr = """
    line 1: unknown reel or roll A
    line 2: unknown reel or roll B
    line 3: unknown reel or roll C
    reeltrace: 3 records rejected, so no report was written

    """
  expect reeltrace("", "scrap A\nscrap B\nscrap C\n") == CommandResult { exit_code: 1, stderr }
}

test "a found defect follows its paper through a later rewind" {
  input = """
    reel R1 length 100m width 1000mm
    slit R1 60m into waste 100mm, A 400mm, B rest
    scrap B 10m
    found F1 on B from outer end 3m..4.5m across 20mm..50mm hole
    rewind B into C
    """
  stdout = """
    Roll A: 60m long, 400mm wide, made on line 2
      stretch  from core  reel  along reel  across reel   direction
      1        0m..60m    R1    40m..100m   100mm..500mm  reversed
      no defects

    Roll C: 50m long, 500mm wide, made on line 5
      stretch  from core  reel  along reel  across reel    direction
      1        0m..50m    R1    50m..100m   500mm..1000mm  as made
      defect  reel  from core  from outer end  across      extent  note
      F1      R1    3m..4.5m   45.5m..47m      20mm..50mm  whole   hole

    Left on reel R1: 40m long, 1000mm wide, made on line 1, last unwound on line 2
      stretch  from core  reel  along reel  across reel  direction
      1        0m..40m    R1    0m..40m     0mm..1000mm  as made
      no defects

    Waste
      line  reel  along reel  across reel    defects
      2     R1    40m..100m   0mm..100mm
      3     R1    40m..50m    500mm..1000mm

    """
  expect reeltrace("", input) == CommandResult { stdout }
}

test "a defect that's found across a splice is a part on each side of it" {
  input = """
    reel R1 length 100m width 1000mm
    reel R2 length 50m width 1000mm
    splice R1 + R2 into A
    found F1 on A from core 99m..102m across 300mm..500mm bad splice
    slit A into B 400mm, waste rest
    """
  stdout = """
    Roll B: 150m long, 400mm wide, made on line 5
      stretch  from core  reel  along reel  across reel  direction
      1        0m..50m    R2    0m..50m     0mm..400mm   as made
      2        50m..150m  R1    0m..100m    0mm..400mm   as made
      defect  reel  from core  from outer end  across        extent  note
      F1      R2    48m..50m   100m..102m      300mm..400mm  part    bad splice
      F1      R1    50m..51m   99m..100m       300mm..400mm  part    bad splice

    Waste
      line  reel  along reel  across reel    defects
      5     R2    0m..50m     400mm..1000mm  F1 (part)
      5     R1    0m..100m    400mm..1000mm  F1 (part)

    """
  expect reeltrace("", input) == CommandResult { stdout }
}

test "a defect can't be found on a roll that's used up" {
  input = """
    reel R1 length 100m width 1000mm
    rewind R1 into A
    rewind A into B
    found F1 on A from core 1m..2m across 0mm..5mm
    """
  expect reeltrace("", input)
    == rejection_of_one("line 4: A was used up on line 3, so log the defect before that line")
}

test "a defect across the reel may touch a splice, but not cross it" {
  input = """
    reel R1 length 100m width 1000mm
    cut R1 30m into A
    cut R1 20m into B
    splice A + B into C
    found F1 on C from core 29m..30m across reel
    found F2 on C from core 29m..31m across reel
    """
  expect reeltrace("", input)
    == rejection_of_one("line 6: a defect across the reel can't cross a splice")
}

test "a trace shows a defect across the reel on the paper that lay beside it" {
  input = """
    reel R1 length 100m width 1000mm
    slit R1 60m into waste 100mm, A 400mm, B rest
    rewind B into C
    found F2 on A from outer end 3m..5m across reel wrinkle
    cut C 56m into D
    """
  stdout = """
    Defect F2 on A, line 4: wrinkle
      now on         reel  along reel  across reel    from core  from outer end  across
      roll A         R1    43m..45m    100mm..500mm   55m..57m   3m..5m          0mm..400mm
      roll C         R1    43m..44m    500mm..1000mm  3m..4m     0m..1m          0mm..500mm
      roll D         R1    44m..45m    500mm..1000mm  55m..56m   0m..1m          0mm..500mm
      waste, line 2  R1    43m..45m    0mm..100mm

    """
  expect reeltrace("--trace F2", input) == CommandResult { stdout }
}

test "a trace has a section for each defect of that name" {
  input = """
    reel R1 length 100m width 1000mm
    reel R2 length 50m width 1000mm
    reel R3 length 80m width 1000mm
    defect D1 on R3 along 69m..71m across 0mm..10mm
    splice R1 + R2 into A
    found D1 on A from core 99m..102m across 300mm..500mm crease
    cut R3 10m into B
    """
  stdout = """
    Defect D1 on R3, line 4
      now on   reel  along reel  across reel  from core  from outer end  across
      roll B   R3    70m..71m    0mm..10mm    9m..10m    0m..1m          0mm..10mm
      reel R3  R3    69m..70m    0mm..10mm    69m..70m   0m..1m          0mm..10mm

    Defect D1 on A, line 6: crease
      now on  reel  along reel  across reel   from core   from outer end  across
      roll A  R1    0m..1m      300mm..500mm  99m..100m   50m..51m        300mm..500mm
      roll A  R2    48m..50m    300mm..500mm  100m..102m  48m..50m        300mm..500mm

    """
  expect reeltrace("--trace D1", input) == CommandResult { stdout }
}

test "a found defect's name cites its earliest clash, even under --trace" {
  input = """
    reel R1 length 100m width 1000mm
    reel R2 length 50m width 1000mm
    defect F1 on R2 along 1m..2m across 0mm..5mm
    defect F1 on R1 along 1m..2m across 0mm..5mm
    splice R1 + R2 into A
    found F1 on A from core 99m..102m across 300mm..500mm
    """
  expect reeltrace("--trace F1", input)
    == rejection_of_one("line 6: this reel's defect F1 was already logged on line 3")
}

test "tracing a name that no defect has exits with 2" {
  input = """
    reel R1 length 100m width 1000mm
    found F1 on R1 from outer end 0m..1m across 0mm..5mm
    """
  expect reeltrace("--trace F9", input)
    == CommandResult { exit_code: 2, stderr: "reeltrace: no defect is named F9\n" }
}

test "any name that a defect can have is traced, or else given back as it is" {
  name = each("D#1", "-x", "é=1", "reel")
  input = "reel R length 5m width 1m\nfound {name} on R from core 1m..2m across reel\n"
  expect reeltrace("--trace={name}", input).stdout.lines().first() == "Defect {name} on R, line 2"
  expect reeltrace("shift.log --trace={name}")
    == CommandResult { exit_code: 2, stderr: "reeltrace: no defect is named {name}\n" }
}

test "a speck is under the size both along and across" {
  input = """
    reel R1 length 100m width 1000mm
    defect CAMERA-0001 on R1 along 10m..10.004999m across 100mm..104.999mm pinhole
    defect D2 on R1 along 20m..20.005m across 100mm..101mm
    defect D3 on R1 along 30m..30.001m across 100mm..105mm
    defect D4 on R1 along 40m..70m across 200mm..200.5mm streak
    defect D5 on R1 along 80m..80.001m across 0mm..1mm dirt
    rewind R1 into A

    """
  stdout = """
    Roll A: 100m long, 1000mm wide, made on line 7
      stretch  from core  reel  along reel  across reel  direction
      1        0m..100m   R1    0m..100m    0mm..1000mm  reversed
      defect  reel  from core     from outer end  across          extent  note
      D4      R1    30m..60m      40m..70m        200mm..200.5mm  whole   streak
      D3      R1    69.999m..70m  30m..30.001m    100mm..105mm    whole
      D2      R1    79.995m..80m  20m..20.005m    100mm..101mm    whole
      2 specks under 5mm not listed

    """
  expect reeltrace("--min-size 5mm", input) == CommandResult { stdout }
}

test "each section counts its own specks, and gives the size in mm" {
  input = """
    reel R1 length 100m width 1000mm
    defect D1 on R1 along 90m..90.002m across 10mm..12mm pinhole
    defect D2 on R1 along 5m..5.001m across 10mm..11mm
    defect D3 on R1 along 6m..6.003m across 10mm..11mm dirt
    slit R1 60m into A 400mm, B rest

    """
  stdout = """
    Roll A: 60m long, 400mm wide, made on line 5
      stretch  from core  reel  along reel  across reel  direction
      1        0m..60m    R1    40m..100m   0mm..400mm   reversed
      1 speck under 2.5mm not listed

    Roll B: 60m long, 600mm wide, made on line 5
      stretch  from core  reel  along reel  across reel    direction
      1        0m..60m    R1    40m..100m   400mm..1000mm  reversed
      no defects

    Left on reel R1: 40m long, 1000mm wide, made on line 1, last unwound on line 5
      stretch  from core  reel  along reel  across reel  direction
      1        0m..40m    R1    0m..40m     0mm..1000mm  as made
      defect  reel  from core   from outer end  across      extent  note
      D3      R1    6m..6.003m  33.997m..34m    10mm..11mm  whole   dirt
      1 speck under 2.5mm not listed

    """
  expect reeltrace("--min-size 0.0025m", input) == CommandResult { stdout }
}

test "the waste table keeps its rows, and neither names nor counts specks" {
  input = """
    reel R1 length 100m width 1000mm
    defect D1 on R1 along 10m..10.002m across 10mm..12mm
    defect D2 on R1 along 20m..21m across 0mm..30mm edge crack
    defect D3 on R1 along 3m..3.001m across 500mm..501mm
    slit R1 into waste 100mm, A rest
    scrap A 10m

    """
  stdout = """
    Roll A: 90m long, 900mm wide, made on line 5, last unwound on line 6
      stretch  from core  reel  along reel  across reel    direction
      1        0m..90m    R1    10m..100m   100mm..1000mm  reversed
      no defects

    Waste
      line  reel  along reel  across reel    defects
      5     R1    0m..100m    0mm..100mm     D2
      6     R1    0m..10m     100mm..1000mm

    """
  expect reeltrace("--min-size 5mm", input) == CommandResult { stdout }
}

test "specks are counted whichever record logged them, even if they share a name" {
  input = """
    reel R1 length 100m width 1000mm
    reel R2 length 50m width 1000mm
    defect D1 on R1 along 10m..10.002m across 10mm..12mm
    defect D1 on R2 along 10m..10.002m across 10mm..12mm
    splice R1 + R2 into A
    found F1 on A from outer end 3m..3.004m across 20mm..24mm pinhole
    found F2 on A from core 7m..7.001m across reel crease

    """
  stdout = """
    Roll A: 150m long, 1000mm wide, made on line 5
      stretch  from core   reel  along reel  across reel  direction
      1        0m..100m    R1    0m..100m    0mm..1000mm  reversed
      2        100m..150m  R2    0m..50m     0mm..1000mm  reversed
      defect  reel  from core   from outer end  across       extent  note
      F2      R1    7m..7.001m  142.999m..143m  0mm..1000mm  whole   crease
      3 specks under 5mm not listed

    """
  expect reeltrace("--min-size 5mm", input) == CommandResult { stdout }
}

test "a speck is traced like any other defect" {
  input = """
    reel R1 length 100m width 1000mm
    defect D1 on R1 along 10m..10.002m across 10mm..12mm pinhole
    rewind R1 into A

    """
  stdout = """
    Defect D1 on R1, line 2: pinhole
      now on  reel  along reel    across reel  from core     from outer end  across
      roll A  R1    10m..10.002m  10mm..12mm   89.998m..90m  10m..10.002m    10mm..12mm

    """
  expect reeltrace("--min-size 5mm --trace D1", input) == CommandResult { stdout }
}

test "a speck's record is rejected like any other" {
  input = """
    reel R1 length 100m width 1000mm
    defect D1 on R1 along 10m..10.002m across 10mm..12mm
    defect D1 on R1 along 20m..20.002m across 10mm..12mm

    """
  expect reeltrace("--min-size 5mm", input)
    == rejection_of_one("line 3: this reel's defect D1 was already logged on line 2")
}

test "a size that isn't a distance above zero is refused before the log is read" {
  stderr = "reeltrace: --min-size needs a distance above zero, such as 5mm\n"
  refusal = CommandResult { exit_code: 2, stderr }
  expect reeltrace("--min-size 5", "reel R1 length 100m width 1000mm\n") == refusal
  expect reeltrace("--min-size 0mm", "scrap A\n") == refusal
  expect reeltrace("--min-size= missing.log") == refusal
  expect reeltrace("--min-size 0m --trace D1 shift.log") == refusal
  for size in ["-5mm", "-x", "5cm", "5MM", ".5mm", "1mm..2mm", "5.0001mm", "9223372036855m"] {
    expect reeltrace("--min-size {size} shift.log") == refusal
  }
}

test "the help lists --min-size" {
  expect reeltrace("--help").stdout.contains("\n  --min-size SIZE ")
}

test "a second trace is refused, and doesn't replace the first" {
  input = """
    reel R length 100m width 1000mm
    defect P on R along 1m..2m across 0mm..1mm
    defect X on R along 1m..2m across 500mm..501mm
    slit R into A 400mm, B rest

    """
  expect reeltrace("--trace P --trace X", input) == given_twice("--trace")
}

test "a second size is refused before the log is read" {
  expect reeltrace("--min-size=5mm --trace P --min-size 5mm", "scrap A\n")
    == given_twice("--min-size")
}

test "a repeated option is refused however it's written, and whatever its values" {
  (option, values) = each(("--trace", ["D1", "D2", "D9"]), ("--min-size", ["5mm", "1m", "-x"]))
  uses = values.flat_map(value => [" ", "="].map(joint => "{option}{joint}{value}"))
  between = each("", "shift.log", "missing.log")
  for first in uses {
    for second in uses {
      expect reeltrace("{first} {between} {second}") == given_twice(option)
    }
  }
}

test "a stray space before #2 doesn't scrap a whole roll" {
  input = """
    reel R length 100m width 1000mm
    slit R into A 400mm, A#2 rest
    scrap A #2 20m

    """
  expect reeltrace("", input)
    == rejection_of_one("line 3: expected a length above zero, such as 1200.5m, but found '#2'")
}

test "#2 neither ends a record nor names a roll" {
  (record, wanted) = each(
    ("rewind R into A #2", "the end of the record"),
    ("rewind R into #2", "a name for the new roll"),
  )
  expect reeltrace("", "reel R length 100m width 1000mm\n{record}\n")
    == rejection_of_one("line 2: expected {wanted}, but found '#2'")
}

test "#2 may begin a comment line, or be in a comment, a note or a name" {
  input = """
    reel R length 100m width 1000mm
      #2 winder, night shift
    defect D on R along 30m..31m across 500mm..510mm #2 felt mark
    slit R into A 400mm, A#2 rest #new knives
    scrap A#2 20m # 2 slabs, on #2 winder

    """
  stdout = """
    Roll A: 100m long, 400mm wide, made on line 4
      stretch  from core  reel  along reel  across reel  direction
      1        0m..100m   R     0m..100m    0mm..400mm   reversed
      no defects

    Roll A#2: 80m long, 600mm wide, made on line 4, last unwound on line 5
      stretch  from core  reel  along reel  across reel    direction
      1        0m..80m    R     20m..100m   400mm..1000mm  reversed
      defect  reel  from core  from outer end  across        extent  note
      D       R     69m..70m   10m..11m        100mm..110mm  whole   #2 felt mark

    Waste
      line  reel  along reel  across reel    defects
      5     R     0m..20m     400mm..1000mm

    """
  expect reeltrace("", input) == CommandResult { stdout }
}

test "a trace's heading has no comma before the note, and none in place of one" {
  input = """
    reel R length 100m width 1000mm
    reel Q length 50m width 1000mm
    defect D on R along 1m..2m across 0mm..1mm, hole
    found D on Q from outer end 3m..4m across reel,

    """
  stdout = """
    Defect D on R, line 3: hole
      now on  reel  along reel  across reel  from core  from outer end  across
      reel R  R     1m..2m      0mm..1mm     1m..2m     98m..99m        0mm..1mm

    Defect D on Q, line 4
      now on  reel  along reel  across reel  from core  from outer end  across
      reel Q  Q     46m..47m    0mm..1000mm  46m..47m   3m..4m          0mm..1000mm

    """
  expect reeltrace("--trace D", input) == CommandResult { stdout }
}

test "a report's notes lose one comma from their start, and keep the others" {
  input = """
    reel R length 100m width 1000mm
    defect D on R along 1m..2m across 0mm..1mm,hole, deep,
    rewind R into A
    found F on A from core 3m..4m across reel , wrinkle
    found G on A from core 5m..6m across 0mm..5mm,, odd

    """
  stdout = """
    Roll A: 100m long, 1000mm wide, made on line 3
      stretch  from core  reel  along reel  across reel  direction
      1        0m..100m   R     0m..100m    0mm..1000mm  reversed
      defect  reel  from core  from outer end  across       extent  note
      F       R     3m..4m     96m..97m        0mm..1000mm  whole   wrinkle
      G       R     5m..6m     94m..95m        0mm..5mm     whole   , odd
      D       R     98m..99m   1m..2m          0mm..1mm     whole   hole, deep,

    """
  expect reeltrace("", input) == CommandResult { stdout }
}

import ./helpers { mill_from }

fn report_of(lines: [Str], min_size: Extent? = none) -> Text { write(mill_from(lines), min_size) }

test "an empty log has no rolls" { expect report_of([]) == "No finished rolls\n" }

test "a spliced roll lists its stretches and its defects from the core" {
  expect report_of([
    "reel R length 100m width 10mm",
    "reel S length 50m width 10mm",
    "defect 1 on S along 1m..2.5m across 3mm..4mm a hole",
    "defect 1 on R along 0m..1m across 0mm..10mm",
    "splice R + S into A",
  ]) == """
    Roll A: 150m long, 10mm wide, made on line 5
      stretch  from core   reel  along reel  across reel  direction
      1        0m..100m    R     0m..100m    0mm..10mm    reversed
      2        100m..150m  S     0m..50m     0mm..10mm    reversed
      defect  reel  from core     from outer end  across     extent  note
      1       R     99m..100m     50m..51m        0mm..10mm  whole
      1       S     147.5m..149m  1m..2.5m        3mm..4mm   whole   a hole

    """
}

test "a defect across the reel is also on the paper that lay beside it" {
  expect report_of([
    "reel R length 100m width 10mm",
    "slit R into waste 1mm, A 4mm, B rest",
    "found F on A from core 1m..2m across reel",
  ]) == """
    Roll A: 100m long, 4mm wide, made on line 2
      stretch  from core  reel  along reel  across reel  direction
      1        0m..100m   R     0m..100m    1mm..5mm     reversed
      defect  reel  from core  from outer end  across    extent  note
      F       R     1m..2m     98m..99m        0mm..4mm  part

    Roll B: 100m long, 5mm wide, made on line 2
      stretch  from core  reel  along reel  across reel  direction
      1        0m..100m   R     0m..100m    5mm..10mm    reversed
      defect  reel  from core  from outer end  across    extent  note
      F       R     1m..2m     98m..99m        0mm..5mm  part

    Waste
      line  reel  along reel  across reel  defects
      2     R     0m..100m    0mm..1mm     F (part)

    """
}

test "leftovers and waste account for the rest of a reel and its defects" {
  expect report_of([
    "reel R length 100m width 10mm",
    "scrap R 10m",
    "slit R 30m into waste 1mm, A rest",
    "defect D on R along 55m..62m across 0mm..1mm",
    "defect E on R along 95m..96m across 0mm..1mm",
  ]) == """
    Roll A: 30m long, 9mm wide, made on line 3
      stretch  from core  reel  along reel  across reel  direction
      1        0m..30m    R     60m..90m    1mm..10mm    reversed
      no defects

    Left on reel R: 60m long, 10mm wide, made on line 1, last unwound on line 3
      stretch  from core  reel  along reel  across reel  direction
      1        0m..60m    R     0m..60m     0mm..10mm    as made
      defect  reel  from core  from outer end  across    extent  note
      D       R     55m..60m   0m..5m          0mm..1mm  part

    Waste
      line  reel  along reel  across reel  defects
      2     R     90m..100m   0mm..10mm    E
      3     R     60m..90m    0mm..1mm     D (part)

    """
}

const five_mm = 5000

// The lines of a report that give or count the defects, which are all named D.
fn defect_lines(lines: [Str], min_size: Extent = five_mm) -> List<Text> {
  report_of(lines, min_size)
    .lines()
    .filter(line => line.starts_with("  D ") or line.contains("speck") or line == "  no defects")
    .map(line => line.words().list().join(" "))
}

test "a sliver of a larger defect is listed, on a roll, on a reel and in the waste" {
  expect report_of(
    [
      "reel R length 1m width 10mm",
      "defect D on R along 497mm..503mm across 0mm..6mm",
      "slit R 0.5m into waste 3mm, A rest",
    ],
    five_mm,
  ) == """
    Roll A: 0.5m long, 7mm wide, made on line 3
      stretch  from core  reel  along reel  across reel  direction
      1        0m..0.5m   R     0.5m..1m    3mm..10mm    reversed
      defect  reel  from core     from outer end  across    extent  note
      D       R     0.497m..0.5m  0m..0.003m      0mm..3mm  part

    Left on reel R: 0.5m long, 10mm wide, made on line 1, last unwound on line 3
      stretch  from core  reel  along reel  across reel  direction
      1        0m..0.5m   R     0m..0.5m    0mm..10mm    as made
      defect  reel  from core     from outer end  across    extent  note
      D       R     0.497m..0.5m  0m..0.003m      0mm..6mm  part

    Waste
      line  reel  along reel  across reel  defects
      3     R     0.5m..1m    0mm..3mm     D (part)

    """
}

test "a speck that's cut and slit is counted on each roll that got part of it" {
  expect defect_lines([
    "reel R length 1m width 10mm",
    "defect D on R along 499mm..501mm across 2mm..4mm",
    "slit R 0.5m into A 3mm, B 1mm, C rest",
  ])
    == [
      "1 speck under 5mm not listed",
      "1 speck under 5mm not listed",
      "no defects",
      "1 speck under 5mm not listed",
    ]
}

test "a speck that's cut and spliced together again is counted once" {
  expect defect_lines([
    "reel R length 1m width 10mm",
    "reel S length 1m width 10mm",
    "defect D on R along 499mm..501mm across 2mm..4mm",
    "defect D on S along 499mm..501mm across 2mm..4mm",
    "splice R 0.5m + S + R into A",
  ]) == ["2 specks under 5mm not listed"]
}

test "a defect that's found across a splice is measured whole, and counted once" {
  lines = [
    "reel R length 1m width 10mm",
    "reel S length 1m width 10mm",
    "splice R + S into A",
    "found D on A from core 998mm..1003mm across 0mm..1mm",
  ]
  expect defect_lines(lines, five_mm)
    == ["D R 0.998m..1m 1m..1.002m 0mm..1mm part", "D S 1m..1.003m 0.997m..1m 0mm..1mm part"]
  expect defect_lines(lines, five_mm + 1) == ["1 speck under 5.001mm not listed"]
}

test "a defect across the reel is as wide as its reel, and not its roll" {
  lines = [
    "reel R length 1m width 5mm",
    "slit R into A 2mm, waste rest",
    "found D on A from core 0mm..1mm across reel",
  ]
  expect defect_lines(lines, five_mm) == ["D R 0m..0.001m 0.999m..1m 0mm..2mm part"]
  expect defect_lines(lines, five_mm + 1) == ["1 speck under 5.001mm not listed"]
}

import ./helpers { mill_from }

fn trace_of(name: Str, lines: [Str]) -> Text? { write(mill_from(lines), name) }

test "rows are in the report's order: rolls, then reels, then waste" {
  expect trace_of("D", [
    "reel R length 100m width 10mm",
    "scrap R 10m",
    "cut R 10m into A",
    "defect D on R along 75m..95m across 1mm..2mm streak",
    "defect E on R along 75m..95m across 1mm..2mm",
  ]) == """
    Defect D on R, line 4: streak
      now on         reel  along reel  across reel  from core  from outer end  across
      roll A         R     80m..90m    1mm..2mm     0m..10m    0m..10m         1mm..2mm
      reel R         R     75m..80m    1mm..2mm     75m..80m   0m..5m          1mm..2mm
      waste, line 2  R     90m..95m    1mm..2mm

    """
}

test "sections are in the log's order, and not the reels' or the rolls'" {
  expect trace_of("D", [
    "reel R length 100m width 10mm",
    "reel S length 50m width 10mm",
    "found D on S from outer end 1m..2m across reel",
    "defect D on R along 1m..2m across 1mm..2mm",
    "scrap S",
  ]) == """
    Defect D on S, line 3
      now on         reel  along reel  across reel  from core  from outer end  across
      waste, line 5  S     48m..49m    0mm..10mm

    Defect D on R, line 4
      now on  reel  along reel  across reel  from core  from outer end  across
      reel R  R     1m..2m      1mm..2mm     1m..2m     98m..99m        1mm..2mm

    """
}

test "a defect on two lanes of one reel doesn't mark the paper between them" {
  expect trace_of("F", [
    "reel R length 100m width 10mm",
    "slit R into A 4mm, waste 2mm, B rest",
    "rewind B into C",
    "splice A + C into D",
    "found F on D from core 99m..102m across 1mm..3mm",
  ]) == """
    Defect F on D, line 5
      now on  reel  along reel  across reel  from core   from outer end  across
      roll D  R     99m..100m   1mm..3mm     99m..100m   100m..101m      1mm..3mm
      roll D  R     98m..100m   7mm..9mm     100m..102m  98m..100m       1mm..3mm

    """
}

test "only a defect's exact name is traced" {
  lines = ["reel R length 5m width 1m", "defect D1 on R along 1m..2m across 1mm..2mm"]
  expect trace_of(each("R", "D", "d1", ""), lines) is none
}

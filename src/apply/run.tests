test "a set is spliced, cut and slit with just one turn" {
  mill = mill_after(["slit S + R 30m into waste 1mm, A rest, B 4mm"])
  expect mill.stretches_of("A") == ["S 0m..50m 1mm..6mm reversed", "R 70m..100m 1mm..6mm reversed"]
  expect mill.stretches_of("B")
    == ["S 0m..50m 6mm..10mm reversed", "R 70m..100m 6mm..10mm reversed"]
  expect mill.stretches_of("R") == ["R 0m..70m 0mm..10mm"]
  expect mill.stretches_of("S").is_empty()
}

test "a record can go back to a roll for different paper" {
  expect mill_after(["splice R 10m + S 5m + R into A"]).stretches_of("A") == [
    "R 90m..100m 0mm..10mm reversed",
    "S 45m..50m 0mm..10mm reversed",
    "R 0m..90m 0mm..10mm reversed",
  ]
}

test "paper can't be used twice" {
  expect reason(["rewind R into A", "rewind R into B"])
    == "material used twice: R was used up on line 4"
  expect reason(["scrap R", "splice S + R into B"])
    == "material used twice: R was used up on line 4"
  expect reason(["splice R + R into A"]) == "material used twice: R was used up on line 4"
  expect reason(["cut R 60m into A", "cut R 40.000001m into B"])
    == "material used twice: R has only 40m left after line 4"
  expect reason(["splice R 60m + R 60m into A"])
    == "material used twice: R has only 40m left after line 4"
  expect reason(["cut R 60m into A", "cut R 40m into B"]) == "accepted"
  expect reason(["cut R 101m into A"]) == "R is only 100m long"
}

test "a length that a roll never had isn't blamed on an earlier record" {
  expect reason(["cut R 1m into A", "cut R 500m into B"])
    == "R was only 100m long to begin with, and has 99m left"
}

type Metres = Int where 1 <= it <= 30

test "too long a feed is material used twice just if its source once had that much" (
  used: Metres,
  left: Metres,
  excess: Metres,
) {
  (made, asked) = (used + left, left + excess)
  source: Text = each("reel X length {made}m width 10mm", "cut R {made}m into X")
  later: List<Text> = if each(true, false) {
    ["scrap X {used}m", "cut X {asked}m into A"]
  } else {
    ["splice X {used}m + X {asked}m into A"]
  }

  lines = [source] + later
  expect reason(lines.map(line => line[..]))
    == if asked <= made {
      "material used twice: X has only {left}m left after line 5"
    } else {
      "X was only {made}m long to begin with, and has {left}m left"
    }
}

test "widths have to match" {
  expect reason(["splice R + N into A"])
    == "N is 8mm wide, so it can't be spliced to paper that's 10mm wide"
  expect reason(["slit R into A 4mm, B 5mm"])
    == "the lanes leave 1mm of the paper's 10mm unaccounted for (list any trim as waste)"
  lanes = each("A 4mm, B 7mm", "A 10mm, B rest", "A 9000000000000m, B 9000000000000m")
  expect reason(["slit R into {lanes}"]) == "the lanes need more than the paper's width of 10mm"
}

test "a length that would overflow is rejected" {
  expect reason(["reel H length 9223372036854m width 10mm", "splice H + R into A"])
    == "the spliced length is over 9223372036854.775807m"
}

import ./records

// Two reels of one width, and a narrower one, on lines 1 to 3.
const reels = [
  "reel R length 100m width 10mm",
  "reel S length 50m width 10mm",
  "reel N length 50m width 8mm",
]

fn Mill.apply_line(edit self, text: Str, line: Int) {
  @apply(records.parse(text) else panic("the tests have no blank lines"), line)
}

fn mill_after(lines: [Str]) -> Mill {
  var mill = Mill.new()
  for at, text in reels { mill.apply_line(text, at + 1) }
  for at, text in lines { mill.apply_line(text, at + 4) }
  mill
}

fn Mill.stretches_of(self, name: Str) -> List<Text> {
  @pieces[@piece_by_name.get(name) else panic("no such piece")].winding.stretches.map(stretch => {
    turn = if stretch.is_reversed { " reversed" } else { "" }
    "{@reels[stretch.reel].name} {stretch.along.in_metres()} {stretch.across.in_millimetres()}{turn}"
  })
}

// Why the last line is rejected. This also checks that it changes nothing.
fn reason(lines: [Str]) -> Text {
  before = mill_after(lines[..lines.size - 1])
  var mill = copy before
  mill.apply_line(lines[lines.size - 1], lines.size + 3) catch Rejection(rejection) {
    expect mill == before
    return rejection.reason()
  }

  "accepted"
}

test "a set is spliced, cut and slit with just one turn" {
  mill = mill_after(["slit S + R 30m into waste 1mm, A rest, B 4mm"])
  expect mill.stretches_of("A") == ["S 0m..50m 1mm..6mm reversed", "R 70m..100m 1mm..6mm reversed"]
  expect mill.stretches_of("B")
    == ["S 0m..50m 6mm..10mm reversed", "R 70m..100m 6mm..10mm reversed"]
  expect mill.stretches_of("R") == ["R 0m..70m 0mm..10mm"]
  expect mill.stretches_of("S").is_empty()
}

test "a record can go back to a roll for different paper" {
  expect mill_after(["splice R 10m + S 5m + R into A"]).stretches_of("A") == [
    "R 90m..100m 0mm..10mm reversed",
    "S 45m..50m 0mm..10mm reversed",
    "R 0m..90m 0mm..10mm reversed",
  ]
}

test "paper can't be used twice" {
  expect reason(["rewind R into A", "rewind R into B"])
    == "material used twice: R was used up on line 4"
  expect reason(["scrap R", "splice S + R into B"])
    == "material used twice: R was used up on line 4"
  expect reason(["splice R + R into A"]) == "material used twice: R was used up on line 4"
  expect reason(["cut R 60m into A", "cut R 40.000001m into B"])
    == "material used twice: R has only 40m left after line 4"
  expect reason(["splice R 60m + R 60m into A"])
    == "material used twice: R has only 40m left after line 4"
  expect reason(["cut R 60m into A", "cut R 40m into B"]) == "accepted"
  expect reason(["cut R 101m into A"]) == "R is only 100m long"
}

test "a length that a roll never had isn't blamed on an earlier record" {
  expect reason(["cut R 1m into A", "cut R 500m into B"])
    == "R was only 100m long to begin with, and has 99m left"
}

type Metres = Int where 1 <= it <= 30

test "too long a feed is material used twice just if its source once had that much" (
  used: Metres,
  left: Metres,
  excess: Metres,
) {
  (made, asked) = (used + left, left + excess)
  source: Text = each("reel X length {made}m width 10mm", "cut R {made}m into X")
  later: List<Text> = if each(true, false) {
    ["scrap X {used}m", "cut X {asked}m into A"]
  } else {
    ["splice X {used}m + X {asked}m into A"]
  }

  lines = [source] + later
  expect reason(lines.map(line => line[..]))
    == if asked <= made {
      "material used twice: X has only {left}m left after line 5"
    } else {
      "X was only {made}m long to begin with, and has {left}m left"
    }
}

test "a record can only cite what's known" {
  expect reason(["splice R + X into A"]) == "unknown reel or roll X"
  expect reason(["rewind A into A"]) == "unknown reel or roll A"
  expect reason(["defect D on r along 0m..1m across 0mm..1mm"]) == "unknown reel r"
  expect reason(["rewind R into A", "defect D on A along 0m..1m across 0mm..1mm"])
    == "A is a roll, but a defect is located on its original reel (log it with 'found')"
}

test "a name is given once" {
  expect reason(["reel S length 1m width 1m"]) == "the name S was already given on line 2"
  expect reason(["rewind R into R"]) == "the name R was already given on line 1"
  expect reason(["slit R into A 1mm, A rest"]) == "the name A was already given on line 4"

  on_r = "defect D on R along 0m..1m across 0mm..1mm"
  expect reason([on_r, on_r]) == "this reel's defect D was already logged on line 4"
  expect reason([on_r, "defect D on S along 0m..1m across 0mm..1mm"]) == "accepted"
}

test "a defect has to fit on its reel as it was made" {
  expect reason(["scrap R", "defect D on R along 0m..100m across 0mm..10mm"]) == "accepted"
  area = each("along 0m..100.001m across 0mm..1mm", "along 0m..1m across 9mm..11mm")
  expect reason(["defect D on R {area}"])
    == "the defect doesn't fit on R, which is 100m long and 10mm wide"
}

test "a finding has to fit on what's left of its reel or roll" {
  from = each("core", "outer end")
  cut: List<Str> = ["slit R 60m into A 4mm, waste rest", "scrap A 10m"]
  expect reason(cut + ["found F on A from {from} 0m..50m across 0mm..4mm"]) == "accepted"
  expect reason(cut + ["found F on R from {from} 0m..40m across 0mm..10mm"]) == "accepted"
  expect reason(cut + ["found F on R from {from} 1m..41m across 0mm..1mm"])
    == "the defect doesn't fit on R, which is 40m long and 10mm wide"
  area = each(
    "0m..50.000001m across 0mm..1mm",
    "0m..1m across 0mm..4.001mm",
    "0m..9223372036854.775807m across 0mm..1mm",
  )
  expect reason(cut + ["found F on A from {from} {area}"])
    == "the defect doesn't fit on A, which is 50m long and 4mm wide"
}

test "a finding's name is taken on each reel that it reaches, and not on one that it touches" {
  splice = "splice R + S into A"
  on_s = "defect F on S along 0m..1m across 0mm..1mm"
  touching = "found F on A from core 99m..100m across 0mm..1mm"
  crossing = "found F on A from core 99m..101m across 0mm..1mm"
  expect reason([splice, on_s, touching]) == "accepted"
  expect reason([splice, touching, on_s]) == "accepted"
  expect reason([splice, on_s, crossing]) == "this reel's defect F was already logged on line 5"
  expect reason([splice, crossing, on_s]) == "this reel's defect F was already logged on line 5"
  expect reason(["splice R 100m + S into A", touching, touching])
    == "this reel's defect F was already logged on line 5"
}

test "a finding that reaches one reel twice doesn't clash with itself" {
  expect reason([
    "splice R 10m + S 1m + R into A",
    "found F on A from core 9m..12m across 0mm..1mm",
  ]) == "accepted"
}

test "a finding is rejected for the first reason that applies" {
  on_r = "defect F on R along 0m..1m across 0mm..1mm"
  spliced: List<Str> = [on_r, "splice R + S into A"]
  too_long = "found F on A from core 99m..151m across reel"
  expect reason([on_r, too_long]) == "unknown reel or roll A"
  expect reason(spliced + ["scrap A 1m", "scrap A", too_long])
    == "A was used up on line 7, so log the defect before that line"
  expect reason(spliced + [too_long])
    == "the defect doesn't fit on A, which is 150m long and 10mm wide"
  expect reason(spliced + ["found F on A from core 99m..150m across reel"])
    == "a defect across the reel can't cross a splice"
  expect reason(spliced + ["found F on A from core 99m..100m across reel"])
    == "this reel's defect F was already logged on line 4"
}

test "widths have to match" {
  expect reason(["splice R + N into A"])
    == "N is 8mm wide, so it can't be spliced to paper that's 10mm wide"
  expect reason(["slit R into A 4mm, B 5mm"])
    == "the lanes leave 1mm of the paper's 10mm unaccounted for (list any trim as waste)"
  lanes = each("A 4mm, B 7mm", "A 10mm, B rest", "A 9000000000000m, B 9000000000000m")
  expect reason(["slit R into {lanes}"]) == "the lanes need more than the paper's width of 10mm"
}

test "a length that would overflow is rejected" {
  expect reason(["reel H length 9223372036854m width 10mm", "splice H + R into A"])
    == "the spliced length is over 9223372036854.775807m"
}

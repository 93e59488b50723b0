// The rules that hold for every kind of record. The tests in apply/ use these helpers too.
import ./records

// Two reels of one width, and a narrower one, on lines 1 to 3.
const reels = [
  "reel R length 100m width 10mm",
  "reel S length 50m width 10mm",
  "reel N length 50m width 8mm",
]

fn Mill.apply_line(edit self, text: Str, line: Int) {
  @apply(records.parse(text) else panic("the tests have no blank lines"), line)
}

fn mill_after(lines: [Str]) -> Mill {
  var mill = Mill.new()
  for at, text in reels { mill.apply_line(text, at + 1) }
  for at, text in lines { mill.apply_line(text, at + 4) }
  mill
}

fn Mill.stretches_of(self, name: Str) -> List<Text> {
  @pieces[@piece_by_name.get(name) else panic("no such piece")].winding.stretches.map(stretch => {
    turn = if stretch.is_reversed { " reversed" } else { "" }
    "{@reels[stretch.reel].name} {stretch.along.in_metres()} {stretch.across.in_millimetres()}{turn}"
  })
}

// Why the last line is rejected. This also checks that it changes nothing.
fn reason(lines: [Str]) -> Text {
  before = mill_after(lines[..lines.size - 1])
  var mill = copy before
  mill.apply_line(lines[lines.size - 1], lines.size + 3) catch Rejection(rejection) {
    expect mill == before
    return rejection.reason()
  }

  "accepted"
}

test "a record can only cite what's known" {
  expect reason(["splice R + X into A"]) == "unknown reel or roll X"
  expect reason(["rewind A into A"]) == "unknown reel or roll A"
  expect reason(["defect D on r along 0m..1m across 0mm..1mm"]) == "unknown reel r"
  expect reason(["rewind R into A", "defect D on A along 0m..1m across 0mm..1mm"])
    == "A is a roll, but a defect is located on its original reel (log it with 'found')"
}

test "a name is given once" {
  expect reason(["reel S length 1m width 1m"]) == "the name S was already given on line 2"
  expect reason(["rewind R into R"]) == "the name R was already given on line 1"
  expect reason(["slit R into A 1mm, A rest"]) == "the name A was already given on line 4"

  on_r = "defect D on R along 0m..1m across 0mm..1mm"
  expect reason([on_r, on_r]) == "this reel's defect D was already logged on line 4"
  expect reason([on_r, "defect D on S along 0m..1m across 0mm..1mm"]) == "accepted"
}

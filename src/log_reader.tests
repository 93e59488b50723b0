import tasks
import ./helpers { mill_from, problems }

test "blank lines and comments are counted" {
  mill = mill_from(["# Monday", "", "reel R length 5m width 1m", "rewind R into A"])
  expect mill.pieces.map(piece => piece.made_on) == [3, 4]
}

test "every rejected record is listed, and those between them still count" {
  expect problems(["scrap X", "reel R length 5m width 1m", "scrap", "scrap R", "scrap R"]) == [
    "1: unknown reel or roll X",
    "3: expected the name of a reel or a roll, but the record ends",
    "5: material used twice: R was used up on line 4",
  ]
}

test "a record that depends on a rejected one points to it" {
  expect problems(["reel R length 5m width 1m", "cut R 6m into A", "rewind A into B"]) == [
    "2: R is only 5m long",
    "3: unknown reel or roll A (line 2, which would have made it, was rejected)",
  ]
}

test "any lane of a rejected slit points to it, unless it couldn't be parsed" {
  expect problems([
    "slit R into A 1m, B rest",
    "slit R into Waste 1m, C rest",
    "scrap B",
    "scrap C",
  ])
    == [
      "1: unknown reel or roll R",
      "2: expected a new roll's name or 'waste', but found 'Waste'",
      "3: unknown reel or roll B (line 1, which would have made it, was rejected)",
      "4: unknown reel or roll C",
    ]
}

test "a reason cites the line where that thing happened" {
  log: List<Str> = ["reel R length 100m width 1000mm", "cut R 10m into A"]
  expect problems(log + ["reel R length 50m width 1000mm"])
    == ["3: the name R was already given on line 1"]
  expect problems(log + ["splice R + R into B"])
    == ["3: material used twice: R was used up on line 3"]
  expect problems(log + ["splice R 50m + R 50m into B"])
    == ["3: material used twice: R has only 40m left after line 3"]
}

// Follows a log in a task that's stopped if it needs more than 4 MB, and counts the last roll's
// stretches.
fn stretches_in_little_memory(log: [Text]) -> Int {
  tasks.isolated(limits: tasks.Limits { memory: 4 << 20 }, () => {
    mill = mill_from(log)
    mill.pieces[mill.pieces.size - 1].winding.stretches.size
  })
}

// Between them, the used rolls of this chain have held half a million stretches, or some 30 MB.
test "a long chain of splices doesn't keep the memory of its used rolls" {
  var log: List<Text> = ["reel R length 9000m width 1m", "cut R 1m into S0"]
  for at in 0..1000 { log.push("splice S{at} + R 1m into S{at + 1}") }
  expect stretches_in_little_memory(log) == 1001
}

// No cut here takes as much as half of what's left, and no roll is ever used up.
test "a roll that's cut down to a stub doesn't keep the memory of its stretches" {
  feeds = List.filled(1000, Text("R 1m")).join(" + ")
  var log: List<Text> = ["reel R length 9000m width 1m", "splice {feeds} into S0"]
  for at in 0..200 {
    var left = 1000, parts = List<Text>()
    while left > 2 {
      length = (left - 1) / 2
      log.push("cut S{at} {length}m into S{at}.{left}")
      parts.push("S{at}.{left}")
      left -= length
    }

    log.push("splice {parts.join(" + ")} + R 1m + R 1m into S{at + 1}")
  }

  expect stretches_in_little_memory(log) == 1000
}

fn stretch(reel: Size, start: Position, end: Position, is_reversed: Bool) -> Stretch {
  Stretch { reel, along: Span { start, end }, across: Span { start: 0, end: 10 }, is_reversed }
}

fn rewound(take roll: Winding) -> Winding {
  var core = Winding.empty(roll.width)
  length = roll.length
  core.wind_from(edit roll, length)
  core
}

// 100 of reel 0, spliced to 50 of reel 1.
fn spliced() -> Winding {
  var first = Winding.of_reel(0, 100, 10), second = Winding.of_reel(1, 50, 10)
  var roll = Winding.empty(10)
  roll.wind_from(edit first, 100)
  roll.wind_from(edit second, 50)
  roll
}

test "a cut takes the outer paper and turns it, and leaves the rest as it was" {
  var reel = Winding.of_reel(0, 100, 10), roll = Winding.empty(10)
  roll.wind_from(edit reel, 30)
  expect roll.stretches == [stretch(0, 70, 100, true)]
  expect reel.stretches == [stretch(0, 0, 70, false)]
}

test "a rewind reverses the order of the stretches, and each stretch" {
  expect spliced().stretches == [stretch(0, 0, 100, true), stretch(1, 0, 50, true)]
  expect rewound(spliced()).stretches == [stretch(1, 0, 50, false), stretch(0, 0, 100, false)]
  expect rewound(rewound(spliced())) == spliced()
}

test "a cut can pass a splice" {
  var source = spliced(), roll = Winding.empty(10)
  roll.wind_from(edit source, 60)
  expect roll.stretches == [stretch(1, 0, 50, false), stretch(0, 0, 10, false)]
  expect source.stretches == [stretch(0, 10, 100, true)]
}

test "a cut at a splice leaves no empty stretch" {
  var source = spliced(), roll = Winding.empty(10)
  roll.wind_from(edit source, 50)
  expect roll.stretches == [stretch(1, 0, 50, false)]
  expect source.stretches == [stretch(0, 0, 100, true)]
}

test "a lane has its share of every stretch, and a lane of a lane adds up the offsets" {
  lane = spliced().lane(Span { start: 2, end: 9 }).lane(Span { start: 1, end: 4 })
  expect lane.width == 3 and lane.length == 150
  expect lane.stretches
    == spliced().stretches.map(whole => Stretch { ..whole, across: Span { start: 3, end: 6 } })
}

test "a segment has the paper between two distances from the core, unturned" {
  expect spliced().segment(Span { start: 98, end: 103 }).stretches
    == [stretch(0, 0, 2, true), stretch(1, 47, 50, true)]
  expect rewound(spliced()).segment(Span { start: 47, end: 52 }).stretches
    == [stretch(1, 47, 50, false), stretch(0, 0, 2, false)]
  expect spliced().segment(Span { start: 0, end: 150 }) == spliced()
}

test "a segment that only touches a splice has one stretch" {
  expect spliced().segment(Span { start: 90, end: 100 }).stretches == [stretch(0, 0, 10, true)]
  expect spliced().segment(Span { start: 100, end: 110 }).stretches == [stretch(1, 40, 50, true)]
}

test "a roll that has been cut down has the segments that it had before" {
  var source = spliced(), roll = Winding.empty(10)
  roll.wind_from(edit source, each(10, 50, 60))
  between = Span { start: 80, end: source.length }
  expect source.segment(between) == spliced().segment(between)
}

// Each stretch is 2 long, and comes from the reel that has its number.
fn wind_on_reels(edit roll: Winding, first: Size, end: Size) {
  for number in first..end {
    var reel = Winding.of_reel(number, 2, 10)
    roll.wind_from(edit reel, 2)
  }
}

test "every place is found on a roll that has gained and lost milestones" {
  kept = each(1, 63, 64, 65, 128, 129)
  var roll = Winding.empty(10), scrap = Winding.empty(10)
  wind_on_reels(edit roll, 0, 200)
  scrap.wind_from(edit roll, 1)
  scrap.wind_from(edit roll, 399 - 2 * kept)
  wind_on_reels(edit roll, kept, 200)
  for number in 0..199 {
    expect roll.segment(Span { start: 2 * number, end: 2 * number + 1 }).stretches
      == [stretch(number, 1, 2, true)]
    expect roll.segment(Span { start: 2 * number + 1, end: 2 * number + 3 }).stretches
      == [stretch(number, 0, 1, true), stretch(number + 1, 1, 2, true)]
  }
}

fn area(along: (Position, Position), across: (Position, Position)) -> Area {
  Area {
    along: Span { start: along.0, end: along.1 },
    across: Span { start: across.0, end: across.1 },
  }
}

// One reel, 100 long and 10 wide, with these defects.
fn reel_with(areas: [Area]) -> List<Reel> {
  patches = List.filled_by(areas.size, at => Patch { defect: at, area: areas[at] })
  [Reel { name: "R", area: area((0, 100), (0, 10)), patches }]
}

fn cut(edit source: Winding, length: Int) -> Winding {
  var roll = Winding.empty(source.width)
  roll.wind_from(edit source, length)
  roll
}

fn marks_of(winding: Winding, reels: [Reel]) -> List<Mark> {
  locate(winding, reels.map(reel => PatchIndex(reel.patches)))
}

fn areas_on(winding: Winding, reels: [Reel]) -> List<Area> {
  marks_of(winding, reels).map(mark => mark.area)
}

test "one rewind reverses the defects, and a second puts them back" {
  logged = [area((0, 1), (0, 10)), area((20, 25), (3, 4))]
  reels = reel_with(logged)
  var reel = Winding.of_reel(0, 100, 10)
  var once = cut(edit reel, 100)
  expect areas_on(once, reels) == [area((75, 80), (3, 4)), area((99, 100), (0, 10))]
  expect areas_on(cut(edit once, 100), reels) == logged
}

test "a defect that straddles a cut and a slit is on all four pieces" {
  reels = reel_with([area((68, 75), (3, 7))])
  var reel = Winding.of_reel(0, 100, 10)
  roll = cut(edit reel, 30)
  front = Span { start: 0, end: 4 }
  back = Span { start: 4, end: 10 }
  expect areas_on(roll.lane(front), reels) == [area((25, 30), (3, 4))]
  expect areas_on(roll.lane(back), reels) == [area((25, 30), (0, 3))]
  expect areas_on(reel.lane(front), reels) == [area((68, 70), (3, 4))]
  expect areas_on(reel.lane(back), reels) == [area((68, 70), (0, 3))]
}

test "a defect that only touches a cut stays on its own side, whole" {
  defect = Defect { name: "D", line: 2, source: 0, length: 5, width: 4, note: "" }
  reels = reel_with([area((70, 75), (3, 7))])
  var reel = Winding.of_reel(0, 100, 10)
  roll = cut(edit reel, 30)
  expect marks_of(reel, reels).is_empty()
  expect marks_of(roll, reels).map(mark => mark.is_whole(defect)) == [true]
}

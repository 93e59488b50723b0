// Carries out a `reel` record.
part of mill

fn Mill.add_reel(edit self, reel: NewReel, line: Int) {
  @check_unused(reel.name)
  index = @reels.size
  area = Area {
    along: Span { start: 0, end: reel.length },
    across: Span { start: 0, end: reel.width },
  }

  @piece_by_name[reel.name] = @pieces.size
  @reels.push(Reel { name: reel.name, area })
  winding = Winding.of_reel(index, reel.length, reel.width)
  @pieces.push(Piece(:reel(index), line, winding))
}

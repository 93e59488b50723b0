// All the paper and the defects that the log has spoken of so far.

// The code that carries out each kind of record.
part apply/defect, apply/found, apply/reel, apply/run

// What that code should do, for the claims. The terms there call none of that code, so that a slip
// in it can't change them.
part rules/accepted, rules/invariants, rules/rejected, rules/rewinds

// The steps of the proofs that the code keeps those rules.
part lemmas/found, lemmas/run

import ./defects { Area, Defect, Patch, Reel }
import ./lengths { Extent, Span }
import ./records { Feed, Finding, Lane, NewDefect, NewReel, Record, Run, Target }
import ./rejections { Rejection }
import ./windings { Spot, Stretch, Winding, copies, has_splice, origin, origin_is_held, place_of }

pub type Kind = reel(Size) | roll(Text) | waste

// Where some paper is: still on its reel, on a roll or in the waste. A piece that's been used up
// stays here with an empty winding, so that a later record can be told when that happened.
pub data Piece {
  kind: Kind,
  made_on: Int,
  length_as_made: Int,
  last_unwound_on: Int? = none,
  winding: Winding,
}

fn Piece.new(take kind: Kind, line: Int, take winding: Winding) -> Piece {
  Piece { kind, made_on: line, length_as_made: winding.length, winding }
}

pub type Mill {
  pub readonly reels: List<Reel> = [],
  pub readonly pieces: List<Piece> = [],
  pub readonly defects: List<Defect> = [],  // In the order of the log.
  piece_by_name: Map<Text, Size> = Map(),
  // A defect's name is taken on each of its reels.
  defect_by_name: Map<(Size, Text), Size> = Map(),
}
  // Every spot of every reel is in exactly one place, and there's no other paper.
  claim every spot: Spot {
    copies_in(@pieces, spot) == if was_made(@reels, spot) { 1 } else { 0 }
  }

  // A name leads to the piece that the report shows under it, and no two pieces have one name.
  claim names_match(@piece_by_name, @pieces, @reels)
  claim every number, reel in @reels {
    @piece_by_name.get(reel.name) is some(at)
      and at < @pieces.size
      and @pieces[at].kind is :reel(its)
      and its == number
  }

  // The names that are taken on a reel are just those of the defects that have a patch there, and
  // each leads to its defect.
  claim patches_are_named(@defect_by_name, @defects, @reels)
  claim names_have_patches(@defect_by_name, @defects, @reels)

  // A reel's paper begins at its core and its front edge.
  claim every reel in @reels { reel.area.along.start == 0 and reel.area.across.start == 0 }

  // Whoever cites a piece that has lost paper can be told when that happened.
  claim every piece in @pieces { has_line_if_unwound(piece) }

  // Once a defect has been accepted, nothing moves it, changes it or drops it.
  claim every method {
    (old @defects).is_prefix_of(@defects) and keeps_patches(old @reels, @reels)
  }

pub fn Mill.new() -> Mill { Mill {} }

// What the log calls a piece.
pub fn Mill.name_in_log(self, piece: Piece) -> Str {
  match piece.kind {
    :reel(reel) => @reels[reel].name
    :roll(name) => name
    :waste => "waste"
  }
}

pub fn Mill.apply(edit self, record: Record, line: Int) {
  // So the claims below cover every record, and a bad one can't crash in place of being rejected.
  claim never panics

  // A record is rejected if it cites something unknown, or asks for paper that's gone, even if it
  // was the record's own earlier feeds that took it.
  claim if record is :run(run) and not (old self).can_supply(run.feeds) { fails }
  claim if record is :defect(defect) and not (old self).has_reel(defect.reel) { fails }

  // A record is accepted if, and only if, it could have happened.
  claim succeeds == (old self).allows(record)

  // An accepted run turns its paper once, keeps its feeds in order, and moves no other paper.
  claim if succeeds and record is :run(run) {
    (old self).is_run_to(run, @pieces) and @reels == old @reels and @defects == old @defects
  }

  // An accepted reel or defect is kept just as its record gave it, and nothing else changes.
  claim if succeeds and record is :reel(reel) { (old self).gains_reel(reel, self) }
  claim if succeeds and record is :defect(defect) { (old self).gains_defect(defect, self) }

  // An accepted finding marks the paper that's at its place, once, and nothing else changes.
  claim if succeeds and record is :found(finding) { (old self).gains_finding(finding, self) }

  // What an accepted record does is put down to its line, and nothing else is.
  claim if succeeds { (old self).dates_changes(line, self) }

  // The reason that's given is true of the record, and so is any line that it cites.
  claim if fails Rejection(why) { (old self).bears_out(why, record, line) }

  // A rejected record changes nothing.
  claim if fails { identical(self, old self) }

  match record {
    :reel(reel) => @add_reel(reel, line)
    :defect(defect) => @add_defect(defect, line)
    :found(finding) => @add_finding(finding, line)
    :run(run) => @run_winder(run, line)
  }
}

// A name is never given again, even once its paper is gone, so that it has just one ancestry.
fn Mill.check_unused(self, name: Str) {
  if @piece_by_name.get(name) is some(piece) {
    fail Rejection.name_taken(name, @pieces[piece].made_on)
  }
}

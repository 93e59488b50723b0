// Why the mill refuses a record that's well formed.
import ./defects { Area }
import ./lengths { in_metres, in_millimetres }

pub type Rejection =
  | unknown_source(name: Text)
  | unknown_reel(name: Text)
  | not_a_reel(name: Text)
  | name_taken(name: Text, line: Int)
  | defect_repeated(name: Text, line: Int)
  | off_the_reel(name: Text, reel: Area)
  | found_too_late(name: Text, line: Int)
  | off_the_roll(name: Text, length: Int, width: Int)
  | across_a_splice
  | used_up(name: Text, line: Int)
  | overdrawn(name: Text, left: Int, line: Int)
  | too_short(name: Text, left: Int, length_as_made: Int)
  | widths_differ(name: Text, width: Int, earlier_width: Int)
  | lanes_too_wide(width: Int)
  | lanes_too_narrow(width: Int, spare: Int)
  | too_long_to_count

pub fn Rejection.reason(self) -> Text {
  match self {
    :unknown_source(name) => "unknown reel or roll {name}"
    :unknown_reel(name) => "unknown reel {name}"
    :not_a_reel(name) =>
      "{name} is a roll, but a defect is located on its original reel (log it with 'found')"
    :name_taken(name, line) => "the name {name} was already given on line {line}"
    :defect_repeated(name, line) => "this reel's defect {name} was already logged on line {line}"
    :off_the_reel(name, reel) => does_not_fit(name, reel.along.size(), reel.across.size())
    :found_too_late(name, line) =>
      "{name} was used up on line {line}, so log the defect before that line"
    :off_the_roll(name, length, width) => does_not_fit(name, length, width)
    :across_a_splice => "a defect across the reel can't cross a splice"
    :used_up(name, line) => "material used twice: {name} was used up on line {line}"
    :overdrawn(name, left, line) =>
      "material used twice: {name} has only {in_metres(left)} left after line {line}"
    :too_short(name, left, length_as_made) if left == length_as_made =>
      "{name} is only {in_metres(left)} long"
    :too_short(name, left, length_as_made) =>
      "{name} was only {in_metres(length_as_made)} long to begin with, and has "
        + "{in_metres(left)} left"
    :widths_differ(name, width, earlier_width) =>
      "{name} is {in_millimetres(width)} wide, so it can't be spliced to paper that's "
        + "{in_millimetres(earlier_width)} wide"
    :lanes_too_wide(width) =>
      "the lanes need more than the paper's width of {in_millimetres(width)}"
    :lanes_too_narrow(width, spare) =>
      "the lanes leave {in_millimetres(spare)} of the paper's {in_millimetres(width)} unaccounted "
        + "for (list any trim as waste)"
    :too_long_to_count => "the spliced length is over {in_metres(Int.max_value())}"
  }
}

fn does_not_fit(name: Str, length: Int, width: Int) -> Text {
  "the defect doesn't fit on {name}, which is {in_metres(length)} long and "
    + "{in_millimetres(width)} wide"
}

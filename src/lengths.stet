// Distances along and across the paper. Each is a whole number of micrometres, so that turning a
// roll around is exact.

type Metres = Decimal(6)
type Millimetres = Decimal(3)

// A distance from a core or an edge.
pub type Position = Int where it >= 0

// The length or the width of some paper.
pub type Extent = Int where it > 0

// The micrometres from `start` up to `end`. Two spans that only touch have no paper in common.
pub data Span { start: Position, end: Position } where start < end

pub fn Span.size(self) -> Extent { @end - @start }

// The same paper, measured from the other end of a roll that's this long.
pub fn Span.mirrored(self, length: Int) -> Span {
  require @end <= length

  Span { start: length - @end, end: length - @start }
}

pub type Unreadable = not_a_distance | too_fine | too_large

// Reads a distance such as "12.5m" or "300mm", and never rounds it.
pub fn parse(word: Str) -> Position {
  if word.strip_suffix("mm") is some(number) { return micrometres<Millimetres>(number) }
  micrometres<Metres>(word.strip_suffix("m") else fail Unreadable.not_a_distance)
}

fn micrometres<Unit: Decimal>(number: Str) -> Position {
  // Unit.read would also take a sign, an exponent or a bare point.
  (whole, after_point) = number.cut('.')
  fraction = after_point else "0"
  if not is_digits(whole) or not is_digits(fraction) { fail Unreadable.not_a_distance }
  if Unit.read(number) is some(distance) { return Position(distance.units) }
  if Unit.read("0.{fraction}") is none { fail Unreadable.too_fine }
  fail Unreadable.too_large
}

fn is_digits(text: Str) -> Bool {
  not text.is_empty() and text.bytes.all(byte => byte.is_digit())
}

pub fn in_metres(distance: Int) -> Text {
  "{Metres.units(distance).text().without_trailing_zeros()}m"
}

pub fn in_millimetres(distance: Int) -> Text {
  "{Millimetres.units(distance).text().without_trailing_zeros()}mm"
}

pub fn Span.in_metres(self) -> Text { "{in_metres(@start)}..{in_metres(@end)}" }

pub fn Span.in_millimetres(self) -> Text { "{in_millimetres(@start)}..{in_millimetres(@end)}" }

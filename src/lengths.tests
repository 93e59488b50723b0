test "either unit is read exactly" {
  expect parse("12.5m") == 12_500_000
  expect parse("12500mm") == 12_500_000
  expect parse("0.000001m") == 1
  expect parse("0.001mm") == 1
  expect parse("0m") == 0
  expect parse("9223372036854.775807m") == Int.max_value()
}

test "a distance needs plain digits and a unit" {
  expect parse(each("", "m", "mm", "12", "12cm", "12M", "12mmm")) fails :not_a_distance
  expect parse(each("-1m", "+1m", "1e3m", ".5m", "5.m", "1.2.3m", "1,200m")) fails :not_a_distance
}

test "a distance that's too fine or too large is refused, not rounded" {
  expect parse(each("0.0000001m", "1.0005mm")) fails :too_fine
  expect parse("9223372036854.775808m") fails :too_large
}

test "distances are written without needless zeros" {
  expect in_metres(1_200_000_000) == "1200m"
  expect Span { start: 0, end: 1_500_000 }.in_metres() == "0m..1.5m"
  expect Span { start: 1, end: 1_500_000 }.in_millimetres() == "0.001mm..1500mm"
}

test "every distance reads back as it was written" (distance: Position) {
  expect parse(in_metres(distance)) == distance
  expect parse(in_millimetres(distance)) == distance
}

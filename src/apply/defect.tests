test "a defect has to fit on its reel as it was made" {
  expect reason(["scrap R", "defect D on R along 0m..100m across 0mm..10mm"]) == "accepted"
  area = each("along 0m..100.001m across 0mm..1mm", "along 0m..1m across 9mm..11mm")
  expect reason(["defect D on R {area}"])
    == "the defect doesn't fit on R, which is 100m long and 10mm wide"
}

test "a finding has to fit on what's left of its reel or roll" {
  from = each("core", "outer end")
  cut: List<Str> = ["slit R 60m into A 4mm, waste rest", "scrap A 10m"]
  expect reason(cut + ["found F on A from {from} 0m..50m across 0mm..4mm"]) == "accepted"
  expect reason(cut + ["found F on R from {from} 0m..40m across 0mm..10mm"]) == "accepted"
  expect reason(cut + ["found F on R from {from} 1m..41m across 0mm..1mm"])
    == "the defect doesn't fit on R, which is 40m long and 10mm wide"
  area = each(
    "0m..50.000001m across 0mm..1mm",
    "0m..1m across 0mm..4.001mm",
    "0m..9223372036854.775807m across 0mm..1mm",
  )
  expect reason(cut + ["found F on A from {from} {area}"])
    == "the defect doesn't fit on A, which is 50m long and 4mm wide"
}

test "a finding's name is taken on each reel that it reaches, and not on one that it touches" {
  splice = "splice R + S into A"
  on_s = "defect F on S along 0m..1m across 0mm..1mm"
  touching = "found F on A from core 99m..100m across 0mm..1mm"
  crossing = "found F on A from core 99m..101m across 0mm..1mm"
  expect reason([splice, on_s, touching]) == "accepted"
  expect reason([splice, touching, on_s]) == "accepted"
  expect reason([splice, on_s, crossing]) == "this reel's defect F was already logged on line 5"
  expect reason([splice, crossing, on_s]) == "this reel's defect F was already logged on line 5"
  expect reason(["splice R 100m + S into A", touching, touching])
    == "this reel's defect F was already logged on line 5"
}

test "a finding that reaches one reel twice doesn't clash with itself" {
  expect reason([
    "splice R 10m + S 1m + R into A",
    "found F on A from core 9m..12m across 0mm..1mm",
  ]) == "accepted"
}

test "a finding is rejected for the first reason that applies" {
  on_r = "defect F on R along 0m..1m across 0mm..1mm"
  spliced: List<Str> = [on_r, "splice R + S into A"]
  too_long = "found F on A from core 99m..151m across reel"
  expect reason([on_r, too_long]) == "unknown reel or roll A"
  expect reason(spliced + ["scrap A 1m", "scrap A", too_long])
    == "A was used up on line 7, so log the defect before that line"
  expect reason(spliced + [too_long])
    == "the defect doesn't fit on A, which is 150m long and 10mm wide"
  expect reason(spliced + ["found F on A from core 99m..150m across reel"])
    == "a defect across the reel can't cross a splice"
  expect reason(spliced + ["found F on A from core 99m..100m across reel"])
    == "this reel's defect F was already logged on line 4"
}

import random

fn random_span(edit rng: random.Rng) -> Span {
  start = rng.below(200)
  longest = if rng.below(10) == 0 { 200 } else { 3 }
  Span { start, end: start + 1 + rng.below(longest) }
}

test "a search finds the spans that share a micrometre with the window" (seed: u32, count: u8) {
  var rng = random.new(seed)
  spans = List.filled_by(count, _ => random_span(edit rng))
  window = random_span(edit rng)
  micrometres = List.filled_by(window.size(), at => window.start + at)
  expect SpanIndex(spans).overlapping(window) == List
    .filled_by(spans.size, at => Size(at))
    .filter(at => micrometres.any(along => spans[at].start <= along < spans[at].end))
}

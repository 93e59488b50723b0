// Finds the spans that overlap a window, without looking at all the others.
import ./lengths { Span }

const leaf_size = 16

pub type SpanIndex { pub readonly spans: List<Span>, tree: Tree }
  claim @tree.is_sound(@spans)
  claim every number: Int { @tree.times_held(number) == Int(0 <= number < @spans.size) }

// A leaf lists spans by their numbers. All the spans below a fork lie from its start to its end.
type Tree = leaf(List<Size>) | fork(start: Int, end: Int, low: Tree, high: Tree)

pub spec fn times_listed(numbers: [Size], number: Int) -> Int {
  numbers.count(listed => listed == number)
}

pub spec fn overlaps(spans: [Span], number: Int, window: Span) -> Bool {
  0 <= number < spans.size and spans[number].start < window.end and window.start < spans[number].end
}

spec fn Tree.times_held(self, number: Int) -> Int {
  claim result >= 0

  match self {
    :leaf(numbers) => times_listed(numbers, number)
    :fork(_, _, low, high) => low.times_held(number) + high.times_held(number)
  }
}

spec fn Tree.is_sound(self, spans: [Span]) -> Bool {
  match self {
    :leaf(numbers) => every number in numbers { number < spans.size }
    :fork(start, end, low, high) => low.is_sound(spans)
      and high.is_sound(spans)
      and every number, span in spans {
        if @times_held(number) > 0 { start <= span.start and span.end <= end }
      }
  }
}

pub fn SpanIndex.new(take spans: List<Span>) -> SpanIndex {
  claim result.spans == old spans

  var numbers = List<Size>()
  for number in 0..spans.size {
    // Each span is listed once, and sorting doesn't change that.
    invariant every other: Int { times_listed(numbers, other) == Int(0 <= other < number) }

    numbers.push(number)
  }

  numbers.sort_by(number => spans[number].start)
  tree = tree_of(numbers, spans)
  SpanIndex { spans, tree }
}

// Any order gives the right answers, but a search is only quick if neighbours are close together.
fn tree_of(numbers: [Size], spans: [Span]) -> Tree {
  proved require every number in numbers { number < spans.size }

  claim result.is_sound(spans)
  claim every number: Int { result.times_held(number) == times_listed(numbers, number) }

  if numbers.size <= leaf_size { return :leaf(numbers) }
  var start = Int.max_value(), end = 0
  for number in numbers {
    start = min(start, spans[number].start)
    end = max(end, spans[number].end)
  }

  half = numbers.size / 2
  :fork(start, end, tree_of(numbers[..half], spans), tree_of(numbers[half..], spans))
}

// The numbers of the spans that have some paper in common with the window, in order.
pub fn SpanIndex.overlapping(self, window: Span) -> List<Size> {
  claim every number: Int {
    times_listed(result, number) == Int(overlaps(@spans, number, window))
  }

  claim every at in 1..result.size { result[at - 1] < result[at] }

  var hits = List<Size>()
  @tree.search(@spans, window, edit hits)
  hits.sort()
  prove every at in 1..hits.size { hits[at - 1] != hits[at] } by { repeat_is_counted(hits, at) }
  hits
}

proof fn repeat_is_counted(numbers: [Size], at: Int) {
  require 1 <= at < numbers.size

  claim if numbers[at - 1] == numbers[at] { times_listed(numbers, numbers[at]) >= 2 }
}

fn Tree.search(self, spans: [Span], window: Span, edit hits: List<Size>) {
  proved require @is_sound(spans)

  claim every number: Int {
    times_listed(hits, number)
      == times_listed(old hits, number)
        + if overlaps(spans, number, window) { @times_held(number) } else { 0 }
  }

  match self {
    :leaf(numbers) => for at, number in numbers {
      invariant every other: Int {
        times_listed(hits, other)
          == times_listed(old hits, other)
            + if overlaps(spans, other, window) { times_listed(numbers[..at], other) } else { 0 }
      }

      if spans[number].start < window.end and window.start < spans[number].end { hits.push(number) }
    }
    :fork(start, end, low, high) => if start < window.end and window.start < end {
      low.search(spans, window, edit hits)
      high.search(spans, window, edit hits)
    }
  }
}

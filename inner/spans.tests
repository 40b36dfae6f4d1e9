type Small = Int where 0 <= it < 40

fn spans_of(ranges: [(Small, Small)]) -> Spans {
  var spans = Spans()
  for (start, extra) in ranges { spans.add(Span { start, end: start + 1 + extra / 4 }) }
  spans
}

test "two sets together have just the numbers that were added to either" (
  ours: List<(Small, Small)>,
  theirs: List<(Small, Small)>,
) {
  var spans = spans_of(ours)
  spans.add_all(spans_of(theirs))
  for number in 0..60 {
    expect spans.has(number)
      == (ours + theirs).any(((start, extra)) => start <= number <= start + extra / 4)
  }
}

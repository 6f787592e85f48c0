import ./samples { span }

expect merge([]).is_empty()
expect merge([span(5, 9), span(20, 20), span(1, 5), span(2, 3)]) == [span(1, 9), span(20, 20)]

type Small = Int where 0 <= it <= 30

test "merging adds no depth and loses none" (ends: List<(Small, Small)>) {
  spans = ends.map(((a, b)) => span(min(a, b), max(a, b)))
  merged = merge(spans)
  for depth in 0..=30 {
    step = span(depth, depth + 1)
    expect merged.any(whole => whole.has(depth)) == spans.any(part => part.has(depth))
    expect merged.any(whole => whole.covers(step)) == spans.any(part => part.covers(step))
  }
}

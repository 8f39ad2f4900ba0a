type Offset = Int where 0 <= it <= 20
data Span { start: Offset, extra: Offset }

fn Span.range(self) -> Range { Range { start: @start, end: @start + 1 + @extra / 4 } }

test "a set of unsorted ranges has just their bytes" (spans: List<Span>, probe: Span) {
  ranges = spans.map(span => span.range())
  set = RangeSet.of(ranges)
  members = List.filled_by(30, i => i).filter(i => ranges.any(r => r.start <= i < r.end))
  expect set.byte_count() == members.size

  wanted = probe.range()
  expect set.overlaps(wanted) == members.any(i => wanted.start <= i < wanted.end)
}

test "ranges that are inserted in any order are merged" (spans: List<Span>) {
  var set = RangeSet()
  for span in spans { set.insert(span.range()) }
  expect set == RangeSet.of(spans.map(Span.range))
}

fn members(set: RangeSet) -> List<Int> {
  List.filled_by(30, i => i).filter(i => set.ranges.any(range => range.start <= i < range.end))
}

test "sets combine byte by byte" (first: List<Span>, second: List<Span>, from: Offset) {
  (a, b) = (RangeSet.of(first.map(Span.range)), RangeSet.of(second.map(Span.range)))
  expect members(a.without(b)) == members(a).filter(i => not members(b).has(i))
  expect members(a.intersection(b)) == members(a).filter(i => members(b).has(i))
  expect members(a.union(b)) == (members(a) + members(b.without(a))).sorted()
  expect a.first_from(from) == copy a.without(RangeSet.below(from)).ranges.first()
}

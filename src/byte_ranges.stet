// Sets of byte offsets, such as a source's bad ranges.

// The bytes from `start` up to, but not including, `end`.
pub data Range { start: Int, end: Int } where 0 <= start < end

pub type RangeSet { pub readonly ranges: List<Range> = [] }
  // The ranges are in order, and no two overlap or touch.
  claim every i in 0..@ranges.size {
    every j in 0..i { @ranges[j].end < @ranges[i].start }
  }

pub fn RangeSet.new() -> RangeSet {
  claim result.ranges.is_empty()

  RangeSet {}
}

pub spec fn is_in(ranges: [Range], offset: Int) -> Bool {
  any range in ranges { range.start <= offset < range.end }
}

pub spec fn RangeSet.has(self, offset: Int) -> Bool { is_in(@ranges, offset) }

pub spec fn RangeSet.ends_by(self, end: Int) -> Bool {
  every offset: Int {
    if @has(offset) { offset < end }
  }
}

// Adds a range that doesn't start before the last one does.
pub fn RangeSet.add(edit self, range: Range) {
  require if @ranges.last() is some(last) { last.start <= range.start }
  proved require if @ranges.last() is some(last) { last.start <= range.start }
  claim every offset: Int {
    @has(offset) == ((old self).has(offset) or range.start <= offset < range.end)
  }

  if edit @ranges.last() is some(last) and range.start <= last.end {
    last.end = max(last.end, range.end)
  } else {
    @ranges.push(range)
  }
}

pub fn RangeSet.byte_count(self) -> Int { @ranges.sum(range => range.end - range.start) }

// The ranges may overlap, and may be in any order.
pub fn RangeSet.of(ranges: [Range]) -> RangeSet {
  claim every offset: Int { result.has(offset) == is_in(ranges, offset) }

  var set = RangeSet()
  in_order = ranges.sorted_by(range => range.start)
  for done, range in in_order {
    invariant every offset: Int { set.has(offset) == is_in(in_order[..done], offset) }

    set.add(range)
  }

  set
}

pub fn RangeSet.overlaps(self, other: Range) -> Bool {
  claim result == any offset in other.start..other.end { @has(offset) }

  next = @ranges.partition_point(range => range.end <= other.start)
  prove if @ranges.get(next) is some(range) and range.start < other.end {
    @has(max(range.start, other.start))
  }

  @ranges.get(next) is some(range) and range.start < other.end
}

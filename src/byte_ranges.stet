// Sets of byte offsets, such as a source's bad ranges.

// The bytes from `start` up to, but not including, `end`.
pub data Range { start: Int, end: Int } where 0 <= start < end

pub fn Range.size(self) -> Int { @end - @start }

pub spec fn Range.has(self, offset: Int) -> Bool { @start <= offset < @end }

pub type RangeSet { pub readonly ranges: List<Range> = [] }
  // The ranges are in order, and no two overlap or touch.
  claim every i in 0..@ranges.size {
    every j in 0..i { @ranges[j].end < @ranges[i].start }
  }

pub fn RangeSet.new() -> RangeSet {
  claim result.ranges.is_empty()

  RangeSet {}
}

pub spec fn is_in(ranges: [Range], offset: Int) -> Bool {
  any range in ranges { range.start <= offset < range.end }
}

pub spec fn RangeSet.has(self, offset: Int) -> Bool { is_in(@ranges, offset) }

pub spec fn RangeSet.ends_by(self, end: Int) -> Bool {
  every offset: Int {
    if @has(offset) { offset < end }
  }
}

// Adds a range that doesn't start before the last one does.
pub fn RangeSet.add(edit self, range: Range) {
  require if @ranges.last() is some(last) { last.start <= range.start }
  proved require if @ranges.last() is some(last) { last.start <= range.start }
  claim every offset: Int {
    @has(offset) == ((old self).has(offset) or range.start <= offset < range.end)
  }

  if edit @ranges.last() is some(last) and range.start <= last.end {
    last.end = max(last.end, range.end)
  } else {
    @ranges.push(range)
  }
}

// Adds a range anywhere. That's quick if few ranges come after it.
pub fn RangeSet.insert(edit self, range: Range) {
  claim every offset: Int {
    @has(offset) == ((old self).has(offset) or range.has(offset))
  }

  // It takes the place of those that it overlaps or touches.
  first = @ranges.partition_point(each => each.end < range.start)
  next = @ranges.partition_point(each => each.start <= range.end)
  if first >= next { return @ranges.insert(first, range) }
  @ranges[first] = Range {
    start: min(@ranges[first].start, range.start),
    end: max(@ranges[next - 1].end, range.end),
  }

  @ranges.remove_range(first + 1, next)
}

pub fn RangeSet.byte_count(self) -> Int { @ranges.sum(Range.size) }

// The ranges may overlap, and may be in any order.
pub fn RangeSet.of(ranges: [Range]) -> RangeSet {
  claim every offset: Int { result.has(offset) == is_in(ranges, offset) }

  var set = RangeSet()
  in_order = ranges.sorted_by(range => range.start)
  for done, range in in_order {
    invariant every offset: Int { set.has(offset) == is_in(in_order[..done], offset) }

    set.add(range)
  }

  set
}

pub fn RangeSet.overlaps(self, other: Range) -> Bool {
  claim result == any offset in other.start..other.end { @has(offset) }

  next = @ranges.partition_point(range => range.end <= other.start)
  prove if @ranges.get(next) is some(range) and range.start < other.end {
    @has(max(range.start, other.start))
  }

  @ranges.get(next) is some(range) and range.start < other.end
}

// The offsets from 0 up to `end`.
pub fn RangeSet.below(end: Int) -> RangeSet {
  claim every offset: Int { result.has(offset) == (0 <= offset < end) }

  var set = RangeSet()
  if end > 0 { set.add(Range { start: 0, end }) }
  set
}

// The first stretch of the set that's at or after `from`.
pub fn RangeSet.first_from(self, from: Int) -> Range? {
  claim if result is some(part) {
    from <= part.start
      and not @has(part.end)
      and every offset in from..part.end { @has(offset) == (offset >= part.start) }
  } else {
    @ends_by(from)
  }

  range = try @ranges.get(@ranges.partition_point(each => each.end <= from))
  Range { start: max(range.start, from), end: range.end }
}

pub fn RangeSet.union(self, other: RangeSet) -> RangeSet {
  claim every offset: Int { result.has(offset) == (@has(offset) or other.has(offset)) }

  RangeSet.of(copy @ranges + other.ranges)
}

pub fn RangeSet.intersection(self, other: RangeSet) -> RangeSet {
  claim every offset: Int { result.has(offset) == (@has(offset) and other.has(offset)) }

  @without(@without(other))
}

pub fn RangeSet.without(self, other: RangeSet) -> RangeSet {
  claim every offset: Int {
    result.has(offset) == (@has(offset) and not other.has(offset))
  }

  var set = RangeSet()
  for range in @ranges { set.add_gaps(other, range) }

  set
}

// Adds the parts of `range` that `other` doesn't have.
fn RangeSet.add_gaps(edit self, other: RangeSet, range: Range) {
  proved require @ends_by(range.start)
  claim every offset: Int {
    @has(offset)
      == ((old self).has(offset) or (range.start <= offset < range.end and not other.has(offset)))
  }

  var at = range.start
  while at < range.end {
    invariant at >= range.start and every offset: Int {
      @has(offset)
        == ((old self).has(offset)
          or (range.start <= offset < min(at, range.end) and not other.has(offset)))
    }

    part = other.first_from(at)
    end = min(part?.start else range.end, range.end)
    prove if @ranges.last() is some(last) { @has(last.start) }
    if at < end { @add(Range { start: at, end }) }
    at = part?.end else range.end
  }
}

pub spec fn RangeSet.touches_sector_of(self, offset: Int, sector: Int) -> Bool {
  sector > 0 and any range in @ranges {
    range.start - range.start % sector <= offset < range.end.round_up(sector)
  }
}

// The whole sectors that the set touches, as far as `length`.
pub fn RangeSet.widened(self, sector: Size, length: Size) -> RangeSet {
  require sector > 0
  proved require @ends_by(length)
  claim every offset: Int {
    result.has(offset) == (offset < length and @touches_sector_of(offset, sector))
  }

  claim every range in result.ranges {
    range.start % sector == 0 and (range.end % sector == 0 or range.end == length)
  }

  var set = RangeSet()
  for range in @ranges {
    set.add(Range {
      start: range.start - range.start % sector,
      end: min(range.end.round_up(sector), length),
    })
  }

  set
}

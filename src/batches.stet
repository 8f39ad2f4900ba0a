// Cuts the source's sectors that hold a wanted byte into numbered batches. The others get no
// number, so skipping them takes no time.
import ./byte_ranges { Range, RangeSet, is_in }
import ./device { ByteCount, Geometry }

// The batches from `first` up to `next` take these bytes in turn. Only the last may be short.
data Stretch { range: Range, first: Size, next: Size }

pub type Batches {
  pub readonly geometry: Geometry,
  pub readonly length: Size,
  pub readonly count: Size = 0,
  size: ByteCount,
  stretches: List<Stretch> = [],
  ranges: ProofOnly<List<Range>> = proof_only([]),  // each batch's own
}

pub spec fn Batches.start(self, number: Int) -> Int { @ranges.get(number)?.start else @length }
pub spec fn Batches.end(self, number: Int) -> Int { @ranges.get(number)?.end else @length }

pub spec fn Batches.has(self, offset: Int) -> Bool { is_in(@ranges, offset) }

pub spec fn Batches.covers(self, wanted: RangeSet) -> Bool {
  every offset: Int {
    if wanted.has(offset) { @has(offset) }
  }
}

pub fn Batches.new(geometry: Geometry, length: Size, wanted: RangeSet, size: ByteCount) -> Batches {
  require size % geometry.block == 0

  var batches = Batches { geometry, length, size }
  for range in wanted.widened(geometry.sector, length).ranges {
    // A run has to start where a block does, so what comes before that is a batch by itself.
    split = min(range.start.round_up(geometry.block), range.end)
    if range.start < split { batches.add(Range { start: range.start, end: split }) }
    if split < range.end { batches.add(Range { start: split, end: range.end }) }
  }

  batches
}

fn Batches.add(edit self, range: Range) {
  next = @count + range.size().ceil_div(@size)
  @stretches.push(Stretch { range, first: @count, next })
  @count = next
}

pub fn Batches.range(self, number: Size) -> Range {
  require number < @count
  claim result.start == @start(number) and result.end == @end(number)

  stretch = @stretches[@stretches.partition_point(each => each.next <= number)]
  start = stretch.range.start + (number - stretch.first) * @size
  Range { start, end: min(start + @size, stretch.range.end) }
}

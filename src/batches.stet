// Cuts the source's sectors that hold a wanted byte into numbered batches. The others get no
// number, so skipping them takes no time.
import ./byte_ranges { Range, RangeSet, is_in }
import ./device { ByteCount, Geometry }

// The batches from `first` up to `next` take these bytes in turn. Only the last may be short.
data Stretch { range: Range, first: Size, next: Size }

spec data Batch { start: Int, end: Int }

pub type Batches {
  pub readonly geometry: Geometry,
  pub readonly length: Size,
  pub readonly count: Size = 0,
  size: ByteCount,
  stretches: List<Stretch> = [],
  all: ProofOnly<List<Batch>> = proof_only([]),
}
  claim @all.size == @count and @size % @geometry.block == 0

  // The batches are in order, and each can be read by one call.
  claim every n in 0..@count {
    every earlier in 0..n { @all[earlier].end <= @all[n].start }
  }

  claim every batch in @all { @geometry.allows_batch(batch.start, batch.end, @length) }

  // The stretches stand for just those batches.
  claim @count == (@stretches.last()?.next else 0)
  claim every i, stretch in @stretches {
    stretch.first == (@stretches.get(i - 1)?.next else 0) and stretch.next <= @count
  }

  claim every stretch in @stretches {
    every n in stretch.first..stretch.next {
      @all[n].start == stretch.range.start + (n - stretch.first) * @size
        and @all[n].end == min(@all[n].start + @size, stretch.range.end)
    }
  }

// Past the last batch, these are the source's length.
pub spec fn Batches.start(self, number: Int) -> Int { @all.get(number)?.start else @length }
pub spec fn Batches.end(self, number: Int) -> Int { @all.get(number)?.end else @length }

pub spec fn Batches.has(self, offset: Int) -> Bool {
  any batch in @all { batch.start <= offset < batch.end }
}

pub spec fn Batches.covers(self, wanted: RangeSet) -> Bool {
  every offset: Int {
    if wanted.has(offset) { @has(offset) }
  }
}

// No wanted byte comes between this batch and the one before it.
pub proof fn nothing_between(batches: Batches, wanted: RangeSet, number: Int) {
  require batches.covers(wanted), 0 <= number <= batches.count
  claim every offset in 0..batches.start(number) {
    if wanted.has(offset) { number > 0 and offset < batches.end(number - 1) }
  }
}

pub fn Batches.new(geometry: Geometry, length: Size, wanted: RangeSet, size: ByteCount) -> Batches {
  proved require size % geometry.block == 0 and wanted.ends_by(length)
  claim result.geometry == geometry and result.length == length

  // They have every wanted byte, and no sector without one.
  claim result.covers(wanted)
  claim every offset: Int {
    if result.has(offset) { wanted.touches_sector_of(offset, geometry.sector) }
  }

  var batches = Batches { geometry, length, size }
  sectors = wanted.widened(geometry.sector, length)
  for done, range in sectors.ranges {
    invariant batches.geometry == geometry and batches.length == length and batches.size == size
    invariant every offset: Int { batches.has(offset) == is_in(sectors.ranges[..done], offset) }
    invariant every batch in batches.all { done > 0 and batch.end <= sectors.ranges[done - 1].end }

    // A run has to start where a block does, so what comes before that is a batch by itself.
    split = min(range.start.round_up(geometry.block), range.end)
    prove sectors.has(range.end - 1)
    if range.start < split { batches.add(Range { start: range.start, end: split }) }
    if split < range.end { batches.add(Range { start: split, end: range.end }) }
  }

  batches
}

fn Batches.add(edit self, range: Range) {
  proved require @geometry.allows_batch(range.start, range.end, @length)
  proved require every batch in @all { batch.end <= range.start }
  claim @geometry == old @geometry and @length == old @length and @size == old @size
  claim every batch in @all { batch.end <= range.end }
  claim every offset: Int {
    @has(offset) == ((old self).has(offset) or range.has(offset))
  }

  proof cut_is_allowed(@geometry, @length, range.start, range.end, @size)
  next = @count + range.size().ceil_div(@size)
  @stretches.push(Stretch { range, first: @count, next })
  @all = proof_only(@all + cut(range.start, range.end, @size))
  @count = next
}

spec fn cut(start: Int, end: Int, size: Int) -> [Batch] {
  decreases max(end - start, 0)
  claim if size > 0 and start < end { result.size == (end - start).ceil_div(size) }
  claim every batch in result { start <= batch.start < batch.end <= end }
  claim every n, batch in result {
    batch.start == start + n * size and batch.end == min(batch.start + size, end)
  }

  claim every n in 0..result.size {
    every earlier in 0..n { result[earlier].end <= result[n].start }
  }

  claim every offset in start..end {
    size <= 0 or any batch in result { batch.start <= offset < batch.end }
  }

  if size <= 0 or end <= start { return [] }
  [Batch { start, end: min(start + size, end) }] + cut(start + size, end, size)
}

proof fn cut_is_allowed(geometry: Geometry, length: Int, start: Int, end: Int, size: Int) {
  require geometry.allows_batch(start, end, length), size > 0, size % geometry.block == 0
  decreases end - start
  claim every batch in cut(start, end, size) {
    geometry.allows_batch(batch.start, batch.end, length)
  }

  if start + size < end { cut_is_allowed(geometry, length, start + size, end, size) }
}

pub fn Batches.range(self, number: Size) -> Range {
  require number < @count
  claim result.start == @start(number) and result.end == @end(number)

  stretch = @stretches[@stretches.partition_point(each => each.next <= number)]
  start = stretch.range.start + (number - stretch.first) * @size
  Range { start, end: min(start + @size, stretch.range.end) }
}

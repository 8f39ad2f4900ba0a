// The plainest way to resume a copy: a byte at a time, as NOTES.md's rules word it.
import ./byte_ranges { Range }
import ./device { Geometry }
import ./plain_map { Mark }
import ./reader

// What a rescue has left on the disk.
pub data Rescue { bytes: List<u8>, marks: List<Mark> }

pub data Resumed {
  rescue: Rescue,
  not_reread: List<Int> = [],  // each byte's offset
  reading: reader.Counts = reader.Counts {},
  written: List<Int> = [],  // where each block was written
  holes: Int = 0,
}

pub data Pass {
  from: Geometry,
  to: Geometry,
  bad_sectors: List<Int>,
  retries: Bool,
  rereads: List<Range>,
  leaves_holes: Bool,
}

pub fn Pass.is_reread(self, offset: Int) -> Bool {
  @rereads.any(range => range.start <= offset < range.end)
}

pub fn Pass.wants(self, offset: Int, mark: Mark) -> Bool {
  mark is :untried or (@retries and mark is :bad) or @is_reread(offset)
}

// Whether a wanted byte is among the `size` that start at `at`.
pub fn Pass.wants_any(self, marks: [Mark], at: Int, size: Int) -> Bool {
  any i in at..min(at + size, marks.size) { @wants(i, marks[i]) }
}

pub fn Pass.resume(self, source: [u8], before: Rescue) -> Resumed {
  var after = Resumed { rescue: before }
  for i, mark in before.marks {
    if not @wants(i, mark) { continue }
    is_bad = @bad_sectors.has(i / @from.sector)
    if is_bad and mark is :good {
      after.not_reread.push(i)
      continue  // Rule 9.
    }

    after.rescue.marks[i] = if is_bad { :bad } else { :good }
    after.rescue.bytes[i] = if is_bad { 0 } else { source[i] }
  }

  // Wanted sectors are read together if they're side by side in one block.
  var count = 0
  for at in 0..source.size by @from.sector {
    if not @wants_any(before.marks, at, @from.sector) { continue }
    count += 1
    next = at + @from.sector
    if next >= source.size
        or next % @from.block == 0
        or not @wants_any(before.marks, next, @from.sector) {
      @read(next / @from.sector - count, count, edit after.reading)
      count = 0
    }
  }

  for at in 0..source.size by @to.block {
    if not @wants_any(before.marks, at, @to.block) { continue }
    end = min(at + @to.block, source.size)
    stays_zero = (before.bytes[at..end] + after.rescue.bytes[at..end]).all(byte => byte == 0)
    if @leaves_holes and stays_zero { after.holes += 1 } else { after.written.push(at) }
  }

  after
}

// Reads `count` sectors, starting with the one whose number is `first`.
fn Pass.read(self, first: Int, count: Int, edit counts: reader.Counts) {
  counts.reads += 1
  if not @bad_sectors.any(n => first <= n < first + count) { return }
  counts.failed += 1
  if count > 1 {
    @read(first, count / 2, edit counts)
    @read(first + count / 2, count - count / 2, edit counts)
  }
}

// The reading side, which takes the source a batch of blocks at a time, and saves what it can of a
// block that can't be read whole.
import ./byte_ranges { Range, RangeSet, is_in }
import ./device { Geometry, Source }

pub type Reader {
  pub readonly geometry: Geometry,
  pub readonly length: Size,
  pub readonly counts: Counts = Counts {},
  pub readonly bad: RangeSet,
  pub readonly set_aside: List<Range> = [],  // what was in `bad` when the reader went back
}

pub data Counts { reads: Int = 0, failed: Int = 0 }

pub fn Reader.new(geometry: Geometry, length: Size) -> Reader {
  Reader { geometry, length, bad: RangeSet() }
}

pub spec fn Reader.has_lost(self, offset: Int) -> Bool {
  @bad.has(offset) or is_in(@set_aside, offset)
}

// Gets ready to read on from `at`. That may be behind a bad range, which is then set aside, since a
// RangeSet only grows at its end.
pub fn Reader.move_to(edit self, at: Size) {
  claim @bad.ends_by(at)
  claim @set_aside + @bad.ranges == old @set_aside + old @bad.ranges
  claim every offset: Int { @has_lost(offset) == (old self).has_lost(offset) }

  if @bad.ranges.last() is some(last) and last.end > at {
    @set_aside.extend(@bad.ranges)
    @bad = RangeSet()
  }
}

pub fn Reader.all_bad(self) -> RangeSet {
  claim every offset: Int { result.has(offset) == @has_lost(offset) }

  RangeSet.of(@set_aside + @bad.ranges)
}

// Every read that succeeded gave what `image` has at that offset.
pub spec fn source_holds(image: [u8]) -> Bool {
  every Source.read(at, into) returned answer {
    if answer is :done {
      every i in 0..into.size { into[i] == (image.get(at + i) else 0) }
    }
  }
}

// The sector that has this byte was tried by itself, and couldn't be read.
pub spec fn failed_alone(offset: Int, sector: Int) -> Bool {
  any Source.read(at, into) returned :unreadable {
    into.size == sector and at <= offset < at + sector
  }
}

// A read ended in something worse than a bad sector.
spec fn source_broke() -> Bool {
  any Source.read(_, _) returned answer { answer is not :done | :unreadable }
}

// What the copy should have at this offset.
spec fn saved_byte(image: [u8], bad: RangeSet, offset: Int) -> u8 {
  if bad.has(offset) { 0 } else { image.get(offset) else 0 }
}

// Replaces the buffer's contents with the batch's bytes. Batches have to be read in order, unless
// `move_to` comes between them.
pub fn Reader.read_batch(edit self, batch: Range, edit buffer: List<u8>) {
  proved require @geometry.allows_batch(batch.start, batch.end, @length)
    and @bad.ends_by(batch.start)
  spec at = batch.start
  claim @geometry == old @geometry and @length == old @length and @set_aside == old @set_aside
  claim before Source.read(from, into) { (old @geometry).allows_read(from, into.size) }
  claim before Source.read(from, into) {
    at <= from and min(from + into.size, old @length) <= batch.end
  }

  claim if fails { source_broke() }
  claim if succeeds { buffer.size == batch.size() }
  claim every image: List<u8> {
    if succeeds and source_holds(image) {
      every i in 0..buffer.size { buffer[i] == saved_byte(image, @bad, at + i) }
    }
  }

  claim if succeeds { @bad.ends_by(at + buffer.size) }

  // A byte is given up exactly if its own sector is bad, and nothing is ever taken off the list.
  claim every offset: Int {
    @bad.has(offset)
      == ((old @bad).has(offset) or (offset < @length and failed_alone(offset, @geometry.sector)))
  }

  claim every offset: Int {
    if failed_alone(offset, @geometry.sector) { offset >= at }
  }

  padded_size = batch.size().round_up(@geometry.sector)
  buffer.grow_to(padded_size, 0)
  @rescue(batch.start, edit buffer[..padded_size])
  buffer.truncate(batch.size())
}

// Reads whole sectors. If that fails, it tries each half in turn, down to single blocks and then to
// single sectors, so one bad sector among a block's n costs about 2 log2(n) more reads.
fn Reader.rescue(edit self, at: Int, edit into: [u8]) {
  proved require @geometry.allows_read(at, into.size) and @bad.ends_by(at)
  claim before Source.read(from, part) { (old @geometry).allows_read(from, part.size) }
  claim before Source.read(from, part) { at <= from and from + part.size <= at + old into.size }
  claim if fails { source_broke() }
  claim @geometry == old @geometry and @length == old @length and @set_aside == old @set_aside
  claim every image: List<u8> {
    if succeeds and source_holds(image) {
      every i in 0..into.size {
        if at + i < @length { into[i] == saved_byte(image, @bad, at + i) }
      }
    }
  }

  claim every offset: Int {
    @bad.has(offset)
      == ((old @bad).has(offset) or (offset < @length and failed_alone(offset, @geometry.sector)))
  }

  claim every offset: Int {
    if failed_alone(offset, @geometry.sector) { at <= offset < at + into.size }
  }

  claim every offset: Int {
    if @bad.has(offset) != (old @bad).has(offset) { at <= offset < min(at + into.size, @length) }
  }

  if try_read(@geometry, at, edit into, edit @counts) { return }

  blocks = @geometry.block_count(into.size)
  if into.size == @geometry.sector {
    into.fill(0)
    prove if @bad.ranges.last() is some(last) { @bad.has(last.start) }
    @bad.add(Range { start: at, end: min(at + into.size, @length) })
  } else {
    half = if blocks > 1 {
      blocks / 2 * @geometry.block
    } else {
      into.size / @geometry.sector / 2 * @geometry.sector
    }

    @rescue(at, edit into[..half])
    @rescue(at + half, edit into[half..])
  }
}

// Makes one request, or a run of them, and counts them. Returns false if they're unreadable.
inline fn try_read(geometry: Geometry, at: Int, edit into: [u8], edit counts: Counts) -> Bool {
  proved require geometry.allows_read(at, into.size)
  claim Source.read.calls.size == 1 and if succeeds { result == (Source.read returned :done) }

  // Each block counts as a read, but a run that fails doesn't count at all.
  claim if succeeds {
    failed = Int(not result and into.size <= geometry.block)
    counts.failed == old counts.failed + failed
      and counts.reads
        == old counts.reads + if result { geometry.requests(at, into.size).size } else { failed }
  }

  proof device.requests_are_legal(geometry, at, into.size)
  blocks = geometry.block_count(into.size)
  match Source.read(at, edit into) {
    :done => {
      counts.reads += blocks
      return true
    }
    :unreadable => {}
    :failed(e) => fail e
    :timed_out | :canceled | :malformed => fail NoAnswer {}
  }

  if blocks == 1 {
    counts.reads += 1
    counts.failed += 1
  }

  false
}

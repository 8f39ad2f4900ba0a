// The reading side, which takes the source a batch of blocks at a time, and saves what it can of a
// block that can't be read whole.
import ./byte_ranges { Range, RangeSet }
import ./device { Geometry, Source, byte_at }
import ./job { Job }
import ./progress { Progress, was_told_lost }

// `lost` is a thread's only record of the bytes that it has given up. The finished map and the
// report are made from it, and the saves before then from what `tell_until` has passed on of it.
pub type Reader {
  pub readonly geometry: Geometry,
  pub readonly counts: Counts = Counts {},
  pub readonly lost: RangeSet = RangeSet(),
  told_until: Int = 0,  // Progress has heard of this batch's lost bytes up to this offset
  last_told: MonotonicTime,
}

pub data Counts { reads: Int = 0, failed: Int = 0 }

pub fn Reader.new(geometry: Geometry) -> Reader {
  Reader { geometry, last_told: Clock.monotonic() }
}

// Every read that succeeded gave what `image` has at that offset.
pub spec fn source_holds(image: [u8]) -> Bool {
  every Source.read(at, into) returned answer {
    if answer is :done {
      every i in 0..into.size { into[i] == (image.get(at + i) else 0) }
    }
  }
}

// The sector that has this byte was tried by itself, and couldn't be read.
pub spec fn failed_alone(offset: Int, sector: Int) -> Bool {
  any Source.read(at, into) returned :unreadable {
    into.size == sector and at <= offset < at + sector
  }
}

// A read ended in something worse than a bad sector.
spec fn source_broke() -> Bool {
  any Source.read(_, _) returned answer { answer is not :done | :unreadable }
}

// A byte is given up exactly if its own sector is bad, and nothing is ever taken off the list.
spec fn Reader.has_noted_losses(self, before: Reader, job: Job) -> Bool {
  every offset: Int {
    @lost.has(offset)
      == (before.lost.has(offset)
        or (offset < job.map.length and failed_alone(offset, @geometry.sector)))
  }
}

// These bytes were all lost before the call, or have been since.
spec fn are_lost(sectors: Range, before: Reader) -> Bool {
  every offset in sectors.start..sectors.end {
    before.lost.has(offset) or failed_alone(offset, before.geometry.sector)
  }
}

spec fn Reader.has_told_from(self, start: Int) -> Bool {
  every offset in start..@told_until {
    if @lost.has(offset) { was_told_lost(offset) }
  }
}

// Replaces the buffer's contents with the batch's bytes. Batches may come in any order.
pub fn Reader.read_batch(edit self, job: Job, batch: Range, edit buffer: List<u8>) {
  proved require @geometry.allows_batch(batch.start, batch.end, job.map.length)
  spec at = batch.start
  spec sector = (old @geometry).sector
  claim @geometry == old @geometry
  claim before Source.read(from, into) { (old @geometry).allows_call(from, into.size) }
  claim before Source.read(from, into) {
    at <= from and min(from + into.size, job.map.length) <= batch.end
  }

  claim if fails { source_broke() }
  claim if succeeds { buffer.size == batch.size() }
  claim every image: List<u8> {
    if succeeds and source_holds(image) {
      every i in 0..buffer.size {
        buffer[i] == byte_at(image, at + i) or failed_alone(at + i, sector)
      }
    }
  }

  claim if succeeds {
    every offset in at..batch.end { not failed_alone(offset, sector) or buffer[offset - at] == 0 }
  }

  claim @has_noted_losses(old self, job)
  claim every offset: Int {
    if failed_alone(offset, @geometry.sector) { offset >= at }
  }

  claim if succeeds {
    every offset in batch.end..job.map.length { not failed_alone(offset, sector) }
  }

  // The map's truth rests on this, since a byte that the writer passes is otherwise saved as good.
  claim before Progress.add_lost(sectors) { are_lost(sectors, old self) }
  claim if succeeds and job.saves_map {
    every offset in 0..job.map.length { not failed_alone(offset, sector) or was_told_lost(offset) }
  }

  @told_until = batch.start
  padded_size = batch.size().round_up(@geometry.sector)
  prove padded_size == batch.size() or batch.end == job.map.length
  buffer.grow_to(padded_size, 0)
  @rescue(job, batch.start, edit buffer[..padded_size])
  buffer.truncate(batch.size())
  if job.saves_map { @tell_until(batch.end) }
}

// Reads whole sectors. If that fails, it tries each half in turn, down to single blocks and then to
// single sectors, so one bad sector among a block's n costs about 2 log2(n) more reads.
fn Reader.rescue(edit self, job: Job, at: Int, edit into: [u8]) {
  proved require @geometry.allows_call(at, into.size) and @told_until <= at
  spec sector = (old @geometry).sector
  claim @geometry == old @geometry and @told_until <= at + into.size
  claim before Source.read(from, part) { (old @geometry).allows_call(from, part.size) }
  claim before Source.read(from, part) { at <= from and from + part.size <= at + old into.size }
  claim if fails { source_broke() }
  claim every image: List<u8> {
    if succeeds and source_holds(image) {
      every i in 0..into.size {
        into[i] == byte_at(image, at + i) or failed_alone(at + i, sector)
      }
    }
  }

  claim if succeeds {
    every offset in at..at + into.size {
      not failed_alone(offset, sector) or into[offset - at] == 0
    }
  }

  claim @has_noted_losses(old self, job)
  claim every offset: Int {
    if failed_alone(offset, sector) { at <= offset < at + into.size }
  }

  // It only tells of lost bytes, and passes over none of them.
  claim before Progress.add_lost(sectors) { are_lost(sectors, old self) }
  claim @has_told_from(old @told_until)

  if try_read(@geometry, at, edit into, edit @counts) { return }

  blocks = @geometry.block_count(into.size)
  if into.size == @geometry.sector {
    into.fill(0)
    @give_up(job, Range { start: at, end: min(at + into.size, job.length()) })
  } else {
    half = if blocks > 1 {
      blocks / 2 * @geometry.block
    } else {
      into.size / @geometry.sector / 2 * @geometry.sector
    }

    @rescue(job, at, edit into[..half])
    @rescue(job, at + half, edit into[half..])
  }
}

// Threads that took Progress's lock for each sector would spend most of a dead stretch waiting.
const telling_interval = 1ms

// A batch that's full of bad sectors can take many minutes, so Progress hears of them as it goes.
inline fn Reader.give_up(edit self, job: Job, sector: Range) {
  @lost.insert(sector)
  if not job.saves_map { return }
  now = Clock.monotonic()
  if now - @last_told >= telling_interval {
    @tell_until(sector.end)
    @last_told = now
  }
}

// Tells Progress of the lost bytes from where it had got to up to `end`. Nothing else tells it any.
fn Reader.tell_until(edit self, end: Int) {
  claim identical(self, Reader { ..old self, told_until: end })
  claim @has_told_from(old @told_until)
  claim before Progress.add_lost(sectors) {
    every offset in sectors.start..sectors.end { (old @lost).has(offset) }
  }

  var at = @told_until
  while @lost.first_from(at) is some(part) and part.start < end {
    Progress.add_lost(part)
    at = part.end
  }

  @told_until = end
}

// Makes one request, or a run of them, and counts them. Returns false if they're unreadable.
inline fn try_read(geometry: Geometry, at: Int, edit into: [u8], edit counts: Counts) -> Bool {
  proved require geometry.allows_call(at, into.size)
  claim Source.read.calls.size == 1 and if succeeds { result == (Source.read returned :done) }

  // Each block counts as a read, but a run that fails doesn't count at all.
  claim if succeeds {
    failed = Int(not result and into.size <= geometry.block)
    counts.failed == old counts.failed + failed
      and counts.reads
        == old counts.reads + if result { geometry.requests(at, into.size).size } else { failed }
  }

  proof device.requests_are_legal(geometry, at, into.size)
  blocks = geometry.block_count(into.size)
  match Source.read(at, edit into) {
    :done => {
      counts.reads += blocks
      return true
    }
    :unreadable => {}
    :failed(e) => fail e
    :timed_out | :canceled | :malformed => fail NoAnswer {}
  }

  if blocks == 1 {
    counts.reads += 1
    counts.failed += 1
  }

  false
}

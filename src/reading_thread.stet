// A reading thread, which takes batches from the source and hands them to the ring.
import ./batches { Batches }
import ./byte_ranges { Range }
import ./device { Source, byte_at }
import ./job { Job }
import ./plan { Plan, are_for }
import ./progress { Progress }
import ./read_back
import ./reader { Reader, failed_alone, source_holds }
import ./report { Reading, Times }
import ./ring { Count, Handoff, ReadingEnd, Span }
import ./zeros { is_all_zero }

// What takes a lost byte's place: the destination's own if that's good, and otherwise a zero.
spec fn stands_in(byte: u8, offset: Int, job: Job) -> Bool {
  if job.wanted_good.has(offset) { read_back.gave(offset, byte) } else { byte == 0 }
}

// This thread has handed that in for this offset, by dropping its batch or by sending it.
spec fn got_stand_in(offset: Int, job: Job, batches: Batches) -> Bool {
  any Handoff.drop(number) returned _ {
    batches.start(number) <= offset < batches.end(number) and stands_in(0, offset, job)
  }
    or any Handoff.fill(span, bytes) returned _ {
      bytes.get(offset - batches.start(span.start)) is some(byte) and stands_in(byte, offset, job)
    }
}

spec fn lost_bytes_got_stand_ins(reader: Reader, job: Job, batches: Batches) -> Bool {
  every image: List<u8> {
    if source_holds(image) {
      every offset: Int {
        if reader.lost.has(offset) { got_stand_in(offset, job, batches) }
      }
    }
  }
}

spec fn has_told_of_losses(job: Job, sector: Int) -> Bool {
  not job.saves_map or every offset in 0..job.map.length {
    if failed_alone(offset, sector) { progress.was_told_lost(offset) }
  }
}

spec fn was_reserved(number: Int) -> Bool {
  any ReadingEnd.reserve returned span { span.has(number) }
}

// This thread has dropped the batch, sent it or given it back.
spec fn let_go_of(number: Int) -> Bool {
  any Handoff.drop(dropped) returned _ { dropped == number }
    or any Handoff.fill(span, _) returned _ { span.has(number) }
}

// Reads batches until there are none left for this thread, and sends or drops each.
pub fn read_all(plan: Plan, job: Job, batches: Batches, thread: Int) -> Reading {
  proved require are_for(batches, plan, job)
  spec sector = plan.source.sector
  spec length = job.map.length
  claim before Source.read(at, into) { plan.source.allows_call(at, into.size) }

  // It reads no sector outside the batches.
  claim before Source.read(at, into) {
    every offset in at..min(at + into.size, length) { batches.has(offset) }
  }

  // It lists exactly the bytes whose own sectors couldn't be read.
  claim every offset: Int {
    if succeeds {
      result.lost.has(offset) == (offset < length and failed_alone(offset, sector))
    }
  }

  // Each batch that it sends is whole, and has the image's bytes wherever they could be read.
  claim before Handoff.fill(span, bytes) {
    at = batches.start(span.start)
    bytes.size == batches.end(span.start) - at and every image: List<u8> {
      if source_holds(image) {
        every i in 0..bytes.size {
          bytes[i] == byte_at(image, at + i) or failed_alone(at + i, sector)
        }
      }
    }
  }

  // It only drops a batch that may be a hole, and has nothing readable in it but zeros.
  claim before Handoff.drop(number) {
    (at, end) = (batches.start(number), batches.end(number))
    plan.leaves_holes and number + 1 < batches.count and every image: List<u8> {
      if source_holds(image) {
        every offset in at..end { byte_at(image, offset) == 0 or failed_alone(offset, sector) }
      }
    }
  }

  // Nor does it drop one that has to replace other bytes in the destination.
  claim before Handoff.drop(number) {
    not job.is_resumed
      or every offset in batches.start(number)..batches.end(number) { read_back.gave_zero(offset) }
  }

  // Whatever fails, a good byte is only ever replaced by the source's or by itself.
  claim before Handoff.fill(span, bytes) {
    at = batches.start(span.start)
    every image: List<u8> {
      if source_holds(image) {
        every i in 0..bytes.size {
          if job.wanted.has(at + i) and job.map.good.has(at + i) {
            bytes[i] == byte_at(image, at + i) or read_back.gave(at + i, bytes[i])
          }
        }
      }
    }
  }

  // Each byte that it lists goes to the writer as a zero, or as it was if it's good.
  claim every image: List<u8> {
    if succeeds and source_holds(image) {
      every offset: Int {
        if result.lost.has(offset) { got_stand_in(offset, job, batches) }
      }
    }
  }

  // With a map, Progress hears of each lost byte before the writer can pass it, and of no other.
  claim before Handoff.drop(_) { has_told_of_losses(job, sector) }
  claim before Handoff.fill(_, _) { has_told_of_losses(job, sector) }
  claim before Progress.add_lost(sectors) {
    every offset in sectors.start..sectors.end { failed_alone(offset, sector) }
  }

  // It only hands in what it has reserved, keeps none of that, and goes on until there's no more.
  claim before Handoff.drop(number) { last ReadingEnd.reserve returned held and held.has(number) }
  claim before Handoff.fill(span, _) {
    last ReadingEnd.reserve returned held and held.has(span.start) and held.end == span.end
  }

  claim if succeeds {
    (last ReadingEnd.reserve returned held and held.start == held.end)
      and every n: Int { not was_reserved(n) or let_go_of(n) }
  }

  start = Clock.monotonic()
  var reader = Reader(plan.source), end = ReadingEnd { thread }
  var streak = Streak(), scratch = List<u8>()
  loop {
    // Between spans, the claims above already hold of what the reader has lost so far.
    invariant every n: Int { not was_reserved(n) or let_go_of(n) }
    invariant lost_bytes_got_stand_ins(reader, job, batches)
    invariant has_told_of_losses(job, plan.source.sector)
    invariant every offset: Int {
      reader.lost.has(offset) == (offset < length and failed_alone(offset, plan.source.sector))
    }

    span = end.reserve(streak.span_size(plan))
    if span.start == span.end { break }

    for number in span.start..span.end {
      invariant lost_bytes_got_stand_ins(reader, job, batches)
      invariant has_told_of_losses(job, plan.source.sector)
      invariant every n: Int {
        not was_reserved(n) or let_go_of(n) or number <= n < span.end
      }

      batch = batches.range(number)
      load(edit reader, plan, job, batch, edit end.buffer)

      // The last batch is always sent, since it ends the copy.
      is_due = number + 1 == batches.count or streak.is_too_long(job)
      if is_due or not may_drop(plan, job, batch, end.buffer, edit scratch) {
        end.send(Span { start: number, end: span.end })
        streak = Streak()
        break
      }

      Handoff.drop(number)
      streak.dropped += 1
    }
  }

  Reading { counts: reader.counts, lost: reader.lost, times: Times.since(start, end.waiting) }
}

// Fills the buffer with what the copy should have for this batch. A good byte that can't be reread
// is taken from the destination, so the writer needn't know of rereads.
fn load(edit reader: Reader, plan: Plan, job: Job, batch: Range, edit buffer: List<u8>) {
  proved require reader.geometry.allows_batch(batch.start, batch.end, job.map.length)
  claim if succeeds {
    buffer.size == batch.size() and every offset: Int {
      if reader.lost.has(offset) and not (old reader).lost.has(offset) {
        batch.has(offset) and stands_in(buffer[offset - batch.start], offset, job)
      }
    }
  }

  reader.read_batch(job, batch, edit buffer)
  read_back.restore(plan.destination, job.wanted_good, reader.lost, batch, edit buffer)
}

// Whether the destination already has this batch, because both are zeros. A resumed copy has to
// look, which the reading threads can do side by side.
fn may_drop(plan: Plan, job: Job, batch: Range, bytes: [u8], edit scratch: List<u8>) -> Bool {
  plan.drops_zeros()
    and is_all_zero(bytes)
    and (not job.is_resumed or read_back.is_blank(plan.destination, batch, edit scratch))
}

// The batches that a thread has dropped since it last sent one.
data Streak { start: MonotonicTime, dropped: Size = 0 }

fn Streak.new() -> Streak { Streak { start: Clock.monotonic() } }

// The more zeros a thread has seen in a row, the more batches it takes at once, since threads that
// read side by side in a sparse file on a disk wait for each other's pages.
fn Streak.span_size(self, plan: Plan) -> Count { min(1 + @dropped / 4, plan.max_span) }

const max_silence = 100ms

// The writer only hears of dropped batches with the next that's sent, and only then can a map
// record them. So with a map, a thread sends a batch every so often, even one of zeros.
fn Streak.is_too_long(self, job: Job) -> Bool {
  job.saves_map and Clock.monotonic() - @start >= max_silence
}

// Runs the reader and the writer at once, on threads of their own, with the ring between them.
import cores
import ./byte_ranges { RangeSet }
import ./device { ByteCount, Destination, Geometry, Source }
import ./flusher { Backlog, Unflushed }
import ./reader { Reader }
import ./report { Reading, Report, Times, Writing }
import ./ring { Handoff, SharedRing, Span }
import ./simulated { SimulatedDestination, SimulatedSource, Speed }
import ./writer { Writer }
import ./zeros { is_all_zero }

pub data Plan {
  source: Geometry,
  destination: Geometry,
  ring_size: Int,
  leaves_holes: Bool = true,
  source_speed: Speed = Speed {},
  destination_speed: Speed = Speed {},
  bad_spots: RangeSet = RangeSet(),
  bytes_per_flush: ByteCount = 8 << 20,
  max_span: ring.Count = 256,  // the most batches that a reading thread takes at once
}

// A batch should be large enough to spread the cost of a system call and a handoff, and small
// enough to stay in a core's cache. It also mustn't keep the other side waiting for a slow device.
const max_batch_bytes = 256 << 10
const max_batch_delay = 1ms

// A slot holds a batch of whole source blocks, and is at most a quarter of the ring if it has more
// than one.
fn Plan.batch_size(self) -> ByteCount {
  var blocks = max(1, min(max_batch_bytes, @ring_size / 4) / @source.block)
  while blocks > 1 and @longest_delay(blocks * @source.block) > max_batch_delay { blocks /= 2 }
  blocks * @source.block
}

// The time that the slower device is made to take over this many bytes.
fn Plan.longest_delay(self, size: Size) -> Duration {
  max(
    @source_speed.time_for(@source.block_count(size), size),
    @destination_speed.time_for(@destination.block_count(size), size),
  )
}

// Whether the reader drops a batch that's all zeros, while it's still in that core's cache. The
// writer then only hears of it with the next batch, so a slow destination could sit idle meanwhile,
// with a block that those zeros would have completed.
fn Plan.drops_zeros(self) -> Bool { @leaves_holes and @destination_speed.is_unlimited() }

// A small source doesn't need more buffers than it has batches.
fn Plan.buffer_count(self, length: Size) -> Size {
  max(1, min(@ring_size, length).ceil_div(@batch_size()))
}

const max_reading_threads = 4

// A slow device takes one request at a time. Without delays, reading is work for the processor, so
// threads can share it.
fn Plan.reading_threads(self, length: Size, core_count: Int) -> Int {
  if not @source_speed.is_unlimited() { return 1 }
  max(1, min(min(core_count, max_reading_threads), @buffer_count(length)))
}

// The reader's other threads take their buffers out of the ring's share. There are extra slots for
// zeros, which need no buffer, so that each thread can get a whole span ahead of the others.
fn Plan.new_ring(self, length: Size, readers: Int) -> SharedRing {
  batches = length.ceil_div(@batch_size())
  buffers = @buffer_count(length)
  SharedRing(batches, buffers + min(batches, 2 * readers * @max_span), buffers - (readers - 1))
}

// Carries each thread's part of the report back from it.
locked port Results = Collected { add_reading, set_writing, parts }

type Collected { readings: List<Reading> = [], writing: Writing? = none }

fn Collected.add_reading(edit self, take reading: Reading) { @readings.push(reading) }
fn Collected.set_writing(edit self, writing: Writing) { @writing = writing }
fn Collected.parts(self) -> (List<Reading>, Writing?) { (@readings, @writing) }

// Copies a Source of this length to the Destination, each through the simulated device that the
// plan describes. If any thread fails, the others are canceled.
pub fn run(plan: Plan, length: Size, core_count: Int = 1) -> Report {
  start = Clock.monotonic()
  readers = plan.reading_threads(length, core_count)
  flushers = Int(length > plan.bytes_per_flush)
  with Handoff = plan.new_ring(length, readers),
      Backlog = Unflushed(plan.bytes_per_flush),
      Results = Collected {} {
    cores.each(readers + 1 + flushers, thread => {
      if thread < readers {
        with Source = SimulatedSource(plan.source, plan.source_speed, plan.bad_spots) {
          Results.add_reading(read_all(plan, length, thread))
        }
      } else if thread == readers {
        with Destination = SimulatedDestination(plan.destination, plan.destination_speed) {
          Results.set_writing(write_all(plan, length, thread))
        }
      } else {
        flusher.run()
      }
    })

    (readings, some(writing)) = Results.parts() else panic("both sides have finished")
    Report {
      length,
      elapsed: Clock.monotonic() - start,
      reading: Reading.joined(readings),
      writing,
    }
  }
}

// Reads batches until there are none left for this thread. The more zeros it has seen in a row, the
// more batches it takes at once, since threads that read side by side in a sparse file on a disk
// wait for each other's pages.
fn read_all(plan: Plan, length: Size, thread: Int) -> Reading {
  start = Clock.monotonic()
  batch_size = plan.batch_size()
  var reader = Reader(plan.source, length), end = ring.End { thread }, dropped = 0
  loop {
    span = end.reserve(min(1 + dropped / 4, plan.max_span))
    if span.start == span.end { break }

    reader.move_to(span.start * batch_size)
    for number in span.start..span.end {
      at = number * batch_size
      reader.read_batch(at, batch_size, edit end.buffer)

      // The last batch is always sent, since it ends the copy.
      if not (plan.drops_zeros() and at + batch_size < length and is_all_zero(end.buffer)) {
        end.send(Span { start: number, end: span.end })
        dropped = 0
        break
      }

      ring.drop(number)
      dropped += 1
    }
  }

  Reading { counts: reader.counts, bad: reader.all_bad(), times: times_since(start, end.waiting) }
}

fn write_all(plan: Plan, length: Size, thread: Int) -> Writing {
  start = Clock.monotonic()
  batch_size = plan.batch_size()
  var writer = Writer(plan.destination, plan.leaves_holes), end = ring.End { thread }
  while writer.size() < length {
    dropped = end.receive() * batch_size - writer.size()
    if dropped > 0 { writer.add_zeros(dropped) }
    writer.add(end.buffer)
    Backlog.add(end.buffer.size)
  }

  Backlog.close()
  counts = writer.finish()
  Writing { counts, times: times_since(start, end.waiting) }
}

fn times_since(start: MonotonicTime, waiting: Duration) -> Times {
  Times { working: Clock.monotonic() - start - waiting, waiting }
}

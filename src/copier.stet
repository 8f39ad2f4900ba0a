// Runs the reader and the writer at once, on a thread each, with the ring between them.
import cores
import ./byte_ranges { RangeSet }
import ./device { ByteCount, Destination, Geometry, Source }
import ./reader { Reader }
import ./report { Reading, Report, Times, Writing }
import ./ring { Batch, Handoff, SharedRing }
import ./simulated { SimulatedDestination, SimulatedSource, Speed }
import ./writer { Writer }
import ./zeros { is_all_zero }

pub data Plan {
  source: Geometry,
  destination: Geometry,
  ring_size: Int,
  leaves_holes: Bool = true,
  source_speed: Speed = Speed {},
  destination_speed: Speed = Speed {},
  bad_spots: RangeSet = RangeSet(),
}

// A batch should be large enough to spread the cost of a system call and a handoff, and small
// enough to stay in a core's cache. It also mustn't keep the other side waiting for a slow device.
const max_batch_bytes = 256 << 10
const max_batch_delay = 1ms

// A slot holds a batch of whole source blocks, and is at most a quarter of the ring if it has more
// than one.
fn Plan.batch_size(self) -> ByteCount {
  var blocks = max(1, min(max_batch_bytes, @ring_size / 4) / @source.block)
  while blocks > 1 and @longest_delay(blocks * @source.block) > max_batch_delay { blocks /= 2 }
  blocks * @source.block
}

// The time that the slower device is made to take over this many bytes.
fn Plan.longest_delay(self, size: Size) -> Duration {
  max(
    @source_speed.time_for(@source.block_count(size), size),
    @destination_speed.time_for(@destination.block_count(size), size),
  )
}

// Whether the reader drops a batch that's all zeros, while it's still in that core's cache. The
// writer then only hears of it with the next batch, so a slow destination could sit idle meanwhile,
// with a block that those zeros would have completed.
fn Plan.drops_zeros(self) -> Bool { @leaves_holes and @destination_speed.is_unlimited() }

// A small source doesn't need more slots than it has batches.
fn Plan.slot_count(self, length: Size) -> Size {
  max(1, min(@ring_size, length).ceil_div(@batch_size()))
}

// Carries each side's part of the report back from its thread.
locked port Results = Collected { set_reading, set_writing, parts }

type Collected { reading: Reading? = none, writing: Writing? = none }

fn Collected.set_reading(edit self, take reading: Reading) { @reading = reading }
fn Collected.set_writing(edit self, writing: Writing) { @writing = writing }
fn Collected.parts(self) -> (Reading?, Writing?) { (@reading, @writing) }

// Copies a Source of this length to the Destination, each through the simulated device that the
// plan describes. If either side fails, the other is canceled.
pub fn run(plan: Plan, length: Size) -> Report {
  start = Clock.monotonic()
  with Handoff = SharedRing(plan.slot_count(length)), Results = Collected {} {
    cores.each(2, side => {
      if side == 0 {
        with Source = SimulatedSource(plan.source, plan.source_speed, plan.bad_spots) {
          Results.set_reading(read_all(plan, length))
        }
      } else {
        with Destination = SimulatedDestination(plan.destination, plan.destination_speed) {
          Results.set_writing(write_all(plan, length))
        }
      }
    })

    (some(reading), some(writing)) = Results.parts() else panic("both sides have finished")
    Report { length, elapsed: Clock.monotonic() - start, reading, writing }
  }
}

fn read_all(plan: Plan, length: Size) -> Reading {
  start = Clock.monotonic()
  var reader = Reader(plan.source, length), batch = Batch {}, waiting = 0s
  batch_size = plan.batch_size()
  for at in 0..length by batch_size {
    batch.at = at
    reader.read_batch(at, batch_size, edit batch.bytes)

    // The last batch is always sent, since it ends the copy.
    if plan.drops_zeros() and at + batch_size < length and is_all_zero(batch.bytes) { continue }
    waiting += ring.send(edit batch)
  }

  Reading { counts: reader.counts, bad: reader.bad, times: times_since(start, waiting) }
}

fn write_all(plan: Plan, length: Size) -> Writing {
  start = Clock.monotonic()
  var writer = Writer(plan.destination, plan.leaves_holes), batch = Batch {}, waiting = 0s
  while writer.size() < length {
    waiting += ring.receive(edit batch)
    if batch.at > writer.size() { writer.add_zeros(batch.at - writer.size()) }
    writer.add(batch.bytes)
  }

  counts = writer.finish()
  Writing { counts, times: times_since(start, waiting) }
}

fn times_since(start: MonotonicTime, waiting: Duration) -> Times {
  Times { working: Clock.monotonic() - start - waiting, waiting }
}

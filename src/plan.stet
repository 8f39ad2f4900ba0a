// The devices that a copy runs between, and the sizes that follow from them.
import ./batches { Batches }
import ./byte_ranges { RangeSet }
import ./device { ByteCount, Geometry }
import ./job { Job }
import ./ring { SharedRing }
import ./simulated { Speed }

pub data Plan {
  source: Geometry,
  destination: Geometry,
  ring_size: Int,
  leaves_holes: Bool = true,
  source_speed: Speed = Speed {},
  destination_speed: Speed = Speed {},
  bad_spots: RangeSet = RangeSet(),
  bytes_per_flush: ByteCount = 8 << 20,
  max_span: ring.Count = 256,  // the most batches that a reading thread takes at once
}

fn Plan.read_time(self, size: Size) -> Duration {
  @source_speed.time_for(@source.block_count(size), size)
}

fn Plan.write_time(self, size: Size) -> Duration {
  @destination_speed.time_for(@destination.block_count(size), size)
}

// As many whole blocks as fit in `room`, halved until they aren't too slow, but at least one.
fn whole_blocks(block: ByteCount, room: Int, is_too_slow: fn(Size) -> Bool) -> ByteCount {
  claim result % block == 0

  var blocks = max(1, room / block)
  while blocks > 1 and is_too_slow(blocks * block) { blocks /= 2 }
  blocks * block
}

// A batch should be large enough to spread the cost of a system call and a handoff, and small
// enough to stay in a core's cache. It also mustn't keep the other side waiting for a slow device.
const max_batch_bytes = 256 << 10
const max_batch_delay = 1ms

// A slot holds a batch of whole source blocks, and is at most a quarter of the ring if it has more
// than one.
fn Plan.batch_size(self) -> ByteCount {
  claim result % @source.block == 0

  whole_blocks(@source.block, min(max_batch_bytes, @ring_size / 4), size => {
    max(@read_time(size), @write_time(size)) > max_batch_delay
  })
}

pub spec fn are_for(batches: Batches, plan: Plan, job: Job) -> Bool {
  batches.geometry == plan.source
    and batches.length == job.map.length
    and batches.covers(job.wanted)
}

pub fn Plan.batches(self, job: Job) -> Batches {
  claim are_for(result, self, job)
  claim every offset: Int {
    if result.has(offset) { job.wanted.touches_sector_of(offset, @source.sector) }
  }

  Batches(@source, job.length(), job.wanted, @batch_size())
}

const max_step_delay = 100ms

// The most that the writer takes at once, or none if there's no limit. A map can't record any of a
// step until it's all written, so a step is no more than a usual batch, and less for a slow
// destination.
pub fn Plan.write_step(self, job: Job) -> ByteCount? {
  claim if result is some(step) { step >= @destination.block }

  if not job.saves_map { return none }
  whole_blocks(@destination.block, max_batch_bytes, size => @write_time(size) > max_step_delay)
}

// Whether the reader drops a batch that's all zeros, while it's still in that core's cache. The
// writer then only hears of it with the next batch, so a slow destination could sit idle meanwhile,
// with a block that those zeros would have completed.
pub fn Plan.drops_zeros(self) -> Bool { @leaves_holes and @destination_speed.is_unlimited() }

// A small source doesn't need more buffers than it has batches.
fn Plan.buffer_count(self, batches: Batches) -> Size {
  max(1, min(@ring_size.ceil_div(@batch_size()), batches.count))
}

const max_reading_threads = 4

// A slow device takes one request at a time. Without delays, reading is work for the processor, so
// threads can share it.
pub fn Plan.reading_threads(self, batches: Batches, core_count: Int) -> Int {
  claim 1 <= result <= @buffer_count(batches)
  claim if not @source_speed.is_unlimited() { result == 1 }

  if not @source_speed.is_unlimited() { return 1 }
  max(1, min(min(core_count, max_reading_threads), @buffer_count(batches)))
}

// The reader's other threads take their buffers out of the ring's share. There are extra slots for
// zeros, which need no buffer, so that each thread can get a whole span ahead of the others.
pub fn Plan.new_ring(self, batches: Batches, readers: Int) -> SharedRing {
  proved require readers <= @buffer_count(batches)

  // It has just these batches, and a buffer to trade for the first that's filled.
  claim result.batch_count == batches.count and not result.spares.is_empty()

  buffers = @buffer_count(batches)
  slots = buffers + min(batches.count, 2 * readers * @max_span)
  SharedRing(batches.count, slots, buffers - (readers - 1))
}

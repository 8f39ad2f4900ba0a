// The fixed ring between the reader and the writer.
//
// A slot holds a buffer. Each side has one more, and trades it for a slot's: the reader gives a
// full one for a used one, and the writer does the opposite. So no bytes are copied under the lock,
// a buffer that a device is using is never in the ring, and after the first lap nothing is
// allocated.
import tasks

// Some of the source's bytes, and their offset. Whatever lies between two batches is zeros.
pub data Batch { at: Size = 0, bytes: List<u8> = [] }

type Ring { slots: List<Batch>, oldest: Size = 0, count: Size = 0 }
  where oldest < slots.size and count <= slots.size

// Returns the index of the slot that's `n` places after the oldest.
fn Ring.slot(self, n: Size) -> Size {
  require n <= @slots.size

  index = @oldest + n
  if index < @slots.size { index } else { index - @slots.size }
}

// The batch that has `n` others ahead of it.
spec fn Ring.queued(self, n: Int) -> Batch {
  @slots[if @oldest + n < @slots.size { @oldest + n } else { @oldest + n - @slots.size }]
}

// Adds a batch behind the others, unless the ring is full.
fn Ring.push(edit self, edit batch: Batch) -> Bool {
  tested claim result == (old @count < @slots.size) and @slots.size == old @slots.size
  tested claim if not result { identical(self, old self) and batch == old batch }
  tested claim if result {
    @count == old @count + 1 and @queued(old @count) == old batch
  }

  tested claim every n in 0..old @count { @queued(n) == (old self).queued(n) }

  if @count == @slots.size { return false }
  index = @slot(@count)
  swap(edit @slots[index], edit batch)
  @count += 1
  true
}

// Takes the oldest batch, unless the ring is empty.
fn Ring.pop(edit self, edit batch: Batch) -> Bool {
  tested claim result == (old @count > 0) and @slots.size == old @slots.size
  tested claim if not result { identical(self, old self) and batch == old batch }
  tested claim if result { @count == old @count - 1 and batch == (old self).queued(0) }
  tested claim every n in 0..@count { @queued(n) == (old self).queued(n + 1) }

  if @count == 0 { return false }
  index = @oldest
  swap(edit @slots[index], edit batch)
  @oldest = @slot(1)
  @count -= 1
  true
}

const has_batch = tasks.Notify.new()
const has_room = tasks.Notify.new()

pub locked port Handoff = SharedRing { try_send, try_receive }

pub type SharedRing { ring: Ring }

pub fn SharedRing.new(slot_count: Size) -> SharedRing {
  require slot_count > 0

  SharedRing { ring: Ring { slots: List.filled(slot_count, Batch {}) } }
}

// The writer only waits on an empty ring, so only the first batch has to wake it.
fn SharedRing.try_send(edit self, edit batch: Batch) -> Bool {
  if @ring.count == 0 { has_batch.wake_all() }
  @ring.push(edit batch)
}

// The reader only waits on a full ring, so only the first free slot has to wake it.
fn SharedRing.try_receive(edit self, edit batch: Batch) -> Bool {
  if @ring.count == @ring.slots.size { has_room.wake_all() }
  @ring.pop(edit batch)
}

// Puts the batch in the ring, and leaves a used buffer in its place. Returns how long it
// waited for room.
pub fn send(edit batch: Batch) -> Duration {
  timed_wait(has_room, () => Handoff.try_send(edit batch))
}

// Replaces the batch with the oldest one. Returns how long it waited for one.
pub fn receive(edit batch: Batch) -> Duration {
  timed_wait(has_batch, () => Handoff.try_receive(edit batch))
}

// Fails if the task is canceled, as it is when the other side has failed.
fn timed_wait(change: tasks.Notify, attempt: nonblocking fn() -> Bool) -> Duration {
  if attempt() { return 0s }
  start = Clock.monotonic()
  if not change.wait_until(forever, attempt) { fail NoAnswer {} }
  Clock.monotonic() - start
}

// The fixed ring between the reader and the writer.
//
// Each of the reader's threads reserves slots for the source's next batches, reads each batch, and
// then fills its slot, or drops it if it's all zeros. They may finish in any order, but the writer
// takes the batches in the source's.
//
// Only a filled slot has a buffer, so it's the number of buffers that gives the ring its size. Each
// thread has one more, and trades it: the reader gives a full one for a used one, and the writer
// does the opposite. So no bytes are copied under the lock, a buffer that a device is using is
// never in the ring, and after the first lap nothing is allocated.
import tasks

pub type Count = Size where it >= 1

// The batches whose numbers are from `start` up to, but not including, `end`.
pub data Span { start: Size, end: Size } where start <= end

type Slot = unfinished | dropped | filled(List<u8>)

// The batches from `oldest` up to `next` have slots.
type Ring { slots: List<Slot>, oldest: Size = 0, next: Size = 0 }
  where slots.size > 0 and oldest <= next <= oldest + slots.size

spec fn Ring.slot(self, number: Int) -> Slot { @slots[number % @slots.size] }

// The ring has moved on from `before` past nothing but dropped batches, and `changed`.
spec fn Ring.follows(self, before: Ring, changed: Int) -> Bool {
  @next == before.next
    and @slots.size == before.slots.size
    and @oldest >= before.oldest
    and every n in before.oldest..@next {
      n == changed
        or if n < @oldest { before.slot(n) is :dropped } else { @slot(n) == before.slot(n) }
    }
}

fn Ring.is_full(self) -> Bool { @next - @oldest == @slots.size }

fn Ring.has_batch(self) -> Bool {
  @oldest < @next and @slots[@oldest % @slots.size] is :filled(_)
}

// Gives slots to the next `count` batches, or to as many as there's room for.
fn Ring.reserve(edit self, count: Size) -> Span {
  claim result.start == old @next and result.end == @next
  claim @next == min(old @next + count, @oldest + @slots.size)
  claim @slots == old @slots and @oldest == old @oldest

  start = @next
  @next = min(start + count, @oldest + @slots.size)
  Span { start, end: @next }
}

fn Ring.finish(edit self, number: Size, take slot: Slot) {
  require @oldest <= number < @next
  claim @follows(old self, number)
  claim if number < @oldest { old slot is :dropped } else { @slot(number) == old slot }

  @slots[number % @slots.size] = slot
  @pass_dropped()
}

// Takes the oldest batch that wasn't dropped, with its number, unless it's unfinished.
fn Ring.pop(edit self) -> (Size, List<u8>)? {
  claim (result is none) == (old @oldest == @next or (old self).slot(old @oldest) is not :filled(_))
  claim if result is none { identical(self, old self) }
  claim if result is some((number, bytes)) {
    number == old @oldest
      and number < @oldest
      and (old self).slot(number) == :filled(bytes)
      and @follows(old self, number)
  }

  if not @has_batch() { return none }
  number = @oldest
  slot = replace(edit @slots[number % @slots.size], :unfinished)
  :filled(bytes) = slot else panic("the oldest slot is filled")
  @oldest += 1
  @pass_dropped()
  (number, bytes)
}

fn Ring.pass_dropped(edit self) {
  while @oldest < @next and @slots[@oldest % @slots.size] is :dropped {
    @slots[@oldest % @slots.size] = :unfinished
    @oldest += 1
  }
}

const batch_ready = tasks.Notify.new()
const slot_freed = tasks.Notify.new()
const buffer_freed = tasks.Notify.new()

pub locked port Handoff = SharedRing { try_reserve, fill, finish, try_take_spare, try_receive }

pub type SharedRing {
  ring: Ring,
  batch_count: Size,
  spares: List<List<u8>>,
  given_back: List<Span> = [],  // reserved, but no thread's, with the earliest last
  idle_threads: List<Int> = [],
}

pub fn SharedRing.new(batch_count: Size, slot_count: Count, spare_count: Size) -> SharedRing {
  SharedRing {
    ring: Ring { slots: List.filled(slot_count, Slot.unfinished) },
    batch_count,
    spares: List.filled(spare_count, List<u8>()),
  }
}

fn SharedRing.try_reserve(edit self, most: Count) -> Span? {
  if @given_back.pop() is some(span) {
    end = min(span.start + most, span.end)
    if end < span.end { @given_back.push(Span { start: end, end: span.end }) }
    return Span { start: span.start, end }
  }

  if @ring.next < @batch_count and @ring.is_full() { return none }
  @ring.reserve(min(most, @batch_count - @ring.next))
}

fn SharedRing.fill(edit self, span: Span, take bytes: List<u8>) {
  if span.start + 1 < span.end {
    place = @given_back.count(other => other.start > span.start)
    @given_back.insert(place, Span { start: span.start + 1, end: span.end })
    slot_freed.wake_all()
  }

  @finish(span.start, :filled(bytes))
}

fn SharedRing.finish(edit self, number: Size, take slot: Slot) {
  (was_full, had_batch) = (@ring.is_full(), @ring.has_batch())
  @ring.finish(number, slot)
  if was_full and not @ring.is_full() { slot_freed.wake_all() }
  if not had_batch and @ring.has_batch() { batch_ready.wake_all() }
}

fn SharedRing.try_take_spare(edit self, thread: Int) -> List<u8>? {
  @idle_threads.retain(other => other != thread)
  if @spares.is_empty() { @idle_threads.push(thread) }
  @spares.pop()
}

fn SharedRing.try_receive(edit self, edit buffer: List<u8>) -> Size? {
  was_full = @ring.is_full()
  (number, bytes) = try @ring.pop()
  if was_full { slot_freed.wake_all() }

  // One buffer is only enough for one thread, and the last to stop is the cheapest to wake.
  if @idle_threads.pop() is some(thread) { buffer_freed.derive(thread).wake_all() }
  @spares.push(replace(edit buffer, bytes))
  number
}

// One thread's end of the ring.
pub data End { thread: Int, buffer: List<u8> = [], waiting: Duration = 0s }

// Returns at most this many batches, which no other thread will read. It's only empty if there are
// none left.
pub fn End.reserve(edit self, most: Count) -> Span {
  timed_wait(edit @waiting, slot_freed, () => Handoff.try_reserve(most))
}

// Puts the buffer in the slot of the span's first batch, and waits for a used one to replace it.
// The rest of the span is given back first. Otherwise later batches could take every buffer, while
// the writer waited for this thread's next one.
pub fn End.send(edit self, span: Span) {
  Handoff.fill(span, replace(edit @buffer, []))
  thread = @thread
  @buffer =
    timed_wait(edit @waiting, buffer_freed.derive(thread), () => Handoff.try_take_spare(thread))
}

pub fn drop(number: Size) { Handoff.finish(number, :dropped) }

// Replaces the buffer with the oldest batch that wasn't dropped, and returns its number.
pub fn End.receive(edit self) -> Size {
  timed_wait(edit @waiting, batch_ready, () => Handoff.try_receive(edit @buffer))
}

// Fails if the task is canceled, as it is when another thread has failed.
fn timed_wait<T: Owned>(
  edit waiting: Duration,
  change: tasks.Notify,
  attempt: nonblocking fn() -> T?,
) -> T {
  if attempt() is some(item) { return item }
  start = Clock.monotonic()
  :ok(item) = change.wait_for_item(attempt) else fail NoAnswer {}
  waiting += Clock.monotonic() - start
  item
}

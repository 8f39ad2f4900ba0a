// The fixed ring between the reader and the writer.
//
// Each of the reader's threads reserves slots for the source's next batches, reads each batch, and
// then fills its slot, or drops it if it's all zeros. They may finish in any order, but the writer
// takes the batches in the source's.
//
// Only a filled slot has a buffer, so it's the number of buffers that gives the ring its size. Each
// thread has one more, and trades it: the reader gives a full one for a used one, and the writer
// does the opposite. So no bytes are copied under the lock, a buffer that a device is using is
// never in the ring, and after the first lap nothing is allocated.
import tasks

pub type Count = Size where it >= 1

// The batches whose numbers are from `start` up to, but not including, `end`.
pub data Span { start: Size, end: Size } where start <= end

pub spec fn Span.has(self, number: Int) -> Bool { @start <= number < @end }

// The numbers of the writer's next batches. It gets the bytes of the last, and the rest were
// dropped.
pub data Delivery { first: Size, last: Size } where first <= last

pub type Slot = unfinished | dropped | filled(List<u8>)

// These bytes were handed in for the delivery's last batch, and its others were dropped.
pub spec fn is_delivery_of(handed_in: [Slot], delivery: Delivery, bytes: [u8]) -> Bool {
  delivery.last < handed_in.size
    and (handed_in[delivery.last] is :filled(sent) and sent == bytes)
    and every n in delivery.first..delivery.last { handed_in[n] is :dropped }
}

// The batches from `oldest` up to `next` have slots.
type Ring { slots: List<Slot>, oldest: Size = 0, next: Size = 0 }
  where slots.size > 0 and oldest <= next <= oldest + slots.size

spec fn Ring.slot(self, number: Int) -> Slot { @slots[number % @slots.size] }

// The first batch that has no slot until the ring moves on.
spec fn Ring.lap_end(self) -> Int { @oldest + @slots.size }

// The ring has moved on from `before` past nothing but dropped batches, and `changed`. It has
// passed all that it can, and has cleared their slots for the next lap.
spec fn Ring.follows(self, before: Ring, changed: Int) -> Bool {
  @next == before.next
    and @slots.size == before.slots.size
    and @oldest >= before.oldest
    and (@oldest == @next or @slot(@oldest) is not :dropped)
    and every n in before.oldest..before.lap_end() {
      n == changed
        or if n < @oldest { before.slot(n) is :dropped } else { @slot(n) == before.slot(n) }
    }
    and every n in before.lap_end()..@lap_end() { @slot(n) is :unfinished }
}

fn Ring.is_full(self) -> Bool { @next - @oldest == @slots.size }

fn Ring.has_batch(self) -> Bool {
  @oldest < @next and @slots[@oldest % @slots.size] is :filled(_)
}

// Gives slots to the next `count` batches, or to as many as there's room for.
fn Ring.reserve(edit self, count: Size) -> Span {
  claim result.start == old @next and result.end == @next
  claim @next == min(old @next + count, @oldest + @slots.size)
  claim @slots == old @slots and @oldest == old @oldest

  start = @next
  @next = min(start + count, @oldest + @slots.size)
  Span { start, end: @next }
}

fn Ring.finish(edit self, number: Size, take slot: Slot) {
  require @oldest <= number < @next
  claim @follows(old self, number)
  claim if number < @oldest { old slot is :dropped } else { @slot(number) == old slot }

  @slots[number % @slots.size] = slot
  @pass_dropped()
}

// Takes the oldest batch that wasn't dropped, with its number, unless it's unfinished.
fn Ring.pop(edit self) -> (Size, List<u8>)? {
  claim (result is none) == (old @oldest == @next or (old self).slot(old @oldest) is not :filled(_))
  claim if result is none { identical(self, old self) }
  claim if result is some((number, bytes)) {
    number == old @oldest
      and number < @oldest
      and (old self).slot(number) == :filled(bytes)
      and @follows(old self, number)
  }

  if not @has_batch() { return none }
  number = @oldest
  :filled(bytes) = @pass_oldest() else panic("the oldest slot is filled")
  @pass_dropped()
  (number, bytes)
}

fn Ring.pass_dropped(edit self) {
  claim @follows(old self, -1)  // No batch has that number, so none has changed.

  while @oldest < @next and @slots[@oldest % @slots.size] is :dropped { _ = @pass_oldest() }
}

// Moves on by one batch, and returns what its slot held.
inline fn Ring.pass_oldest(edit self) -> Slot {
  require @oldest < @next
  claim @oldest == old @oldest + 1 and @next == old @next and @slots.size == old @slots.size
  claim result == (old self).slot(old @oldest) and @slot((old self).lap_end()) is :unfinished
  claim every n in @oldest..(old self).lap_end() { @slot(n) == (old self).slot(n) }

  slot = replace(edit @slots[@oldest % @slots.size], :unfinished)
  @oldest += 1
  slot
}

const batch_ready = tasks.Notify.new()
const slot_freed = tasks.Notify.new()
const buffer_freed = tasks.Notify.new()

// Claims can ask about this call, though not about `wake_all` itself.
fn wake(change: tasks.Notify) { change.wake_all() }

pub locked port Handoff = SharedRing { try_reserve, fill, drop, try_take_spare, try_receive }

pub type SharedRing {
  ring: Ring,
  pub readonly batch_count: Size,
  pub readonly spares: List<List<u8>>,
  given_back: List<Span> = [],  // reserved, but no thread's, with the earliest last
  idle_threads: List<Int> = [],
  received: Size = 0,                // the batch after the last one that the writer was given
  handed_in: ProofOnly<List<Slot>>,  // what has been handed in so far for each of the batches
}
  claim @handed_in.size == @batch_count and @ring.next <= @batch_count

  // The slots hold what was handed in, and nothing has been for a batch that was never reserved.
  claim every n in @ring.oldest..@ring.next { @ring.slot(n) == @handed_in[n] }
  claim every n in @ring.next..@ring.lap_end() { @ring.slot(n) is :unfinished }
  claim every n in @ring.next..@batch_count { @handed_in[n] is :unfinished }
  claim @ring.oldest == @ring.next or @handed_in[@ring.oldest] is not :dropped

  // The ring only gets ahead of the writer by passing dropped batches.
  claim every n in 0..@ring.oldest { @handed_in[n] is not :unfinished }
  claim @received <= @ring.oldest
    and every n in @received..@ring.oldest { @handed_in[n] is :dropped }

  // What was given back is unfinished, and is listed once, in order.
  claim every span in @given_back { @ring.oldest <= span.start < span.end <= @ring.next }
  claim every span in @given_back {
    every n in span.start..span.end { @handed_in[n] is :unfinished }
  }

  claim every i in 0..@given_back.size {
    every j in 0..i { @given_back[i].end <= @given_back[j].start }
  }

  // A batch is only handed in once, and only the writer's own call moves it on.
  claim every method {
    @batch_count == old @batch_count and every n in 0..@batch_count {
      (old @handed_in)[n] is :unfinished or @handed_in[n] == (old @handed_in)[n]
    }
  }

  claim every method except [try_receive] { @received == old @received }

  // Whatever ends a wait for a batch or for a slot also wakes the threads that are waiting.
  claim every method {
    if @ring.has_batch() and not (old @ring).has_batch() { wake(batch_ready) called }
  }

  claim every method {
    if (old self).is_out_of_slots() and not @is_out_of_slots() { wake(slot_freed) called }
  }

spec fn SharedRing.is_out_of_slots(self) -> Bool {
  @given_back.is_empty() and @ring.next < @batch_count and @ring.next == @ring.lap_end()
}

// A batch is free until a thread reserves it. It's then held, until it's handed in or given back.
spec fn SharedRing.is_free(self, number: Int) -> Bool {
  @ring.next <= number < @batch_count or any span in @given_back { span.has(number) }
}

// Whether there are batches from `start` up to `end`, and they're all held.
fn SharedRing.is_held(self, start: Int, end: Int) -> Bool {
  claim result
    == (0 <= start < end <= @batch_count
      and every n in start..end { not @is_free(n) and @handed_in[n] is :unfinished })

  @ring.oldest <= start < end <= @ring.next
    and every n in start..end { @ring.slots[n % @ring.slots.size] is :unfinished }
    and @given_back.all(other => other.end <= start or end <= other.start)
}

pub fn SharedRing.new(batch_count: Size, slot_count: Count, spare_count: Size) -> SharedRing {
  claim result.batch_count == batch_count and result.received == 0
  claim result.spares.size == spare_count
  claim every n in 0..batch_count { result.is_free(n) }

  SharedRing {
    ring: Ring { slots: List.filled(slot_count, Slot.unfinished) },
    batch_count,
    spares: List.filled(spare_count, List<u8>()),
    handed_in: proof_only(range_list(0, batch_count).map(_ => Slot.unfinished)),
  }
}

fn SharedRing.try_reserve(edit self, most: Count) -> Span? {
  claim @handed_in == old @handed_in

  // It hands out the earliest free batches, and they stop being free, so no other thread gets them.
  claim if result is some(span) {
    span.end - span.start <= most
      and every n in span.start..span.end { (old self).is_free(n) }
      and every n in 0..span.start { not @is_free(n) }
      and every n: Int { @is_free(n) == ((old self).is_free(n) and not span.has(n)) }
  }

  // A thread is only told to stop if no batch is free, or to wait if no free batch has a slot.
  claim if result is some(span) and span.start == span.end {
    every n: Int { not @is_free(n) }
  }

  claim (result is none) == (old self).is_out_of_slots()
  claim if result is none {
    identical(self, old self) and every n in 0..@ring.lap_end() { not @is_free(n) }
  }

  if @given_back.pop() is some(span) {
    end = min(span.start + most, span.end)
    if end < span.end { @given_back.push(Span { start: end, end: span.end }) }
    return Span { start: span.start, end }
  }

  if @ring.next < @batch_count and @ring.is_full() { return none }
  @ring.reserve(min(most, @batch_count - @ring.next))
}

// Hands in the span's first batch, and gives back the rest. No proof can follow a span from one
// call to the next, since other threads come between them, so this and `drop` check that it's held.
// allow(slow-guard): the check only goes through one span, and the few that were given back.
fn SharedRing.fill(edit self, span: Span, take bytes: List<u8>) {
  require @is_held(span.start, span.end)
  claim @handed_in == (old @handed_in).with_item_at(span.start, :filled(bytes))
  claim every n: Int {
    @is_free(n) == ((old self).is_free(n) or span.start < n < span.end)
  }

  if span.start + 1 < span.end {
    place = @given_back.count(other => other.start > span.start)
    @given_back.insert(place, Span { start: span.start + 1, end: span.end })
    wake(slot_freed)
  }

  @finish(span.start, :filled(bytes))
}

// allow(slow-guard): the check only goes through the few spans that were given back.
fn SharedRing.drop(edit self, number: Size) {
  require @is_held(number, number + 1)
  claim @handed_in == (old @handed_in).with_item_at(number, :dropped)
  claim every n: Int { @is_free(n) == (old self).is_free(n) }

  @finish(number, :dropped)
}

fn SharedRing.finish(edit self, number: Size, take slot: Slot) {
  proved require @ring.oldest <= number < @ring.next and not @is_free(number)
  proved require @handed_in[number] is :unfinished and slot is not :unfinished
  claim @handed_in == (old @handed_in).with_item_at(number, slot)
  claim @given_back == old @given_back and @ring.next == old @ring.next

  @handed_in = proof_only(@handed_in.with_item_at(number, slot))
  (was_full, had_batch) = (@ring.is_full(), @ring.has_batch())
  @ring.finish(number, slot)
  if was_full and not @ring.is_full() { wake(slot_freed) }
  if not had_batch and @ring.has_batch() { wake(batch_ready) }
}

fn SharedRing.try_take_spare(edit self, thread: Int) -> List<u8>? {
  claim @handed_in == old @handed_in and every n: Int { @is_free(n) == (old self).is_free(n) }

  // A thread only has to wait if there's no spare, and it's then on the list to be woken.
  claim (result is none) == (old @spares).is_empty()
    and @idle_threads.has(thread) == (result is none)
  claim every other in old @idle_threads { other == thread or @idle_threads.has(other) }
  claim @spares.size == max(old @spares.size - 1, 0)

  @idle_threads.retain(other => other != thread)
  if @spares.is_empty() { @idle_threads.push(thread) }
  @spares.pop()
}

fn SharedRing.try_receive(edit self, edit buffer: List<u8>) -> Delivery? {
  claim @handed_in == old @handed_in and every n: Int { @is_free(n) == (old self).is_free(n) }

  // The writer gets what was handed in, in order, and only misses the batches that were dropped.
  claim if result is some(delivery) {
    delivery.first == old @received
      and @received == delivery.last + 1
      and is_delivery_of(@handed_in, delivery, buffer)
  }

  // Its used buffer becomes a spare, and a thread that's waiting for one is woken.
  claim if result is not none {
    @spares == old @spares + [old buffer]
      and if (old @idle_threads).last() is some(thread) { wake(buffer_freed.derive(thread)) called }
  }

  // It only has to wait if the next batch that it needs is unfinished.
  claim (result is none) == not (old @ring).has_batch()
  claim if result is none {
    identical(self, old self)
      and buffer == old buffer
      and (@ring.oldest == @batch_count or @handed_in[@ring.oldest] is :unfinished)
  }

  was_full = @ring.is_full()
  (number, bytes) = try @ring.pop()
  if was_full { wake(slot_freed) }

  // One buffer is only enough for one thread, and the last to stop is the cheapest to wake.
  if @idle_threads.pop() is some(thread) { wake(buffer_freed.derive(thread)) }
  @spares.push(replace(edit buffer, bytes))
  Delivery { first: replace(edit @received, number + 1), last: number }
}

// A reading thread's end of the ring.
pub data ReadingEnd { thread: Int, buffer: List<u8> = [], waiting: Duration = 0s }

// Returns at most this many batches, which no other thread will read. It's only empty if there are
// none left.
pub fn ReadingEnd.reserve(edit self, most: Count) -> Span {
  claim if succeeds { Handoff.try_reserve returned some(result) }

  timed_wait(edit @waiting, slot_freed, () => Handoff.try_reserve(most))
}

// Puts the buffer in the slot of the span's first batch, and waits for a used one to replace it.
// The rest of the span is given back first. Otherwise later batches could take every buffer, while
// the writer waited for this thread's next one.
pub fn ReadingEnd.send(edit self, span: Span) {
  Handoff.fill(span, replace(edit @buffer, []))
  thread = @thread
  @buffer =
    timed_wait(edit @waiting, buffer_freed.derive(thread), () => Handoff.try_take_spare(thread))
}

pub data WritingEnd { buffer: List<u8> = [], waiting: Duration = 0s }

// Replaces the buffer with the oldest batch that wasn't dropped.
pub fn WritingEnd.receive(edit self) -> Delivery {
  claim if succeeds {
    any Handoff.try_receive(bytes) returned some(delivery) {
      delivery == result and bytes == @buffer
    }
  }

  timed_wait(edit @waiting, batch_ready, () => Handoff.try_receive(edit @buffer))
}

// Fails if the task is canceled, as it is when another thread has failed.
fn timed_wait<T: Owned>(
  edit waiting: Duration,
  change: tasks.Notify,
  attempt: nonblocking fn() -> T?,
) -> T {
  if attempt() is some(item) { return item }
  start = Clock.monotonic()
  :ok(item) = change.wait_for_item(attempt) else fail NoAnswer {}
  waiting += Clock.monotonic() - start
  item
}

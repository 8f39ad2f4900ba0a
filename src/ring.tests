type SlotCount = Size where 1 <= it <= 4
type Choice = Size where it <= 3
type Step = reserve(Choice) | fill(Choice, List<u8>) | drop(Choice) | pop

test "the ring agrees with a bounded queue, in whatever order its slots are finished" (
  slot_count: SlotCount,
  steps: List<Step>,
) {
  var ring = Ring { slots: List.filled(slot_count, Slot.unfinished) }
  var model = List<(Size, Slot)>(), next = 0
  for step in steps {
    match step {
      :reserve(count) => {
        end = next + min(count, slot_count - model.size)
        expect ring.reserve(count) == Span { start: next, end }
        for number in next..end { model.push((number, :unfinished)) }
        next = end
      }
      :fill(choice, _) | :drop(choice) => if model.get(choice) is some((number, :unfinished)) {
        slot: Slot = if step is :fill(_, bytes) { :filled(bytes) } else { :dropped }
        ring.finish(number, slot)
        model[choice].1 = slot
      }
      :pop => if model.first() is some((number, :filled(bytes))) {
        expect ring.pop() == (number, bytes)
        _ = model.remove(0)
      } else {
        expect ring.pop() is none
      }
    }

    while model.first() is some((_, :dropped)) { _ = model.remove(0) }
  }
}

test "what's given back is reserved again before anything new, earliest first" {
  var shared_ring = SharedRing(9, 9, 2)
  expect shared_ring.try_reserve(4) == Span { start: 0, end: 4 }
  expect shared_ring.try_reserve(4) == Span { start: 4, end: 8 }
  for start in each([0, 4], [4, 0]) { shared_ring.fill(Span { start, end: start + 4 }, [1]) }
  for (start, end) in [(1, 3), (3, 4), (5, 7), (7, 8), (8, 9), (9, 9)] {
    expect shared_ring.try_reserve(2) == Span { start, end }
  }
}

// What a reading thread does next.
type Stage = reserving | reading(Span) | taking_spare | stopped

type World { shared_ring: SharedRing, readers: List<Stage> }

fn World.key(self) -> Text {
  ring = @shared_ring.ring
  "{@readers} {ring.slots} {ring.oldest} {ring.next} {@shared_ring.received} "
    + "{@shared_ring.given_back} {@shared_ring.spares.size} {@shared_ring.idle_threads}"
}

// Every world that one call by one thread can lead to.
fn World.next_worlds(self) -> List<World> {
  var worlds = List<World>()
  for thread in 0..@readers.size {
    for choice in [false, true] {
      var world = copy self
      if world.step_reader(thread, choice) { worlds.push(world) }
    }
  }

  var world = copy self, buffer = List<u8>()
  if world.shared_ring.try_receive(edit buffer) is some(delivery) {
    expect buffer == [u8(delivery.last)]
    worlds.push(world)
  }

  worlds
}

// Returns false if the thread has to wait, or has stopped. One that found no spare sleeps for as
// long as it's on the list of idle threads.
fn World.step_reader(edit self, thread: Int, choice: Bool) -> Bool {
  @readers[thread] = match @readers[thread] {
    :reserving => {
      span = @shared_ring.try_reserve(if choice { 3 } else { 1 }) else return false
      if span.start == span.end { :stopped } else { :reading(span) }
    }
    :reading(span) if choice or span.start + 1 == @shared_ring.batch_count => {
      @shared_ring.fill(span, [u8(span.start)])
      :taking_spare
    }
    :reading(span) => {
      @shared_ring.drop(span.start)
      rest = Span { start: span.start + 1, end: span.end }
      if rest.start == rest.end { :reserving } else { :reading(rest) }
    }
    :taking_spare => {
      if @shared_ring.idle_threads.has(thread) { return false }
      if @shared_ring.try_take_spare(thread) is none { :taking_spare } else { :reserving }
    }
    :stopped => return false
  }

  true
}

test "no order of the threads' calls leaves one of them waiting for ever" {
  set_time_limit(120s)
  (readers, batches, slots, spares) = each((1, 6, 1, 1), (2, 6, 4, 1), (2, 6, 5, 2), (3, 6, 5, 1))
  start = World {
    shared_ring: SharedRing(batches, slots, spares),
    readers: List.filled(readers, Stage.reserving),
  }

  var seen = Set<Text>(), to_visit: List<World> = [start]
  while to_visit.pop() is some(world) {
    next_worlds = world.next_worlds()
    if next_worlds.is_empty() {
      expect world.readers.all(stage => stage is :stopped)
      expect world.shared_ring.received == batches and world.shared_ring.spares.size == spares
    }

    for next in take next_worlds {
      if seen.add(next.key()) { to_visit.push(next) }
    }
  }
}

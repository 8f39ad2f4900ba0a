type SlotCount = Size where 1 <= it <= 4
type Choice = Size where it <= 3
type Step = reserve(Choice) | fill(Choice, List<u8>) | drop(Choice) | pop

test "the ring agrees with a bounded queue, in whatever order its slots are finished" (
  slot_count: SlotCount,
  steps: List<Step>,
) {
  var ring = Ring { slots: List.filled(slot_count, Slot.unfinished) }
  var model = List<(Size, Slot)>(), next = 0
  for step in steps {
    match step {
      :reserve(count) => {
        end = next + min(count, slot_count - model.size)
        expect ring.reserve(count) == Span { start: next, end }
        for number in next..end { model.push((number, :unfinished)) }
        next = end
      }
      :fill(choice, _) | :drop(choice) => if model.get(choice) is some((number, :unfinished)) {
        slot: Slot = if step is :fill(_, bytes) { :filled(bytes) } else { :dropped }
        ring.finish(number, slot)
        model[choice].1 = slot
      }
      :pop => if model.first() is some((number, :filled(bytes))) {
        expect ring.pop() == (number, bytes)
        _ = model.remove(0)
      } else {
        expect ring.pop() is none
      }
    }

    while model.first() is some((_, :dropped)) { _ = model.remove(0) }
  }
}

test "what's given back is reserved again before anything new, earliest first" {
  var shared_ring = SharedRing(9, 9, 2)
  expect shared_ring.try_reserve(4) == Span { start: 0, end: 4 }
  expect shared_ring.try_reserve(4) == Span { start: 4, end: 8 }
  for start in each([0, 4], [4, 0]) { shared_ring.fill(Span { start, end: start + 4 }, [1]) }
  for (start, end) in [(1, 3), (3, 4), (5, 7), (7, 8), (8, 9), (9, 9)] {
    expect shared_ring.try_reserve(2) == Span { start, end }
  }
}

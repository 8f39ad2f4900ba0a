type SlotCount = Size where 1 <= it <= 4
type Choice = Size where it <= 3
type Step = reserve | fill(Choice, List<u8>) | drop(Choice) | pop

test "the ring agrees with a bounded queue, in whatever order its slots are finished" (
  slot_count: SlotCount,
  steps: List<Step>,
) {
  var ring = Ring { slots: List.filled(slot_count, Slot.unfinished) }
  var model = List<(Size, Slot)>(), next = 0
  for step in steps {
    match step {
      :reserve if model.size == slot_count => expect ring.reserve() is none
      :reserve => {
        expect ring.reserve() == next
        model.push((next, :unfinished))
        next += 1
      }
      :fill(choice, _) | :drop(choice) => if model.get(choice) is some((number, :unfinished)) {
        slot: Slot = if step is :fill(_, bytes) { :filled(bytes) } else { :dropped }
        ring.finish(number, slot)
        model[choice].1 = slot
      }
      :pop => if model.first() is some((number, :filled(bytes))) {
        expect ring.pop() == (number, bytes)
        _ = model.remove(0)
      } else {
        expect ring.pop() is none
      }
    }

    while model.first() is some((_, :dropped)) { _ = model.remove(0) }
  }
}

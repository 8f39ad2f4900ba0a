type SlotCount = Size where 1 <= it <= 4
type Step = push(List<u8>) | pop

test "the ring agrees with a bounded queue" (slot_count: SlotCount, steps: List<Step>) {
  var ring = SharedRing(slot_count).ring, model = List<List<u8>>()
  for step in steps {
    match step {
      :push(block) => {
        var buffer = copy block
        has_space = model.size < slot_count
        expect ring.push(edit buffer) == has_space
        if has_space { model.push(block) } else { expect buffer == block }
      }
      :pop => {
        var buffer = List<u8>()
        expect ring.pop(edit buffer) == not model.is_empty()
        if not model.is_empty() { expect buffer == model.remove(0) }
      }
    }
  }
}

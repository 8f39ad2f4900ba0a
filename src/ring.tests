type SlotCount = Size where 1 <= it <= 4
type Step = push(Batch) | pop

test "the ring agrees with a bounded queue" (slot_count: SlotCount, steps: List<Step>) {
  var ring = SharedRing(slot_count).ring, model = List<Batch>()
  for step in steps {
    match step {
      :push(batch) => {
        var buffer = copy batch
        has_space = model.size < slot_count
        expect ring.push(edit buffer) == has_space
        if has_space { model.push(batch) } else { expect buffer == batch }
      }
      :pop => {
        var buffer = Batch {}
        expect ring.pop(edit buffer) == not model.is_empty()
        if not model.is_empty() { expect buffer == model.remove(0) }
      }
    }
  }
}

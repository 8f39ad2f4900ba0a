// Runs the reader and the writer at once, on a thread each, with the ring between them.
import cores
import ./device { ByteCount, Geometry }
import ./reader { Reader }
import ./ring { Handoff, SharedRing }
import ./writer { Writer }

pub data Plan {
  source: Geometry,
  destination: Geometry,
  ring_size: ByteCount,
  leaves_holes: Bool = true,
}

// A slot holds one source block, and a small source doesn't need more slots than it has blocks.
fn Plan.slot_count(self, length: Size) -> Size {
  max(1, min(@ring_size, length).ceil_div(@source.block))
}

// Copies a Source of this length to the Destination. If either side fails, the other is canceled.
pub fn run(plan: Plan, length: Size) {
  with Handoff = SharedRing(plan.slot_count(length)) {
    cores.each(2, side => if side == 0 { read_all(plan, length) } else { write_all(plan, length) })
  }
}

fn read_all(plan: Plan, length: Size) {
  var reader = Reader(plan.source, length), buffer = List<u8>()
  for at in 0..length by plan.source.block {
    reader.read_block(at, edit buffer)
    _ = ring.send(edit buffer)
  }
}

fn write_all(plan: Plan, length: Size) {
  var writer = Writer(plan.destination, plan.leaves_holes), buffer = List<u8>()
  for _ in 0..length by plan.source.block {
    _ = ring.receive(edit buffer)
    writer.add(buffer)
  }

  _ = writer.finish()
}

// Connects the reader to the writer.
import ./device { Geometry }
import ./reader { Reader }
import ./writer { Writer }

pub data Plan { source: Geometry, destination: Geometry }

// Copies a Source of this length to the Destination.
pub fn run(plan: Plan, length: Size) {
  reader = Reader(plan.source, length)
  var writer = Writer(plan.destination), buffer = List<u8>()
  for at in 0..length by plan.source.block {
    reader.read_block(at, edit buffer)
    writer.add(buffer)
  }

  writer.finish()
}

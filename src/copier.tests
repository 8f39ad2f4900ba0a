import io
import ./byte_ranges { Range }
import ./device { ByteCount, Destination, Source }
import ./fakes { MemoryDestination, MemorySource, SmallGeometry }

type SmallRing = ByteCount where it <= 40
data Setup { from: SmallGeometry, to: SmallGeometry, ring_size: SmallRing }

fn Setup.plan(self) -> Plan {
  Plan { source: @from.geometry(), destination: @to.geometry(), ring_size: @ring_size }
}

type Sector = Int where 0 <= it < 30

// Finds the runs of offsets below `length` that are bad, one byte at a time.
fn runs_where(length: Size, is_bad: fn(Int) -> Bool) -> List<Range> {
  var runs = List<Range>(), start = 0
  for i in 0..=length {
    if i < length and is_bad(i) { continue }
    if start < i { runs.push(Range { start, end: i }) }
    start = i + 1
  }

  runs
}

test "the copy and its bad ranges match a model, whatever the geometries and the ring" (
  bytes: List<u8>,
  bad: List<Sector>,
  setup: Setup,
)
    with Source = MemorySource {
      geometry: setup.from.geometry(),
      bytes,
      bad_sectors: bad.map(n => Int(n)),
    },
      Destination = MemoryDestination { geometry: setup.to.geometry() } {
  report = run(setup.plan(), bytes.size)

  sector = setup.from.sector
  expect Destination.bytes
    == List.filled_by(bytes.size, i => if bad.any(n => n == i / sector) { u8(0) } else { bytes[i] })
  expect report.reading.bad.ranges == runs_where(bytes.size, i => bad.any(n => n == i / sector))
}

const reads = Geometry { sector: 1, block: 3 }
const writes = Geometry { sector: 2, block: 4 }
const alphabet = "abcdefghijklmnopqrstuvwxyz"

fn copy_alphabet(ring_size: ByteCount) {
  _ = run(Plan { source: reads, destination: writes, ring_size }, alphabet.size)
}

test "the two sides can take their steps in any order"
    with Source = MemorySource { geometry: reads, bytes: alphabet.bytes },
      Destination = MemoryDestination { geometry: writes } {
  ring_size = each(1, 6, 9, 100)
  simulate(only: [], () => copy_alphabet(ring_size))
  expect Destination.bytes == alphabet.bytes
}

test "a failed write stops a reader that's waiting for room"
    with Source = MemorySource { geometry: reads, bytes: alphabet.bytes },
      Destination = MemoryDestination { geometry: writes } {
  Destination.write.answer_next(:failed(io.error("out", :full)))
  expect simulate(only: [], () => copy_alphabet(1)) fails io.Error { reason: :full, .. }
  expect Destination.finish never called
}

test "a failed read stops a writer that's waiting for a block"
    with Source = MemorySource { geometry: reads, bytes: alphabet.bytes },
      Destination = MemoryDestination { geometry: writes } {
  Source.read.answer_next(:failed(io.error("in", :changed)))
  expect simulate(only: [], () => copy_alphabet(1)) fails io.Error { reason: :changed, .. }
  expect Destination.finish never called
}

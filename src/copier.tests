import ./device { Destination, Source }
import ./fakes { MemoryDestination, MemorySource, SmallGeometry }

test "the copy equals the source, whatever the two geometries" (
  bytes: List<u8>,
  from: SmallGeometry,
  to: SmallGeometry,
)
    with Source = MemorySource { geometry: from.geometry(), bytes },
      Destination = MemoryDestination { geometry: to.geometry() } {
  run(Plan { source: from.geometry(), destination: to.geometry() }, bytes.size)
  expect Destination.bytes == bytes
}

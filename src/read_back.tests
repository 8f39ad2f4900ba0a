import ./fakes { MemoryDestination, SmallGeometry }

type Offset = Size where it <= 60

test "any range is read back by legal requests" (
  small: SmallGeometry,
  start: Offset,
  extra: Offset,
  mark: Offset,
) with Destination = MemoryDestination { geometry: small.geometry() } {
  range = Range { start, end: start + 1 + extra }
  Destination.bytes = List.filled_by(121, i => u8(i))
  var bytes: List<u8> = [9], scratch = List<u8>()
  append(small.geometry(), range.start, range.end, edit bytes)
  expect bytes == [9] + Destination.bytes[range.start..range.end]

  Destination.bytes = List.filled_by(121, i => u8(Int(i == mark)))
  expect is_blank(small.geometry(), range, edit scratch) == not (range.start <= mark < range.end)
}

test "a long range is looked at to its end"
    with Destination = MemoryDestination { geometry: Geometry { sector: 500, block: 1000 } } {
  Destination.bytes = List.filled(600_000, u8(0)) + [1]
  var scratch = List<u8>()
  end = each(600_000, 600_001)
  expect is_blank(Destination.geometry, Range { start: 700, end }, edit scratch) == (end == 600_000)
}

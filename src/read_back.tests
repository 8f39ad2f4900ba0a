import ./fakes { MemoryDestination, SmallGeometry }

type Offset = Size where it <= 60

test "any range is read back by legal requests" (
  small: SmallGeometry,
  start: Offset,
  extra: Offset,
  mark: Offset,
) with Destination = MemoryDestination { geometry: small.geometry() } {
  range = Range { start, end: start + 1 + extra }
  Destination.bytes = List.filled_by(121, i => u8(i))
  var bytes: List<u8> = [9], scratch = List<u8>()
  append(small.geometry(), range.start, range.end, edit bytes)
  expect bytes == [9] + Destination.bytes[range.start..range.end]

  Destination.bytes = List.filled_by(121, i => u8(Int(i == mark)))
  expect is_blank(small.geometry(), range, edit scratch) == not (range.start <= mark < range.end)
}

test "a long range is looked at to its end"
    with Destination = MemoryDestination { geometry: Geometry { sector: 500, block: 1000 } } {
  Destination.bytes = List.filled(600_000, u8(0)) + [1]
  var scratch = List<u8>()
  end = each(600_000, 600_001)
  expect is_blank(Destination.geometry, Range { start: 700, end }, edit scratch) == (end == 600_000)
}

fn set_of(spans: [(Offset, Offset)]) -> RangeSet {
  RangeSet.of(spans.map(((start, extra)) => Range { start, end: start + 1 + extra / 4 }))
}

test "just the bytes that are both good and lost are restored" (
  small: SmallGeometry,
  good_spans: List<(Offset, Offset)>,
  lost_spans: List<(Offset, Offset)>,
  start: Offset,
  extra: Offset,
) with Destination = MemoryDestination { geometry: small.geometry() } {
  (good, lost) = (set_of(good_spans), set_of(lost_spans))
  batch = Range { start, end: start + 1 + extra }
  Destination.bytes = List.filled_by(121, i => u8(i))
  var bytes = List.filled(batch.size(), u8(200))
  restore(small.geometry(), good, lost, batch, edit bytes)
  for i, byte in bytes {
    place = Range { start: start + i, end: start + i + 1 }
    expect byte == if good.overlaps(place) and lost.overlaps(place) { u8(start + i) } else { 200 }
  }
}

test "a long range is restored to its end"
    with Destination = MemoryDestination { geometry: Geometry { sector: 500, block: 1000 } } {
  Destination.bytes = List.filled_by(600_001, i => u8(i % 251))
  (whole, batch) = (RangeSet.below(600_001), Range { start: 700, end: 600_001 })
  var bytes = List.filled(batch.size(), u8(0))
  restore(Destination.geometry, whole, whole, batch, edit bytes)
  expect bytes == Destination.bytes[700..]
}

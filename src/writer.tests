import ./fakes { MemoryDestination, SmallGeometry }

// A stretch of equal bytes, so that generated input often has whole blocks of zeros.
data Run { is_zero: Bool, size: RunSize, is_dropped: Bool }
type RunSize = Size where it <= 30

test "a block is a hole exactly when it's all zeros, however the bytes arrive" (
  runs: List<Run>,
  small: SmallGeometry,
  leaves_holes: Bool,
) with Destination = MemoryDestination { geometry: small.geometry() } {
  geometry = small.geometry()
  var writer = Writer(geometry, leaves_holes), stream = List<u8>()
  for run in runs {
    piece = List.filled(run.size, if run.is_zero { u8(0) } else { u8(7) })
    if leaves_holes and run.is_zero and run.is_dropped {
      writer.add_zeros(run.size)
    } else {
      writer.add(piece)
    }

    stream.extend(piece)
    expect writer.size() == stream.size
  }

  counts = writer.finish(stream.size)

  var written = List<Int>(), holes = 0
  for at in 0..stream.size by geometry.block {
    has_data = stream[at..min(at + geometry.block, stream.size)].has(7)
    if has_data or not leaves_holes { written.push(at) } else { holes += 1 }
  }

  expect Destination.requests == written
  expect counts == Counts { written: written.size, holes }
  expect Destination.bytes == stream
}

test "the blocks between two holes are written in one call"
    with Destination = MemoryDestination { geometry: Geometry { sector: 1, block: 2 } } {
  var writer = Writer(Destination.geometry, true)
  writer.add([1, 0, 0, 2, 0, 0, 3, 3, 4, 4, 5, 5])
  expect Destination.write.calls.map(call => call.args.at) == [0, 6]
  expect writer.finish(12) == Counts { written: 5, holes: 1 }
}

test "a resumed writer keeps the bytes around new ones, and writes no other block"
    with Destination = MemoryDestination {
      geometry: Geometry { sector: 2, block: 4 },
      bytes: "abcdefghijklmnopqrst".bytes,
    } {
  var writer = Writer(Destination.geometry, true, is_resumed: true)
  for (at, piece) in [(1, "B"), (3, "DE"), (14, "O")] {
    writer.keep_until(at)
    writer.add(piece)
  }

  writer.keep_until(16)
  expect writer.finish(20) == Counts { written: 3 }
  expect Destination.bytes == "aBcDEfghijklmnOpqrst".bytes and Destination.requests == [0, 4, 12]
}

test "a resumed writer only leaves a hole where the destination has zeros already"
    with Destination = MemoryDestination {
      geometry: Geometry { sector: 1, block: 2 },
      bytes: [0, 0, 0, 9, 0, 0, 9],
    } {
  var writer = Writer(Destination.geometry, true, is_resumed: true)
  writer.add([u8(0); 7])
  expect writer.finish(7) == Counts { written: 2, holes: 2 }
  expect Destination.bytes == [u8(0); 7] and Destination.requests == [2, 6]
}

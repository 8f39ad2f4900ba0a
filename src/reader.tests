import ./fakes { MemorySource }

const geometry = Geometry { sector: 2, block: 10 }

test "every pattern of bad sectors is found exactly" {
  // There are seven sectors, in two blocks, and the source ends in the middle of the last one.
  bytes = List.filled_by(13, i => u8(i + 1))
  batch_size = each(10, 20)
  for pattern in 0..1 << 7 {
    bad_sectors = List.filled_by(7, i => i).filter(sector => (pattern >> sector) % 2 == 1)
    var reader = Reader(geometry, bytes.size), buffer = List<u8>(), saved = List<u8>()
    with Source = MemorySource { geometry, bytes, bad_sectors } {
      for at in 0..13 by batch_size {
        reader.read_batch(Range { start: at, end: min(at + batch_size, 13) }, edit buffer)
        saved.extend(buffer)
      }
    }

    expect saved == List.filled_by(13, i => if bad_sectors.has(i / 2) { u8(0) } else { bytes[i] })
    for i in 0..20 {
      is_listed = reader.bad.ranges.any(range => range.start <= i < range.end)
      expect is_listed == (i < 13 and bad_sectors.has(i / 2))
    }
  }
}

test "one bad sector among 64 takes 12 more reads" {
  wide = Geometry { sector: 1, block: 64 }
  var reader = Reader(wide, 64), buffer = List<u8>()
  with Source = MemorySource {
    geometry: wide,
    bytes: [u8(1); 64],
    bad_sectors: [each(0, 37, 63)],
  } {
    reader.read_batch(Range { start: 0, end: 64 }, edit buffer)
  }

  expect reader.counts == Counts { reads: 13, failed: 7 }
}

test "a read that fails only once loses nothing"
    with Source = MemorySource { geometry, bytes: "0123456789".bytes } {
  var reader = Reader(geometry, 10), buffer = List<u8>()
  Source.read.answer_next(:unreadable)
  reader.read_batch(Range { start: 0, end: 10 }, edit buffer)
  expect buffer == "0123456789".bytes and reader.bad.ranges.is_empty()
}

import ./fakes { MemorySource }
import ./progress { Reached }
import ./rescue_map { RescueMap }

with Progress = Reached {}

const geometry = Geometry { sector: 2, block: 10 }

test "every pattern of bad sectors is found exactly" {
  // There are seven sectors, in two blocks, and the source ends in the middle of the last one.
  bytes = List.filled_by(13, i => u8(i + 1))
  batch_size = each(10, 20)
  for pattern in 0..1 << 7 {
    bad_sectors = List.filled_by(7, i => i).filter(sector => (pattern >> sector) % 2 == 1)
    var reader = Reader(geometry), buffer = List<u8>(), saved = List<u8>()
    with Source = MemorySource { geometry, bytes, bad_sectors } {
      for at in 0..13 by batch_size {
        reader.read_batch(Job(13), Range { start: at, end: min(at + batch_size, 13) }, edit buffer)
        saved.extend(buffer)
      }
    }

    expect saved == List.filled_by(13, i => if bad_sectors.has(i / 2) { u8(0) } else { bytes[i] })
    for i in 0..20 {
      is_listed = reader.lost.ranges.any(range => range.start <= i < range.end)
      expect is_listed == (i < 13 and bad_sectors.has(i / 2))
    }
  }
}

test "one bad sector among 64 takes 12 more reads" {
  wide = Geometry { sector: 1, block: 64 }
  var reader = Reader(wide), buffer = List<u8>()
  with Source = MemorySource {
    geometry: wide,
    bytes: [u8(1); 64],
    bad_sectors: [each(0, 37, 63)],
  } {
    reader.read_batch(Job(64), Range { start: 0, end: 64 }, edit buffer)
  }

  expect reader.counts == Counts { reads: 13, failed: 7 }
}

test "a read that fails only once loses nothing"
    with Source = MemorySource { geometry, bytes: "0123456789".bytes } {
  var reader = Reader(geometry), buffer = List<u8>()
  Source.read.answer_next(:unreadable)
  reader.read_batch(Job(10), Range { start: 0, end: 10 }, edit buffer)
  expect buffer == "0123456789".bytes and reader.lost.ranges.is_empty()
}

test "batches may come in any order, and with a map Progress has heard of each one's lost bytes"
    with Source = MemorySource { geometry, bytes: [u8(1); 29], bad_sectors: [0, 4, 5, 14] } {
  job = Job.from_map(RescueMap(29), false)
  var reader = Reader(geometry), buffer = List<u8>()
  for at in each([0, 10, 20], [20, 10, 0], [10, 20, 0]) {
    reader.read_batch(job, Range { start: at, end: min(at + 10, 29) }, edit buffer)
    expect Progress.snapshot().lost == reader.lost
  }

  expect reader.lost.ranges.map(range => (range.start, range.end)) == [(0, 2), (8, 12), (28, 29)]
}

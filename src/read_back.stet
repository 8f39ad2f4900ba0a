// Looks at what the destination holds already, as a resumed copy has to.
import ./byte_ranges { Range, RangeSet }
import ./device { Destination, Geometry, byte_at }
import ./zeros { is_all_zero }

// Whatever was read back of the bytes from `start` up to `end` is what `image` has there.
pub spec fn gives(image: [u8], start: Int, end: Int) -> Bool {
  every Destination.read(at, into) returned answer {
    if answer is :done {
      every offset in max(start, at)..min(end, at + into.size) {
        into[offset - at] == byte_at(image, offset)
      }
    }
  }
}

pub spec fn gave(offset: Int, byte: u8) -> Bool {
  any Destination.read(at, into) returned :done {
    at <= offset < at + into.size and into[offset - at] == byte
  }
}

pub spec fn gave_zero(offset: Int) -> Bool { gave(offset, 0) }

pub spec fn a_read_failed() -> Bool {
  any Destination.read(_, _) returned answer { answer is not :done }
}

const max_run_bytes = 256 << 10

// Reads the start of `range` by one call that the device allows, and returns where that is in
// `scratch`.
fn read_start(geometry: Geometry, range: Range, edit scratch: List<u8>) -> Range {
  claim before Destination.read(at, into) { geometry.allows_call(at, into.size) }
  claim fails == a_read_failed()
  claim if succeeds {
    result.end <= scratch.size
      and result.end - result.start <= range.end - range.start
      and any Destination.read(at, into) returned :done {
        at + result.start == range.start and into == scratch
      }
  }

  at = range.start - range.start % geometry.sector
  most = if at % geometry.block == 0 {
    max_run_bytes.round_up(geometry.block)
  } else {
    geometry.block - at % geometry.block
  }

  size = min(range.end - at, most)
  scratch.grow_to(size.round_up(geometry.sector), 0)
  scratch.truncate(size.round_up(geometry.sector))
  match Destination.read(at, edit scratch) {
    :done => Range { start: range.start - at, end: size }
    :failed(e) => fail e
    :timed_out | :canceled | :malformed => fail NoAnswer {}
  }
}

// Adds the destination's bytes from `start` up to `end` to `bytes`.
pub fn append(geometry: Geometry, start: Size, end: Int, edit bytes: List<u8>) {
  claim before Destination.read(at, into) { geometry.allows_call(at, into.size) }
  claim fails == a_read_failed()
  claim if succeeds { bytes.size == old bytes.size + max(end - start, 0) }
  claim (old bytes).is_prefix_of(bytes) and bytes.size <= old bytes.size + max(end - start, 0)
  claim every image: List<u8> {
    if succeeds and gives(image, start, end) {
      every offset in start..end {
        bytes[old bytes.size + offset - start] == byte_at(image, offset)
      }
    }
  }

  var at: Int = start, scratch = List<u8>()
  while at < end {
    invariant start <= at <= max(start, end) and bytes.size == old bytes.size + at - start

    found = read_start(geometry, Range { start: at, end }, edit scratch)
    bytes.extend(scratch[found.start..found.end])
    at += found.end - found.start
  }
}

// Whether the destination has only zeros in this range.
pub fn is_blank(geometry: Geometry, range: Range, edit scratch: List<u8>) -> Bool {
  claim before Destination.read(at, into) { geometry.allows_call(at, into.size) }
  claim fails == a_read_failed()
  claim if succeeds and result {
    every offset in range.start..range.end { gave_zero(offset) }
  }

  var at = range.start
  while at < range.end {
    invariant at >= range.start and every offset in range.start..at { gave_zero(offset) }

    found = read_start(geometry, Range { start: at, end: range.end }, edit scratch)
    if not is_all_zero(scratch[found.start..found.end]) { return false }
    at += found.end - found.start
  }

  true
}

// Puts the destination's own bytes in a batch, wherever they're both `good` and `lost`.
pub fn restore(geometry: Geometry, good: RangeSet, lost: RangeSet, batch: Range, edit bytes: [u8]) {
  require bytes.size == batch.size()
  claim before Destination.read(at, into) { geometry.allows_call(at, into.size) }
  claim fails == a_read_failed()
  claim if succeeds {
    every i in 0..bytes.size {
      if good.has(batch.start + i) and lost.has(batch.start + i) {
        gave(batch.start + i, bytes[i])
      } else {
        bytes[i] == (old bytes)[i]
      }
    }
  }

  var at = batch.start, scratch = List<u8>()
  while at < batch.end {
    invariant at >= batch.start and every i in 0..bytes.size {
      offset = batch.start + i
      if offset < at and good.has(offset) and lost.has(offset) {
        gave(offset, bytes[i])
      } else {
        bytes[i] == (old bytes)[i]
      }
    }

    good_part = good.first_from(at) else return
    lost_part = lost.first_from(good_part.start) else return
    at = lost_part.start
    end = min(min(good_part.end, lost_part.end), batch.end)
    if at < end {
      found = read_start(geometry, Range { start: at, end }, edit scratch)
      place = at - batch.start
      bytes[place..place + found.size()].copy_from(scratch[found.start..found.end])
      at += found.size()
    }
  }
}

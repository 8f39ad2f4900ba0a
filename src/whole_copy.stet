// Shows that the claims of the reader, the ring and the writer fit together. A proof can't follow a
// batch from one thread to another, so the lemma here takes the others' claims as its conditions.
import ./batches { Batches }
import ./byte_ranges { RangeSet }
import ./device { byte_at }
import ./feeding { is_next_in }
import ./ring { Delivery, Slot, is_delivery_of }

// Wherever they're wanted, the delivered bytes are that batch of `image`, and the batches that were
// passed are zeros there.
pub spec fn carries(
  image: [u8],
  wanted: RangeSet,
  batches: Batches,
  delivery: Delivery,
  bytes: [u8],
) -> Bool {
  (at, end) = (batches.start(delivery.last), batches.end(delivery.last))
  bytes.size == end - at and is_next_in(image, wanted, batches.start(delivery.first), at, bytes)
}

// Rules 1, 2 and 9. `kept` has the destination's own bytes where good ones are reread, and zeros
// everywhere else.
spec fn is_rescued_copy(
  image: [u8],
  source: [u8],
  kept: [u8],
  wanted: RangeSet,
  bad: RangeSet,
) -> Bool {
  image.size == source.size and every offset in 0..source.size {
    if wanted.has(offset) {
      image[offset] == if bad.has(offset) { byte_at(kept, offset) } else { source[offset] }
    }
  }
}

// What `read_all` claims of the batch from `at` up to `end`, once it has handed that in and listed
// what it lost.
spec fn is_read_from(
  source: [u8],
  kept: [u8],
  bad: RangeSet,
  at: Int,
  end: Int,
  slot: Slot,
) -> Bool {
  match slot {
    :unfinished => true
    :dropped => every offset in at..end {
      if bad.has(offset) { byte_at(kept, offset) == 0 } else { byte_at(source, offset) == 0 }
    }
    :filled(bytes) => bytes.size == end - at and every i in 0..bytes.size {
      (bytes[i] == byte_at(source, at + i) or bad.has(at + i))
        and if bad.has(at + i) { bytes[i] == byte_at(kept, at + i) }
    }
  }
}

// Whatever the ring delivers is part of the rescued copy, so that's the image that `write_all`
// writes.
pub proof fn ring_delivers_the_rescued_copy(
  image: [u8],
  source: [u8],
  kept: [u8],
  wanted: RangeSet,
  bad: RangeSet,
  batches: Batches,
  handed_in: [Slot],
  delivery: Delivery,
  bytes: [u8],
) {
  require batches.covers(wanted), batches.length == source.size, handed_in.size == batches.count
  require is_rescued_copy(image, source, kept, wanted, bad)
  require every n, slot in handed_in {
    is_read_from(source, kept, bad, batches.start(n), batches.end(n), slot)
  }

  require is_delivery_of(handed_in, delivery, bytes)
  claim carries(image, wanted, batches, delivery, bytes)
}

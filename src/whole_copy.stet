// Shows that the claims of the reader, the ring and the writer fit together. A proof can't follow a
// batch from one thread to another, so the lemma here takes the others' claims as its conditions.
import ./byte_ranges { RangeSet }
import ./device { byte_at, has_only_zeros, is_part_of }
import ./ring { Delivery, Slot, is_delivery_of }

// The delivered bytes are that batch of `image`, and the batches that were passed are zeros there.
pub spec fn carries(image: [u8], batch_size: Int, delivery: Delivery, bytes: [u8]) -> Bool {
  at = delivery.last * batch_size
  has_only_zeros(image, delivery.first * batch_size, at)
    and is_part_of(image, at, bytes)
    and bytes.size == min(batch_size, image.size - at)
}

// Rules 1 to 3.
spec fn is_rescued_copy(image: [u8], source: [u8], bad: RangeSet) -> Bool {
  image.size == source.size and every offset in 0..source.size {
    image[offset] == if bad.has(offset) { 0 } else { source[offset] }
  }
}

// What `read_all` claims of the batch at `at`, once it has handed that in and listed what it lost.
spec fn is_read_from(source: [u8], bad: RangeSet, at: Int, batch_size: Int, slot: Slot) -> Bool {
  match slot {
    :unfinished => true
    :dropped => every offset in at..at + batch_size {
      byte_at(source, offset) == 0 or bad.has(offset)
    }
    :filled(bytes) => bytes.size == min(batch_size, source.size - at) and every i in 0..bytes.size {
      (bytes[i] == byte_at(source, at + i) or bad.has(at + i))
        and if bad.has(at + i) { bytes[i] == 0 }
    }
  }
}

// Whatever the ring delivers is part of the rescued copy, so that's the image that `write_all`
// writes.
pub proof fn ring_delivers_the_rescued_copy(
  image: [u8],
  source: [u8],
  bad: RangeSet,
  batch_size: Int,
  handed_in: [Slot],
  delivery: Delivery,
  bytes: [u8],
) {
  require batch_size > 0, is_rescued_copy(image, source, bad)
  require every n, slot in handed_in { is_read_from(source, bad, n * batch_size, batch_size, slot) }
  require is_delivery_of(handed_in, delivery, bytes)
  claim carries(image, batch_size, delivery, bytes)

  prove every offset in delivery.first * batch_size..delivery.last * batch_size {
    byte_at(image, offset) == 0
  } by {
    n = offset / batch_size
    prove handed_in[n] is :dropped
  }
}

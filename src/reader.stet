// The reading side, which takes the source one block at a time.
import ./device { Geometry, Source }

pub type Reader { geometry: Geometry, length: Size }

pub fn Reader.new(geometry: Geometry, length: Size) -> Reader { Reader { geometry, length } }

// Replaces the buffer's contents with the block that starts at `at`. The last block may be short.
pub fn Reader.read_block(self, at: Size, edit buffer: List<u8>) {
  require at < @length, at % @geometry.block == 0

  size = min(@geometry.block, @length - at)
  padded_size = size.round_up(@geometry.sector)
  buffer.grow_to(padded_size, 0)
  match Source.read(at, edit buffer[..padded_size]) {
    :done => buffer.truncate(size)
    :failed(e) => fail e
    :timed_out | :canceled | :malformed => fail NoAnswer {}
  }
}

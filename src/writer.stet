// The writing side, which cuts a stream of bytes into the destination's blocks.
import ./device { Destination, Geometry }

pub type Writer {
  geometry: Geometry,
  position: Int = 0,       // where the next block starts
  partial: List<u8> = [],  // the start of that block, if only some of it has arrived
}

pub fn Writer.new(geometry: Geometry) -> Writer { Writer { geometry } }

// Takes the next bytes of the copy. Whole blocks are written straight from `bytes`, so only a block
// that's split between calls is copied in memory.
pub fn Writer.add(edit self, bytes: [u8]) {
  block = @geometry.block
  var used = 0
  if not @partial.is_empty() {
    used = min(block - @partial.size, bytes.size)
    @partial.extend(bytes[..used])
    if @partial.size < block { return }
    write_block(@position, @partial)
    @position += block
    @partial.clear()
  }

  while bytes.size - used >= block {
    write_block(@position, bytes[used..used + block])
    @position += block
    used += block
  }

  @partial.extend(bytes[used..])
}

// Writes the last, short block. The device only takes whole sectors, so the block is padded, and
// the padding is then cut off.
pub fn Writer.finish(edit self) {
  length = @position + @partial.size
  if not @partial.is_empty() {
    @partial.grow_to(@partial.size.round_up(@geometry.sector), 0)
    write_block(@position, @partial)
  }

  match Destination.finish(length) {
    :done => {}
    :failed(e) => fail e
    :timed_out | :canceled | :malformed => fail NoAnswer {}
  }
}

fn write_block(at: Int, bytes: [u8]) {
  match Destination.write(at, bytes) {
    :done => {}
    :failed(e) => fail e
    :timed_out | :canceled | :malformed => fail NoAnswer {}
  }
}

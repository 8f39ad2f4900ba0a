// The writing side, which cuts a stream of bytes into the destination's blocks.
import ./device { Destination, Geometry }
import ./zeros { is_all_zero }

pub type Writer { output: Output, partial: List<u8> = [] }  // `partial` starts the next block.
  claim @partial.size < @output.geometry.block and @output.position % @output.geometry.block == 0

// Sends blocks to the destination, in order.
type Output {
  geometry: Geometry,
  leaves_holes: Bool,
  position: Int = 0,
  counts: Counts = Counts {},
}
  claim @position >= 0

pub data Counts { written: Int = 0, holes: Int = 0 }

pub fn Writer.new(geometry: Geometry, leaves_holes: Bool) -> Writer {
  Writer { output: Output { geometry, leaves_holes } }
}

// How many bytes it has been given.
pub fn Writer.size(self) -> Int { @output.position + @partial.size }

// Every write so far has put bytes of `stream`, which starts at `start`, at their own offsets.
spec fn writes_match(start: Int, stream: [u8]) -> Bool {
  every Destination.write(at, block) returned _ {
    start <= at
      and at + block.size <= start + stream.size
      and block == stream[at - start..at - start + block.size]
  }
}

spec fn is_written(offset: Int) -> Bool {
  any Destination.write(at, block) returned :done { at <= offset < at + block.size }
}

spec fn a_write_failed() -> Bool {
  any Destination.write(_, _) returned answer { answer is not :done }
}

// Among the first `count` bytes of `stream`, only zeros were left unwritten.
spec fn skips_only_zeros(start: Int, stream: [u8], count: Int) -> Bool {
  every i in 0..count { stream[i] == 0 or is_written(start + i) }
}

// Takes the next bytes of the copy. Whole blocks are written straight from `bytes`, so only a block
// that's split between calls is copied in memory.
pub fn Writer.add(edit self, bytes: [u8]) {
  claim before Destination.write(at, block) { (old @output.geometry).allows_run(at, block.size) }

  spec start = old @output.position
  spec stream = old @partial + bytes
  claim writes_match(start, stream)
  claim @output.geometry == old @output.geometry
  claim if fails { a_write_failed() }
  claim if succeeds {
    start <= @output.position <= start + stream.size
      and skips_only_zeros(start, stream, @output.position - start)
      and @partial == stream[@output.position - start..]
  }

  size = @output.geometry.block
  var used = 0
  if not @partial.is_empty() {
    used = size - @partial.size
    if bytes.size < used { return @partial.extend(bytes) }
    var block = replace(edit @partial, [])
    block.extend(bytes[..used])
    @output.put(block)
    block.clear()
    @partial = block
  }

  end = bytes.size - (bytes.size - used) % size
  @output.put(bytes[used..end])
  @partial.extend(bytes[end..])
}

// Takes this many zeros as `add` would, but without looking at the holes that they make.
pub fn Writer.add_zeros(edit self, count: Size) {
  require @output.leaves_holes
  claim before Destination.write(at, block) { (old @output.geometry).allows_run(at, block.size) }
  spec start = old @output.position
  spec stream = old @partial + List.filled(count, u8(0))
  claim writes_match(start, stream)
  claim @output.geometry == old @output.geometry
  claim if fails { a_write_failed() }
  claim if succeeds {
    start <= @output.position <= start + stream.size
      and skips_only_zeros(start, stream, @output.position - start)
      and @partial == stream[@output.position - start..]
  }

  size = @output.geometry.block
  var left = count
  if not @partial.is_empty() {
    if @partial.size + count < size { return @partial.grow_by(count, 0) }
    left -= size - @partial.size
    var block = replace(edit @partial, [])
    block.grow_to(size, 0)
    @output.put(block)
    block.clear()
    @partial = block
  }

  @output.counts.holes += left / size
  @output.position += left - left % size
  @partial.grow_by(left % size, 0)
}

// Writes the last, short block. The device only takes whole sectors, so the block is padded, and
// the padding is then cut off. Setting the length also covers any holes at the end.
pub fn Writer.finish(take self) -> Counts {
  claim before Destination.write(at, block) { (old @output.geometry).allows_run(at, block.size) }

  spec start = old @output.position
  spec tail = old @partial
  claim before Destination.write(at, block) { at == start and tail.is_prefix_of(block) }
  claim before Destination.finish(length) {
    length == start + tail.size and skips_only_zeros(start, tail, tail.size)
  }

  claim if succeeds { Destination.finish returned :done }
  claim if fails {
    a_write_failed() or any Destination.finish(_) returned answer { answer is not :done }
  }

  var output = take @output, block = take @partial
  length = output.position + block.size
  if not block.is_empty() {
    block.grow_to(block.size.round_up(output.geometry.sector), 0)
    output.put(block)
  }

  match Destination.finish(length) {
    :done => output.counts
    :failed(e) => fail e
    :timed_out | :canceled | :malformed => fail NoAnswer {}
  }
}

// Takes consecutive blocks, of which only the last may be short, and writes those between the holes
// as runs.
fn Output.put(edit self, blocks: [u8]) {
  claim if succeeds { @position == old @position + blocks.size }

  var run_start = 0
  if @leaves_holes {
    for at in 0..blocks.size by @geometry.block {
      end = min(at + @geometry.block, blocks.size)
      if is_all_zero(blocks[at..end]) {
        @write(blocks[run_start..at])
        @counts.holes += 1
        @position += end - at
        run_start = end
      }
    }
  }

  @write(blocks[run_start..])
}

fn Output.write(edit self, run: [u8]) {
  if run.is_empty() { return }
  match Destination.write(@position, run) {
    :done => @counts.written += @geometry.block_count(run.size)
    :failed(e) => fail e
    :timed_out | :canceled | :malformed => fail NoAnswer {}
  }

  @position += run.size
}

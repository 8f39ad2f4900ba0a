// The writing side, which cuts a stream of bytes into the destination's blocks.
import ./byte_ranges { Range }
import ./device { Destination, Geometry, byte_at, has_only_zeros, is_part_of }
import ./read_back
import ./zeros { is_all_zero }

pub type Writer {
  pub readonly output: Output,
  partial: List<u8> = [],  // the start of the next block
}
  claim @partial.size < @output.geometry.block and @output.position % @output.geometry.block == 0

// Sends blocks to the destination, in order.
pub type Output {
  pub readonly geometry: Geometry,
  pub readonly leaves_holes: Bool,
  pub readonly is_resumed: Bool,  // if not, the destination starts empty
  pub readonly position: Int = 0,
  pub readonly counts: Counts = Counts {},
}
  claim @position >= 0

pub data Counts { written: Int = 0, holes: Int = 0 }

pub fn Writer.new(geometry: Geometry, leaves_holes: Bool, is_resumed: Bool = false) -> Writer {
  Writer { output: Output { geometry, leaves_holes, is_resumed } }
}

// How many bytes it has been given, or told to keep.
pub spec fn Writer.given(self) -> Int { @output.position + @partial.size }

pub fn Writer.size(self) -> Int {
  claim result == @given()

  @output.position + @partial.size
}

// The claims below are about any `image` that has the writer's bytes at their offsets.

// The bytes that are waiting for the rest of their block are those of `image`.
pub spec fn Writer.holds_part_of(self, image: [u8]) -> Bool {
  is_part_of(image, @output.position, @partial)
}

pub spec fn is_written(offset: Int) -> Bool {
  any Destination.write(at, run) returned :done { at <= offset < at + run.size }
}

pub spec fn a_write_failed() -> Bool {
  any Destination.write(_, _) returned answer { answer is not :done }
}

spec fn Output.broke(self) -> Bool {
  a_write_failed() or (@is_resumed and read_back.a_read_failed())
}

// How many requests the writes so far stand for.
pub spec fn writes_made(geometry: Geometry) -> Int {
  Destination.write.calls.sum(call => call.args.bytes.size.ceil_div(geometry.block))
}

// From `start` up to `end`, nothing was left unwritten but zeros, and those only to leave holes.
pub spec fn skips_only_zeros(image: [u8], start: Int, end: Int, leaves_holes: Bool) -> Bool {
  every offset in start..end {
    is_written(offset) or (leaves_holes and byte_at(image, offset) == 0)
  }
}

// This write puts bytes of `image` at their own offsets, and touches no block that should be a
// hole.
pub spec fn is_right(image: [u8], block: Int, leaves_holes: Bool, at: Int, run: [u8]) -> Bool {
  is_part_of(image, at, run)
    and if leaves_holes { has_no_empty_block(image, at, at + run.size, block) }
}

// A block of zeros may have to be written over what a resumed copy's destination held.
pub spec fn Output.may_write(self, image: [u8], at: Int, run: [u8]) -> Bool {
  is_right(image, @geometry.block, @leaves_holes and not @is_resumed, at, run)
}

// A block starts at `start`, and each one from there up to `end` has data.
pub spec fn has_no_empty_block(image: [u8], start: Int, end: Int, block: Int) -> Bool {
  block > 0 and start % block == 0 and every at in start..end {
    if at % block == 0 { not has_only_zeros(image, at, at + block) }
  }
}

// It has written all that it has to of `image` since it was `before`.
spec fn Output.has_written(self, before: Output, image: [u8]) -> Bool {
  skips_only_zeros(image, before.position, @position, @leaves_holes)
}

pub spec fn Output.has_counted(self, before: Output) -> Bool {
  @counts.written == before.counts.written + writes_made(before.geometry)
}

pub spec fn Output.follows(self, before: Output) -> Bool {
  @geometry == before.geometry
    and @leaves_holes == before.leaves_holes
    and @is_resumed == before.is_resumed
    and @position >= before.position
}

// Takes the next bytes of the copy. Whole blocks are written straight from `bytes`, so only a block
// that's split between calls is copied in memory.
pub fn Writer.add(edit self, bytes: [u8]) {
  spec was = old self
  claim before Destination.write(at, run) { was.output.geometry.allows_run(at, run.size) }
  claim before Destination.write(at, run) {
    every image: List<u8> {
      if was.holds_part_of(image) and is_part_of(image, was.given(), bytes) {
        was.output.may_write(image, at, run)
      }
    }
  }

  claim @output.follows(was.output)
  claim if fails { was.output.broke() } else { @given() == was.given() + bytes.size }
  claim if succeeds { @output.has_counted(was.output) and not a_write_failed() }
  claim every image: List<u8> {
    if succeeds and was.holds_part_of(image) and is_part_of(image, was.given(), bytes) {
      @output.has_written(was.output, image) and @holds_part_of(image)
    }
  }

  size = @output.geometry.block
  var used = 0
  if not @partial.is_empty() {
    used = size - @partial.size
    if bytes.size < used { return @partial.extend(bytes) }
    @put_partial(block => block.extend(bytes[..used]))
  }

  end = bytes.size - (bytes.size - used) % size
  @output.put(bytes[used..end])
  @partial.extend(bytes[end..])
}

// Takes this many zeros as `add` would, but without looking at the holes that they make. So the
// destination has to be zeros there already.
pub fn Writer.add_zeros(edit self, count: Size) {
  require @output.leaves_holes
  spec was = old self
  spec end = was.given() + count
  claim before Destination.write(at, run) { was.output.geometry.allows_run(at, run.size) }
  claim before Destination.write(at, run) {
    every image: List<u8> {
      if was.holds_part_of(image) and has_only_zeros(image, was.given(), end) {
        was.output.may_write(image, at, run)
      }
    }
  }

  claim @output.follows(was.output)
  claim if fails { was.output.broke() } else { @given() == end }
  claim if succeeds { @output.has_counted(was.output) and not a_write_failed() }
  claim every image: List<u8> {
    if succeeds and was.holds_part_of(image) and has_only_zeros(image, was.given(), end) {
      @output.has_written(was.output, image) and @holds_part_of(image)
    }
  }

  size = @output.geometry.block
  var left = count
  if not @partial.is_empty() {
    if @partial.size + count < size { return @partial.grow_by(count, 0) }
    left -= size - @partial.size
    @put_partial(block => block.grow_to(size, 0))
  }

  @output.counts.holes += left / size
  @output.position += left - left % size
  @partial.grow_by(left % size, 0)
}

// Leaves the destination's own bytes as they are, up to `end`. Those that share a block with new
// bytes are read back to be written with them, so new bytes have to follow unless a block ends
// here.
pub fn Writer.keep_until(edit self, end: Int) {
  proved require end >= @given()
  spec was = old self
  spec block_end = was.given().round_up(was.output.geometry.block)
  claim before Destination.write(at, run) { was.output.geometry.allows_run(at, run.size) }
  claim before Destination.write(at, run) {
    every image: List<u8> {
      if was.holds_part_of(image) and read_back.gives(image, was.given(), end) {
        was.output.may_write(image, at, run)
      }
    }
  }

  // It writes no block but the one that new bytes had begun.
  claim before Destination.write(at, run) {
    was.output.position <= at and at + run.size <= block_end
  }

  claim @output.follows(was.output)
  claim if succeeds { @given() == end }
  claim if succeeds { @output.has_counted(was.output) and not a_write_failed() }
  claim every image: List<u8> {
    if succeeds and was.holds_part_of(image) and read_back.gives(image, was.given(), end) {
      @holds_part_of(image)
        and skips_only_zeros(
          image,
          was.output.position,
          min(was.given(), @output.position),
          @output.leaves_holes,
        )
    }
  }

  output = @output
  last_start = end - end % output.geometry.block
  if last_start > output.position {
    if not @partial.is_empty() {
      @put_partial(block => output.fill_until(output.position + output.geometry.block, edit block))
    }

    @output.position = last_start
  }

  @output.fill_until(end, edit @partial)
}

// Has `complete` fill the rest of the block that was begun, and writes it. The block is taken out
// meanwhile, since a failure would otherwise leave a whole one in `partial`, against the Writer's
// claim. It's put back so that its memory is used again.
inline fn Writer.put_partial<E>(edit self, complete: fn(edit List<u8>) fails E) {
  var block = replace(edit @partial, [])
  complete(edit block)
  @output.put(block)
  block.clear()
  @partial = block
}

// Writes the last, short block. The device only takes whole sectors, so the block is padded. The
// length cuts that off, and also covers any holes at the end.
pub fn Writer.finish(take self, length: Int) -> Counts {
  proved require @given() == length or @given() % @output.geometry.block == 0
  claim before Destination.write(at, run) { at == @output.position and @partial.is_prefix_of(run) }
  claim before Destination.write(at, run) {
    @output.geometry.allows_run(at, run.size) and Destination.finish never called
  }

  claim before Destination.write(at, run) {
    every image: List<u8> {
      if @holds_part_of(image) and image.size == length { @output.may_write(image, at, run) }
    }
  }

  claim before Destination.finish(size) {
    size == length and every image: List<u8> {
      if @holds_part_of(image) {
        skips_only_zeros(image, @output.position, @given(), @output.leaves_holes)
      }
    }
  }

  claim if succeeds { Destination.finish returned :done and not a_write_failed() }
  claim if succeeds {
    result.written == @output.counts.written + writes_made(@output.geometry)
  }

  claim if fails {
    @output.broke() or any Destination.finish(_) returned answer { answer is not :done }
  }

  var output = take @output, block = take @partial
  if not block.is_empty() {
    block.grow_to(block.size.round_up(output.geometry.sector), 0)
    output.put(block)
  }

  match Destination.finish(length) {
    :done => output.counts
    :failed(e) => fail e
    :timed_out | :canceled | :malformed => fail NoAnswer {}
  }
}

// Adds the destination's own bytes to the start of the next block, until that reaches `end`.
fn Output.fill_until(self, end: Int, edit block: List<u8>) {
  proved require end >= @position + block.size
  claim block.size <= end - @position and if succeeds { block.size == end - @position }
  claim every image: List<u8> {
    if succeeds
        and is_part_of(image, @position, old block)
        and read_back.gives(image, @position + old block.size, end) {
      is_part_of(image, @position, block)
    }
  }

  read_back.append(@geometry, @position + block.size, end, edit block)
}

// Takes consecutive blocks, of which only the last may be short, and writes those between the holes
// as runs.
fn Output.put(edit self, blocks: [u8]) {
  proved require @position % @geometry.block == 0 and blocks.size % @geometry.sector == 0
  claim before Destination.write(at, run) { (old @geometry).allows_run(at, run.size) }
  claim before Destination.write(at, run) {
    every image: List<u8> {
      if is_part_of(image, old @position, blocks) { (old self).may_write(image, at, run) }
    }
  }

  claim @follows(old self)
  claim if succeeds { @has_counted(old self) and not a_write_failed() }
  claim if fails {
    @broke() and @position % @geometry.block == 0
  } else {
    @position == old @position + blocks.size
  }

  claim every image: List<u8> {
    if succeeds and is_part_of(image, old @position, blocks) { @has_written(old self, image) }
  }

  // It never leaves other bytes where zeros belong.
  claim if succeeds and @is_resumed {
    every offset in old @position..@position { is_written(offset) or read_back.gave_zero(offset) }
  }

  var run_start = 0, scratch = List<u8>()
  if @leaves_holes {
    for at in 0..blocks.size by @geometry.block {
      invariant @has_counted(old self)
      invariant @follows(old self) and @position == old @position + run_start
      invariant 0 <= run_start <= at
        and run_start % @geometry.block == 0
        and at % @geometry.block == 0
      invariant every image: List<u8> {
        if is_part_of(image, old @position, blocks) {
          @has_written(old self, image)
            and if not @is_resumed {
              has_no_empty_block(image, @position, old @position + at, @geometry.block)
            }
        }
      }

      invariant if @is_resumed {
        every offset in old @position..@position {
          is_written(offset) or read_back.gave_zero(offset)
        }
      }

      end = min(at + @geometry.block, blocks.size)
      place = Range { start: @position + at - run_start, end: @position + end - run_start }
      if is_all_zero(blocks[at..end])
          and (not @is_resumed or read_back.is_blank(@geometry, place, edit scratch)) {
        @write(blocks[run_start..at])
        @counts.holes += 1
        @position += end - at
        run_start = end
      } else {
        prove every image: List<u8> {
          if not @is_resumed and is_part_of(image, old @position, blocks) {
            has_no_empty_block(image, @position, old @position + end, @geometry.block)
          }
        } by {
          one_more_block(image, @position, old @position + at, old @position + end, @geometry.block)
        }
      }
    }
  }

  @write(blocks[run_start..])
}

fn Output.write(edit self, run: [u8]) {
  if run.is_empty() { return }
  match Destination.write(@position, run) {
    :done => @counts.written += @geometry.block_count(run.size)
    :failed(e) => fail e
    :timed_out | :canceled | :malformed => fail NoAnswer {}
  }

  @position += run.size
}

// A run can take one more block that has data.
proof fn one_more_block(image: [u8], start: Int, last: Int, end: Int, block: Int) {
  require has_no_empty_block(image, start, last, block), last % block == 0, end <= last + block
  require not has_only_zeros(image, last, end)
  claim has_no_empty_block(image, start, end, block)
}

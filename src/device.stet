// What the copier knows about its two devices.
import io

pub type ByteCount = Size where it >= 1

// A device moves whole sectors, and at most one block of them in a request.
pub data Geometry { sector: ByteCount, block: ByteCount } where block % sector == 0

pub fn Geometry.allows(self, at: Int, size: Int) -> Bool {
  at >= 0 and at % @sector == 0 and 0 < size <= @block and size % @sector == 0
}

// A run is a series of requests for consecutive blocks, of which only the last may be short. It's
// handed over in one call, so that the file behind the device can move it all at once.
pub fn Geometry.allows_run(self, at: Int, size: Int) -> Bool {
  at >= 0 and at % @block == 0 and size > 0 and size % @sector == 0
}

// One call, to either device, is a single request or a run.
pub fn Geometry.allows_call(self, at: Int, size: Int) -> Bool {
  @allows(at, size) or @allows_run(at, size)
}

// One call can read these bytes, which only end inside a sector if the source does.
pub spec fn Geometry.allows_batch(self, start: Int, end: Int, length: Int) -> Bool {
  0 <= start < end <= length
    and start % @sector == 0
    and (start % @block == 0 or end - start <= @block)
    and (end == length or end % @sector == 0)
}

pub fn Geometry.block_count(self, size: Size) -> Size { size.ceil_div(@block) }

pub spec data Request { at: Int, size: Int }

// Rule 4. This is kept apart from `allows`, so that a slip in the code can't change the rule too.
pub spec fn Geometry.is_legal(self, request: Request) -> Bool {
  request.at % @sector == 0 and request.size % @sector == 0 and 0 < request.size <= @block
}

// The requests that one call stands for. They take its bytes in order, each once.
pub spec fn Geometry.requests(self, at: Int, size: Int) -> [Request] {
  decreases max(size, 0)

  if size <= 0 { return [] }
  first = Request { at, size: min(size, @block) }
  [first] + @requests(at + first.size, size - first.size)
}

// A call for whole sectors stands for legal requests, and `block_count` says how many.
pub proof fn requests_are_legal(geometry: Geometry, at: Int, size: Size) {
  require at % geometry.sector == 0, size % geometry.sector == 0
  decreases size

  spec requests = geometry.requests(at, size)
  claim every request in requests { geometry.is_legal(request) }
  claim requests.size == geometry.block_count(size)
  claim requests.sum(request => request.size) == size

  if size > geometry.block {
    requests_are_legal(geometry, at + geometry.block, size - geometry.block)
  }
}

// What a device that holds `image` has at this offset. It has zeros after its end.
pub spec fn byte_at(image: [u8], offset: Int) -> u8 { image.get(offset) else 0 }

// These are the bytes that `image` has from `at` on.
pub spec fn is_part_of(image: [u8], at: Int, bytes: [u8]) -> Bool {
  every i in 0..bytes.size { bytes[i] == byte_at(image, at + i) }
}

pub spec fn has_only_zeros(image: [u8], start: Int, end: Int) -> Bool {
  every offset in start..end { byte_at(image, offset) == 0 }
}

pub port Source {
  // Makes one request, or a run of them. If the source ends inside its last sector, the rest of
  // that sector reads as zeros.
  // `unreadable` means that some sector is bad. It doesn't say which, and may leave anything in
  // `into`. `failed` means that the copy can't go on.
  read(at: Int, edit into: [u8]) within forever -> done | unreadable | failed(io.Error)
}

// A destination starts empty unless the copy is resumed. It reads as zeros wherever it has never
// been written.
pub port Destination {
  // Reads back one request's worth, or a run's.
  read(at: Int, edit into: [u8]) within forever -> done | failed(io.Error)

  // Writes a run of blocks.
  write(at: Int, bytes: [u8]) within forever -> done | failed(io.Error)

  // Makes what's been written so far durable. Another thread may write meanwhile.
  flush() within forever -> done | failed(io.Error)

  // Sets the exact length, and makes the copy durable.
  finish(length: Int) within forever -> done | failed(io.Error)
}

// Finds the holes that earlier runs left. Their blocks may have been smaller, so one of this run's
// blocks can have both new data and old holes in it.
import io
import system { Disk }
import ./byte_ranges { Range, RangeSet }
import ./device { ByteCount }
import ./zeros { is_all_zero }

// File systems seldom make a smaller hole than this.
const page_bytes = 4096

pub data OldHoles {
  tried: RangeSet = RangeSet(),  // where to look
  page: ByteCount = page_bytes,
}

// Pages are whole sectors, so that the writes around them stay aligned.
pub fn OldHoles.new(tried: RangeSet, sector: ByteCount) -> OldHoles {
  OldHoles { tried, page: page_bytes.round_up(sector) }
}

pub spec fn has_zero_at(file: io.File, offset: Int) -> Bool {
  any Disk.read_at(handle, at, into) returned :ok(_) {
    handle == file.handle and into.get(offset - at) == 0
  }
}

// The first page of this write that would only put zeros over an earlier run's zeros.
pub fn OldHoles.first_in(self, file: io.File, at: Int, bytes: [u8]) -> Range? {
  claim if @tried.ranges.is_empty() { succeeds and result is none }
  claim if succeeds and result is some(hole) {
    at <= hole.start and hole.end <= at + bytes.size and every offset in hole.start..hole.end {
      bytes[offset - at] == 0 and has_zero_at(file, offset)
    }
  }

  end = at + bytes.size
  if not @tried.overlaps(Range { start: at, end }) { return none }

  var start = at
  while start < end {
    page = Range { start, end: min((start + 1).round_up(@page), end) }
    if is_all_zero(bytes[page.start - at..page.end - at])
        and @tried.overlaps(page)
        and file_has_zeros(file, page) {
      return page
    }

    start = page.end
  }

  none
}

fn file_has_zeros(file: io.File, page: Range) -> Bool {
  claim if succeeds and result {
    every offset in page.start..page.end { has_zero_at(file, offset) }
  }

  var held = List.filled(page.size(), u8(0))
  if Disk.read_at(file.handle, page.start, edit held) is :failed(reason) { fail file.error(reason) }
  is_all_zero(held)
}

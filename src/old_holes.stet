// Keeps the holes that earlier runs left. Their blocks may have been smaller, so one of this run's
// blocks can have both new data and old holes in it.
import io
import system { Disk }
import ./byte_ranges { Range, RangeSet }
import ./device { ByteCount, Destination }
import ./writer { is_written }
import ./zeros { is_all_zero }

// File systems seldom make a smaller hole than this.
const page_bytes = 4096

// Goes between the simulated destination and its file, so a block still counts as one write. Of the
// bytes in `tried`, which earlier runs dealt with, it doesn't write pages of zeros over zeros.
pub data KeepingHoles {
  file: read io.File,
  sector: ByteCount,
  tried: RangeSet,
  page: ByteCount = page_bytes,
}

spec fn gave_zero(offset: Int) -> Bool {
  any Disk.read_at(_, at, into) returned :ok(_) { into.get(offset - at) == 0 }
}

pub KeepingHoles is Destination {
  fn write(self, at: Int, bytes: [u8]) -> Destination.write {
    // The file gets these bytes at this offset, but for zeros that it has already.
    claim before Destination.write(to, part) {
      at <= to and to - at + part.size <= bytes.size and part == bytes[to - at..to - at + part.size]
    }

    claim if result is :done {
      every offset in at..at + bytes.size {
        is_written(offset) or (bytes[offset - at] == 0 and gave_zero(offset))
      }
    }

    if not @tried.overlaps(Range { start: at, end: at + bytes.size }) {
      return Destination.write(at, bytes)
    }

    var done = 0
    while done < bytes.size {
      invariant 0 <= done <= bytes.size and every offset in at..at + done {
        is_written(offset) or (bytes[offset - at] == 0 and gave_zero(offset))
      }

      hole = @first_hole(at + done, bytes[done..]) catch e { return :failed(e) }
      end = (hole?.start else at + bytes.size) - at
      if done < end {
        answer = Destination.write(at + done, bytes[done..end])
        if answer is not :done { return answer }
      }

      done = (hole?.end else at + bytes.size) - at
    }

    :done
  }

  forward read, flush, finish
}

// The first page of this write that needn't be made. Pages are rounded up to whole sectors.
fn KeepingHoles.first_hole(self, at: Int, bytes: [u8]) -> Range? {
  claim if succeeds and result is some(hole) {
    at <= hole.start
      and hole.end <= at + bytes.size
      and every offset in hole.start..hole.end { bytes[offset - at] == 0 and gave_zero(offset) }
  }

  step = @page.round_up(@sector)
  var start = at
  while start < at + bytes.size {
    page = Range { start, end: min((start + 1).round_up(step), at + bytes.size) }
    if is_all_zero(bytes[page.start - at..page.end - at])
        and @tried.overlaps(page)
        and @is_blank(page) {
      return page
    }

    start = page.end
  }

  none
}

// Whether the file has only zeros in this page, which may go past its end.
fn KeepingHoles.is_blank(self, page: Range) -> Bool {
  claim if succeeds and result {
    every offset in page.start..page.end { gave_zero(offset) }
  }

  var held = List.filled(page.size(), u8(0))
  if Disk.read_at(@file.handle, page.start, edit held) is :failed(reason) {
    fail @file.error(reason)
  }

  is_all_zero(held)
}

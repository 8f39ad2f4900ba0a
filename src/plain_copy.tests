// The plainest way to make a copy: one request at a time, with no ring and no threads. The real
// copier has to give the same bytes, the same bad ranges and the same counts of requests.
import ./byte_ranges { Range }
import ./device { Geometry }
import ./reader
import ./report { Report }
import ./writer

pub data Answers {
  bytes: List<u8>,
  bad: List<Range> = [],
  reading: reader.Counts = reader.Counts {},
  writing: writer.Counts = writer.Counts {},
}

pub fn Answers.of(report: Report, take bytes: List<u8>) -> Answers {
  Answers {
    bytes,
    bad: report.map.bad.ranges,
    reading: report.reading.counts,
    writing: report.writing.counts,
  }
}

pub fn plain_copy(
  source: [u8],
  bad_sectors: [Int],
  from: Geometry,
  to: Geometry,
  leaves_holes: Bool,
) -> Answers {
  var answers = Answers { bytes: copy source }
  for at in 0..source.size by from.block {
    sectors = min(from.block, source.size - at).ceil_div(from.sector)
    answers.read(at / from.sector, sectors, from.sector, bad_sectors)
  }

  for block in answers.bytes.chunks(to.block) {
    if leaves_holes and block.all(byte => byte == 0) {
      answers.writing.holes += 1
    } else {
      answers.writing.written += 1
    }
  }

  answers
}

// Reads `count` sectors, starting with the one whose number is `first`.
fn Answers.read(edit self, first: Int, count: Int, sector: Int, bad_sectors: [Int]) {
  @reading.reads += 1
  if not bad_sectors.any(n => first <= n < first + count) { return }
  @reading.failed += 1
  if count > 1 {
    @read(first, count / 2, sector, bad_sectors)
    return @read(first + count / 2, count - count / 2, sector, bad_sectors)
  }

  (start, end) = (first * sector, min((first + 1) * sector, @bytes.size))
  @bytes[start..end].fill(0)
  if edit @bad.last() is some(last) and last.end == start {
    last.end = end
  } else {
    @bad.push(Range { start, end })
  }
}

// Gives the writer the wanted bytes of each batch, and has it keep the destination's other bytes.
import ./byte_ranges { Range, RangeSet }
import ./device { Destination, byte_at }
import ./job { Job }
import ./progress { Progress }
import ./writer { Writer, a_write_failed, is_written }

// Wherever nothing is wanted, `image` has what the destination held.
pub spec fn keeps_the_rest(image: [u8], job: Job) -> Bool {
  every Destination.read(at, into) returned answer {
    if answer is :done {
      every offset in at..at + into.size {
        job.wanted.has(offset) or into[offset - at] == byte_at(image, offset)
      }
    }
  }
}

// From `start` up to the batch's end, the wanted bytes of `image` are zeros and then these.
pub spec fn is_next_in(image: [u8], wanted: RangeSet, start: Int, at: Int, bytes: [u8]) -> Bool {
  every offset in start..at + bytes.size {
    if wanted.has(offset) { byte_at(image, offset) == byte_at(bytes, offset - at) }
  }
}

// From `start` up to `end`, no wanted byte was left unwritten but zeros, and those only for holes.
pub spec fn has_copied(image: [u8], job: Job, start: Int, end: Int, leaves_holes: Bool) -> Bool {
  every offset in start..end {
    if job.wanted.has(offset) {
      is_written(offset) or (leaves_holes and byte_at(image, offset) == 0)
    }
  }
}

// The writer is at a wanted byte, or has none to come and can finish.
pub spec fn is_ready(writer: Writer, job: Job) -> Bool {
  at = writer.given()
  job.wanted.has(at)
    or (job.wanted.ends_by(at)
      and at <= job.map.length
      and (at == job.map.length or at % writer.output.geometry.block == 0))
}

// It has gone on from `before` with the bytes of `image`.
spec fn has_gone_on(writer: Writer, before: Writer, image: [u8], job: Job) -> Bool {
  writer.holds_part_of(image)
    and has_copied(
      image, job, before.output.position, writer.output.position, before.output.leaves_holes,
    )
}

// Gives the writer the wanted bytes up to the batch's end. Those before its start were dropped.
// A batch can take minutes to write, so it goes in steps of at most `step` bytes, if that's given.
// Progress hears of each.
pub fn add_batch(edit writer: Writer, job: Job, batch: Range, bytes: [u8], step: Int?) {
  require bytes.size == batch.size()
  require if step is some(most) { most >= writer.output.geometry.block }
  proved require is_ready(writer, job)
  spec was = old writer
  claim before Destination.write(at, run) { was.output.geometry.allows_run(at, run.size) }
  claim before Destination.write(at, run) {
    every image: List<u8> {
      if can_take(was, image, job, batch, bytes) { was.output.may_write(image, at, run) }
    }
  }

  claim before Progress.advance(written) {
    every image: List<u8> {
      if can_take(was, image, job, batch, bytes) {
        has_copied(image, job, was.output.position, written, was.output.leaves_holes)
      }
    }
  }

  claim writer.output.follows(was.output)
  claim if succeeds { is_ready(writer, job) }
  claim if succeeds {
    every offset in writer.given()..batch.end { not job.wanted.has(offset) }
  }

  claim if succeeds {
    writer.output.has_counted(was.output) and not a_write_failed()
  }

  claim every image: List<u8> {
    if succeeds and can_take(was, image, job, batch, bytes) { has_gone_on(writer, was, image, job) }
  }

  while job.wanted.first_from(writer.size()) is some(part) and part.start < batch.end {
    invariant writer.output.follows(was.output) and writer.output.has_counted(was.output)
    invariant is_ready(writer, job) and writer.given() >= was.given()
    invariant every image: List<u8> {
      if can_take(was, image, job, batch, bytes) { has_gone_on(writer, was, image, job) }
    }

    if part.start < batch.start {
      writer.add_zeros(min(part.end, batch.start) - part.start)
    } else {
      var end = min(part.end, batch.end)
      if step is some(most) { end = min(end, writer.output.position + most) }
      writer.add(bytes[part.start - batch.start..end - batch.start])
    }

    skip_unwanted(edit writer, job)
    Progress.advance(writer.output.position)
  }
}

spec fn can_take(writer: Writer, image: [u8], job: Job, batch: Range, bytes: [u8]) -> Bool {
  writer.holds_part_of(image)
    and keeps_the_rest(image, job)
    and is_next_in(image, job.wanted, writer.given(), batch.start, bytes)
}

// Moves the writer on to the next wanted byte, or else to the end of its block.
pub fn skip_unwanted(edit writer: Writer, job: Job) {
  proved require writer.given() <= job.map.length
  spec was = old writer
  claim before Destination.write(at, run) { was.output.geometry.allows_run(at, run.size) }
  claim before Destination.write(at, run) {
    every image: List<u8> {
      if was.holds_part_of(image) and keeps_the_rest(image, job) {
        was.output.may_write(image, at, run)
      }
    }
  }

  claim writer.output.follows(was.output)
  claim if succeeds { is_ready(writer, job) and writer.given() >= was.given() }
  claim if succeeds {
    writer.output.has_counted(was.output) and not a_write_failed()
  }

  claim if succeeds {
    every offset in was.given()..writer.given() { not job.wanted.has(offset) }
  }

  claim every image: List<u8> {
    if succeeds and was.holds_part_of(image) and keeps_the_rest(image, job) {
      has_gone_on(writer, was, image, job)
    }
  }

  block_end = min(writer.size().round_up(writer.output.geometry.block), job.length())
  writer.keep_until(job.wanted.first_from(writer.size())?.start else block_end)
}

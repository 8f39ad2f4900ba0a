// The files that hold the two devices' bytes.
import io
import system { Disk }
import unix { FileInfo }
import ./device { Destination, Source }
import ./old_holes { OldHoles, has_zero_at }

// How a disk or a file system says that stored bytes are damaged.
const damage_errors: List<Text> = ["EIO", "ENODATA", "EBADMSG", "EILSEQ", "EUCLEAN"]

// Whether the read that has just failed for this reason met damage. `other` is how a failing disk
// is reported, but so is a lost mount or a lack of memory, so the system is asked which it was.
fn met_damage(reason: system.FsError) -> Bool {
  claim if result { reason is :other }

  if reason is not :other { return false }
  cause = FileInfo.take_cause(reason) else return true
  cause.name() is some(name) and damage_errors.has(name)
}

// Files in /proc have a size of 0, whatever they hold.
pub fn has_more_than_its_size(file: io.File) -> Bool {
  size = file.size()
  extra = file.read_exact(size, 1) catch e {
    // This read may touch the last sector, which the reader will list if it's bad.
    if size > 0 and met_damage(e.reason) { return false }
    fail e
  }

  extra is not none
}

// Pads a read that gave `count` bytes with zeros. The file should have had `left` bytes from there
// on, and one that ends anywhere else would give a copy of the wrong length.
inline fn finish_read(file: io.File, left: Int, count: Int, edit into: [u8]) {
  if count != min(into.size, left) { fail file.error(:changed) }
  into[count..].fill(0)
}

pub data SourceFile { file: read io.File, length: Size }

pub SourceFile is Source {
  fn read(self, at: Int, edit into: [u8]) -> Source.read {
    // It gives what the file has up to the source's length, and then zeros.
    claim if result is :done {
      any Disk.read_at(handle, from, bytes) returned :ok(count) {
        handle == @file.handle
          and from == at
          and count == min(into.size, @length - at)
          and every i in 0..into.size {
            into[i] == if i < count { bytes[i] } else { 0 }
          }
      }
    }

    claim (result is :unreadable)
      == (Disk.read_at returned :failed(:other) and met_damage returned true)

    // The reader has its thread to itself, so it can block. `File.read_at` would hand each read
    // of a file in memory to a helper thread, which costs far more than the read.
    count = match Disk.read_at(@file.handle, at, edit into) {
      :ok(count) => count
      :failed(reason) if met_damage(reason) => return :unreadable
      :failed(reason) => return :failed(@file.error(reason))
    }

    finish_read(@file, @length - at, count, edit into) catch e { return :failed(e) }
    :done
  }
}

pub data DestinationFile { file: read io.File, length: Size, old_holes: OldHoles = OldHoles {} }

spec fn was_written(offset: Int) -> Bool {
  any io.File.write_at(_, at, part) returned _ { at <= offset < at + part.size }
}

pub DestinationFile is Destination {
  fn read(self, at: Int, edit into: [u8]) -> Destination.read {
    // It gives what the file has up to the copy's length.
    claim if result is :done {
      any Disk.read_at(handle, from, bytes) returned :ok(count) {
        handle == @file.handle
          and from == at
          and count == min(into.size, @length - at)
          and every i in 0..count { into[i] == bytes[i] }
      }
    }

    count = match Disk.read_at(@file.handle, at, edit into) {
      :ok(count) => count
      :failed(reason) => return :failed(@file.error(reason))
    }

    finish_read(@file, @length - at, count, edit into) catch e { return :failed(e) }
    :done
  }

  // The last sector's padding is left out, since a kill would otherwise leave the file too long to
  // resume. So are old holes, though the simulated device has counted their blocks as whole writes.
  fn write(self, at: Int, bytes: [u8]) -> Destination.write {
    // The file gets these bytes at this offset, but for zeros that it has already.
    claim before io.File.write_at(file, to, part) {
      file.handle == @file.handle
        and at <= to
        and to + part.size <= min(at + bytes.size, @length)
        and part == bytes[to - at..to - at + part.size]
    }

    claim if result is :done {
      every offset in at..min(at + bytes.size, @length) {
        was_written(offset) or (bytes[offset - at] == 0 and has_zero_at(@file, offset))
      }
    }

    claim (result is :done) == (io.File.write_at never failed and OldHoles.first_in never failed)

    end = min(at + bytes.size, @length)
    var start = at
    while start < end {
      rest = bytes[start - at..end - at]
      hole = @old_holes.first_in(@file, start, rest) catch e { return :failed(e) }
      part = rest[..(hole?.start else end) - start]
      if not part.is_empty() {
        @file.write_at(start, part) catch e { return :failed(e) }
      }

      start = hole?.end else end
    }

    :done
  }

  fn flush(self) -> Destination.flush {
    claim if result is :done {
      any Disk.sync(_, _) returned answer { answer is not :failed(_) }
    }

    if Disk.sync(@file.handle, false) is :failed(reason) { return :failed(@file.error(reason)) }
    :done
  }

  fn finish(self, length: Int) -> Destination.finish {
    claim before io.File.resize(_, size) { size == length }
    claim before io.File.sync(_) { io.File.resize returned _ }
    claim (result is :done) == (io.File.sync returned _)

    @file.resize(length) catch e { return :failed(e) }
    @file.sync() catch e { return :failed(e) }
    :done
  }
}

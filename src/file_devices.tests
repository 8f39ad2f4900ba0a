import system { FakeDisk }
import unix { FileInfo }
import ./byte_ranges { RangeSet }

with Fs, Disk, FileInfo, FileControl = FakeDisk.new()

test "only a failing disk makes a read unreadable, and a short file is an error" {
  Fs.files["in"] = copy "abc".bytes
  file = io.open("in")
  var buffer = [u8(9); 4]
  with Source = SourceFile { file, length: 3 } {
    expect Source.read(0, edit buffer) is :done and buffer == ['a', 'b', 'c', 0]

    Disk.read_at.answer_next(:failed(:other))
    expect Source.read(0, edit buffer) is :unreadable

    Disk.read_at.answer_next(:failed(:denied))
    expect Source.read(0, edit buffer) is :failed(io.Error { reason: :denied, .. })
  }

  with Source = SourceFile { file, length: each(2, 4) } {
    expect Source.read(0, edit buffer) is :failed(io.Error { reason: :changed, .. })
  }
}

test "the destination is read back, and damage there is a failure" {
  Fs.files["out"] = copy "abc".bytes
  file = io.open_to_write("out")
  var buffer = [u8(9); 4]
  with Destination = DestinationFile { file, length: 3 } {
    expect Destination.read(0, edit buffer) is :done and buffer == ['a', 'b', 'c', 0]

    Disk.read_at.answer_next(:failed(:other))
    expect Destination.read(0, edit buffer) is :failed(_)

    file.resize(2)
    expect Destination.read(0, edit buffer) is :failed(io.Error { reason: :changed, .. })
  }
}

test "the file never grows past the copy's length" {
  file = io.open_to_write("out")
  with Destination = DestinationFile { file, length: 6 } {
    expect Destination.write(0, "abcd") is :done and Destination.write(4, "ef\0\0") is :done
  }

  expect Fs.files.get("out") == "abcdef".bytes
}

const block: List<u8> = [1, 0, 0, 0, 0, 0, 0, 0, 0, 0, 0, 2, 0, 0, 0, 0]

// Writes the block over a file of zeros with one other byte. The last page is untried.
fn write_block() -> Destination.write {
  Fs.files["out"] = List.filled_by(16, i => u8(Int(i == 7)))
  file = io.open_to_write("out")
  old_holes = OldHoles { tried: RangeSet.below(14), page: 2 }
  with Destination = DestinationFile { file, length: 16, old_holes } { Destination.write(0, block) }
}

test "only zeros that an earlier run left, and that stay zeros, are left out of a write" {
  expect write_block() is :done and Fs.files.get("out") == block
  expect Disk.write_at.calls.map(call => (call.args.at, call.args.data.size))
    == [(0, 2), (6, 2), (10, 2), (14, 2)]
}

test "a failure to look or to write fails the whole write" {
  if each(true, false) {
    Disk.read_at.answer_next(:failed(:other))
  } else {
    Disk.write_at.answer_next(:failed(:other))
  }

  expect write_block() is :failed(io.Error { reason: :other, .. })
}

test "a flush syncs the file, and reports a failure" {
  file = io.open_to_write("out")
  with Destination = DestinationFile { file, length: 0 } {
    expect Destination.flush() is :done

    Disk.sync.answer_next(:failed(:full))
    expect Destination.flush() is :failed(io.Error { reason: :full, .. })
  }
}

// Reads the file while the system fails with the error that has this number.
fn read_during_error(number: Int) -> Source.read {
  Fs.files["in"] = copy "abc".bytes
  file = io.open("in")
  var buffer = [u8(0); 4]
  Disk.read_at.answer_next(:failed(:other))
  FileInfo.take_cause.answer_next(unix.SystemError { number })
  with Source = SourceFile { file, length: 3 } { Source.read(0, edit buffer) }
}

test "a mount that has gone away isn't taken for a bad sector" {
  not_connected = 107
  expect read_during_error(not_connected) is :failed(io.Error { reason: :other, .. })
}

test "of all the system's errors, only those about the stored bytes give any up" {
  number = each(1..=133)

  // EIO, ENODATA (the medium), EBADMSG (a checksum), EILSEQ (integrity) and EUCLEAN (corruption).
  if number is 5 | 61 | 74 | 84 | 117 {
    expect read_during_error(number) is :unreadable
  } else {
    expect read_during_error(number) is :failed(_)
  }
}

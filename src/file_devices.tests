import system { FakeDisk }

with Fs, Disk, FileInfo, FileControl = FakeDisk.new()

test "only a failing disk makes a read unreadable, and a short file is an error" {
  Fs.files["in"] = copy "abc".bytes
  file = io.open("in")
  var buffer = [u8(9); 4]
  with Source = SourceFile { file, length: 3 } {
    expect Source.read(0, edit buffer) is :done and buffer == ['a', 'b', 'c', 0]

    Disk.read_at.answer_next(:failed(:other))
    expect Source.read(0, edit buffer) is :unreadable

    Disk.read_at.answer_next(:failed(:denied))
    expect Source.read(0, edit buffer) is :failed(io.Error { reason: :denied, .. })
  }

  with Source = SourceFile { file, length: each(2, 4) } {
    expect Source.read(0, edit buffer) is :failed(io.Error { reason: :changed, .. })
  }
}

test "a flush syncs the file, and reports a failure" {
  file = io.open_to_write("out")
  with Destination = DestinationFile { file } {
    expect Destination.flush() is :done

    Disk.sync.answer_next(:failed(:full))
    expect Destination.flush() is :failed(io.Error { reason: :full, .. })
  }
}

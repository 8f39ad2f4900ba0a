import system { FakeDisk }
import unix { FileControl, FileInfo }
import ./file_devices { DestinationFile }

with Fs, Disk, FileInfo, FileControl = FakeDisk.new()

const block: List<u8> = [1, 0, 0, 0, 0, 0, 0, 0, 0, 0, 0, 2, 0, 0, 0, 0]

// Writes the block over a file of zeros with one other byte. The last page is untried.
fn write_block() -> Destination.write {
  Fs.files["out"] = List.filled_by(16, i => u8(Int(i == 7)))
  file = io.open_to_write("out")
  with Destination = DestinationFile { file, length: 16 } {
    with Destination = KeepingHoles { file, sector: 1, tried: RangeSet.below(14), page: 2 } {
      Destination.write(0, block)
    }
  }
}

test "only zeros that an earlier run left, and that stay zeros, are left out of a write" {
  expect write_block() is :done and Fs.files.get("out") == block
  expect Disk.write_at.calls.map(call => (call.args.at, call.args.data.size))
    == [(0, 2), (6, 2), (10, 2), (14, 2)]
}

test "a failure to look or to write fails the whole write" {
  if each(true, false) {
    Disk.read_at.answer_next(:failed(:other))
  } else {
    Disk.write_at.answer_next(:failed(:other))
  }

  expect write_block() is :failed(io.Error { reason: :other, .. })
}

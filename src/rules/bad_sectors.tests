// Rule 2: just the bytes of bad sectors become zeros, and they're listed. The comparisons with a
// model in fresh_copies.tests and resuming.tests have bad sectors too.
import system { Disk, FakeDisk }
import unix { FileControl, FileInfo }
import server/scenarios { CommandResult, read_file_bytes, run_command, write_file }
import ../byte_ranges { Range }
import ../copier { Uneven, run, writes }
import ../device { Destination, Geometry, Source }
import ../fakes { MemoryDestination, MemoryMaps, MemorySource }
import ../file_copy { copy_file }
import ../job { Job }
import ../main { expect_pass, letters, sample, with_tool }
import ../map_file { MapStore }
import ../plain_copy { Answers, plain_copy }
import ../plan { Plan }

with MapStore = MemoryMaps {}

test "bad sectors are zeroed and listed, and the exit code says so" with scenarios {
  devices = "--source-sector 4 --source-block 16 --dest-sector 3 --dest-block 6"
  with_tool(() => {
    outcome = run_command("in out {devices} --bad 41..1K --bad 15..17 --bad 13..14 --bad 1M..2M")
    expect outcome.exit_code == 1 and outcome.stderr == ""
    expect outcome.stdout.contains("reader: 15 reads, 9 failed;")
    expect outcome.stdout.contains("writer: 6 writes, 2 holes;")
    expect outcome.stdout.ends_with(
      "2 bad ranges, 11 bytes filled with zeros:\n  12..20\n  40..43\n"
    )
    expect read_file_bytes("out") == concat([sample[..12], [u8(0); 8], sample[20..40], [u8(0); 3]])
  })
}

test "--brief prints only the bad ranges" with scenarios {
  with_tool(() => {
    expect run_command("in out --brief") == CommandResult { stdout: "no bad ranges\n" }
    expect run_command("in out --brief --source-sector 4 --bad 5..6")
      == CommandResult { exit_code: 1, stdout: "1 bad range, 4 bytes filled with zeros:\n  4..8\n" }
  })
}

test "bad spots may come in any order, and the last sector may be short" with scenarios {
  devices = "--source-sector 4 --source-block 8 --dest-sector 3 --dest-block 6 --ring 1"
  with_tool(() => {
    write_file("in", "abcdefghijklmnopqrs")
    write_file("out", "X".repeat(40))
    expect run_command("in out --brief {devices} --bad 17..18 --bad 3..5 --bad 1K..2K")
      == CommandResult {
        exit_code: 1,
        stdout: "2 bad ranges, 11 bytes filled with zeros:\n  0..8\n  16..19\n",
      }

    expect read_file_bytes("out") == concat([[u8(0); 8], "ijklmnop", [u8(0); 3]])
  })
}

test "bad sectors that touch are listed as one range" with scenarios {
  with_tool(() => {
    write_file("in", letters.repeat(100))
    expect run_command("in out --brief --bad 511..513 --bad 1024..1025 --no-holes")
      == CommandResult {
        exit_code: 1,
        stdout: "1 bad range, 1,536 bytes filled with zeros:\n  0..1536\n",
      }

    expect read_file_bytes("out") == concat([[u8(0); 1536], letters.repeat(4)])
  })
}

test "part of a sector goes bad and zero, whatever the destination held" with scenarios {
  with_tool(() => {
    write_file("in", letters)
    write_file("out", "abcXXXXXXXXXXXXX")
    write_file("map", "length 16\n0..2 good\n2..3 good\n")
    expect_pass(
      "--source-sector 8 --bad 0..1",
      "abc.....ijklmnop",
      "1 bad range, 5 bytes filled with zeros:\n  3..8\n",
    )
  })
}

test "a thread can find bad sectors in a span that's behind the last one it read" {
  geometry = Geometry { sector: 1, block: 1 }
  plan = Plan { source: geometry, destination: writes, ring_size: each(4, 7), max_span: 8 }
  period = each(62, 74, 100)
  bytes = List.filled_by(400, i => u8(Int(i % period == period - 1)))
  bad_sectors = List.filled_by(200, i => 2 * i)
  with Source = MemorySource { geometry, bytes, bad_sectors },
      Destination = MemoryDestination { geometry: writes } {
    report = with Source = Uneven {} { run(plan, Job(bytes.size), 4) }
    expect Answers.of(report, Destination.bytes)
      == plain_copy(bytes, bad_sectors, geometry, writes, true)
  }
}

const tiny_plan = Plan {
  source: Geometry { sector: 8, block: 16 },
  destination: Geometry { sector: 8, block: 8 },
  ring_size: 64,
}

// A disk that fails every read that touches these bytes of a file, whichever code makes it.
data Scratched { bad: Range }

Scratched is Disk {
  fn read_at(self, file: system.OpenFile, at: Int, edit into: [u8]) -> Disk.read_at {
    if at < @bad.end and @bad.start < at + into.size { return :failed(:other) }
    Disk.read_at(file, at, edit into)
  }

  fn read_at_yielding(
    self,
    file: system.OpenFile,
    at: Int,
    edit into: [u8],
  ) -> Disk.read_at_yielding {
    if at < @bad.end and @bad.start < at + into.size { return :failed(:other) }
    Disk.read_at_yielding(file, at, edit into)
  }

  forward open, open_like, open_to_change, open_above, save_target, draft, draft_in_turn, draft_like
  forward create_to_replace, publish, copy_range, write_at, sync, sync_yielding, resize, reserve
  forward truncate_and_reopen, size, stat_file, lock, is_locked, sync_parent, unlink, keep_open
  forward free_space, close, real_path
}

test "a real disk's bad sectors cost just their own bytes, wherever they are"
    with Fs, Disk, FileInfo, FileControl = FakeDisk.new() {
  length = each(1, 8, 17, 40, 43)
  first = each(0..length.ceil_div(8))
  bad = Range { start: 8 * first, end: 8 * each(first + 1..=length.ceil_div(8)) }
  Fs.files["in"] = copy sample.bytes[..length]
  report = with Disk = Scratched { bad } { copy_file(tiny_plan, "in", "out") }

  lost = Range { start: bad.start, end: min(bad.end, length) }
  var expected = copy sample.bytes[..length]
  expected[lost.start..lost.end].fill(0)
  expect report.map.bad.ranges == [lost] and Fs.files.get("out") == expected
}

test "a source isn't refused because the disk can't read at its end"
    with Fs, Disk, FileInfo, FileControl = FakeDisk.new() {
  Fs.files["in"] = copy sample.bytes
  Disk.read_at.answer_next(:failed(:other))
  _ = copy_file(tiny_plan, "in", "out")
  expect Fs.files.get("out") == sample.bytes
}

test "a file that has no size and can't be read isn't copied as an empty one"
    with Fs, Disk, FileInfo, FileControl = FakeDisk.new() {
  Fs.files["in"] = []
  Disk.read_at.answer_next(:failed(:other))
  expect copy_file(tiny_plan, "in", "out") fails :not_started(_)
}

// Rule 7: a copy is only reported as finished if it is, and 0 means that nothing is missing.
import file_details
import io
import sim
import tasks
import server/scenarios {
  main_host, power_loss, read_file, read_file_bytes, run_command, start_command, write_file,
}
import ../byte_ranges { Range, RangeSet }
import ../copier { alphabet, reads, run, writes }
import ../device { Destination, Source }
import ../fakes { MemoryDestination, MemoryMaps, MemorySource }
import ../job { Job }
import ../main { letters, sample, with_tool }
import ../map_file { MapStore }
import ../plain_map { Mark, map_text }
import ../plan { Plan }
import ../simulated { Speed }

with MapStore = MemoryMaps {}

test "whatever fails, a copy that's reported as finished is whole and durable" with scenarios {
  with_tool(() => {
    write_file("out", "old")
    devices = "--source-sector 16 --source-block 16 --dest-sector 10 --dest-block 20 --ring 16"
    outcome = simulate(() => run_command("in out {devices}"))
    power_loss()
    expect read_file("in") == sample

    // A read that the disk fails is a bad sector, so the report says what the copy has to hold.
    var expected = copy sample.bytes
    for line in outcome.stdout.lines() {
      if line.trim().cut_text("..") is (start, some(end)) {
        expected[(start.to_int() else panic("no start"))..(end.to_int() else panic("no end"))].fill(
          0
        )
      }
    }

    if outcome.exit_code is 0 | 1 {
      expect read_file_bytes("out") == expected
      expect (outcome.exit_code == 0) == (expected == sample.bytes)
    } else {
      expect outcome.exit_code is 2 | 3 | 137
    }
  })
}

test "a copy that's made through a link survives a power cut" with scenarios {
  target: Path = each("copies/old", "new", "copies/new")
  with_tool(() => {
    main_host().run_function(() => {
      io.make_folders("copies")
      io.save("copies/old", "old")
      file_details.make_symlink(target, "out")
    })

    expect run_command("in out").exit_code == 0
    main_host().edit_disk(disk => disk.restart(each(0..10)))
    expect main_host().run_function(() => io.read_text(target)) == sample
  })
}

test "a full disk fails the copy" with scenarios {
  with_tool(() => {
    main_host().edit_disk(disk => { disk.free_bytes = 10 })
    outcome = run_command("in out")
    expect outcome.exit_code == 3 and outcome.stdout == ""
    expect outcome.stderr.contains(`overcopy: the copy failed: "out": `)
  })
}

test "a source that changes during the copy fails it" with scenarios {
  with_tool(() => {
    process = start_command("in out --source-sector 8 --source-block 8 --source-latency 1s")
    _ = tasks.sleep(2500ms)
    write_file("in", each("short", sample + "!", sample.upper_ascii()))
    expect process.wait_for_exit(1m) == 3
    expect process.stdout() == "" and process.stderr().contains(`the copy failed: "in": `)
  })
}

test "a report that can't be delivered isn't a success" with scenarios {
  with_tool(() => {
    process = start_command("in out")
    process.close_output()
    expect process.wait_for_exit(1m) == 3
  })
}

test "a map that can't be saved fails the copy before the destination is changed" with scenarios {
  with_tool(() => {
    outcome = run_command("in out --map missing/map")
    expect outcome.exit_code == 3 and outcome.stdout == "" and read_file("out") == ""
    expect outcome.stderr.contains("the map couldn't be saved")
  })
}

fn copy_with_flushes() {
  sim.set_max_delay(0ms)
  plan = Plan {
    source: reads,
    destination: writes,
    ring_size: 6,
    source_speed: Speed { latency: 1s },
    bytes_per_flush: 10,
  }

  _ = run(plan, Job(alphabet.size))
}

test "the copy is flushed as it goes, and a failed flush fails it"
    with Source = MemorySource { geometry: reads, bytes: alphabet.bytes },
      Destination = MemoryDestination { geometry: writes } {
  copy_with_flushes()
  expect Destination.flush.calls.size == 2 and Destination.bytes == alphabet.bytes

  Destination.flush.answer_next(:failed(io.error("out", :other)))
  expect copy_with_flushes() fails io.Error { reason: :other, .. }
}

// A destination that only finds that a flush has failed once the writer has finished.
data LateFailure {}

LateFailure is Destination {
  fn flush(self) -> Destination.flush {
    _ = Timer.sleep(1h)
    :failed(io.error("out", :other))
  }

  forward read, write, finish
}

test "a flush that fails after the final sync still fails the copy"
    with Source = MemorySource { geometry: reads, bytes: alphabet.bytes },
      Destination = MemoryDestination { geometry: writes } {
  with Destination = LateFailure {} {
    expect copy_with_flushes() fails io.Error { reason: :other, .. }
  }

  expect Destination.finish.calls.size > 0
}

type Letter = Int where 0 <= it < 16
type FewLetters = List<Letter> where it.size <= 3
type LetterSector = Int where 1 <= it <= 5

test "a run exits with 0 just if no byte is bad and every byte of its stretches was read" (
  marks: [Mark; 16],
  stretches: List<(Letter, Letter)>,
  spots: FewLetters,
  sector: LetterSector,
  retries: Bool,
) with scenarios {
  var command = "in out --map map --source-sector {sector} {if retries { "--retry" } else { "" }}"
  for (start, extra) in stretches { command.add(" --reread {start}..{start + 1 + extra}") }
  for spot in spots { command.add(" --bad {spot}..{spot + 1}") }

  with_tool(() => {
    // The copy is damaged all over, so a byte is only right afterward if it was read.
    write_file("in", letters)
    write_file("out", marks.map(mark => if mark is :bad { u8(0) } else { 'X' }))
    write_file("map", map_text(marks))
    outcome = run_command(command)
    bytes = read_file_bytes("out") else []

    var missed = List<Range>()
    for i, byte in bytes {
      if byte == 'X' and stretches.any(((start, extra)) => start <= i <= start + extra) {
        missed.push(Range { start: i, end: i + 1 })
      }
    }

    expect outcome.exit_code == Int(bytes.has(0) or not missed.is_empty())
    expect outcome.stdout.cut_text(" left unchanged:\n").1.map(listed => Text(listed))
      == if missed.is_empty() {
        none
      } else {
        RangeSet.of(missed).ranges.map(range => "  {range.start}..{range.end}\n").join("")
      }
  })
}

// Rules 1 to 4 in a copy that goes on from a map, with or without a retry.
import server/scenarios { read_file, read_file_bytes, run_command, write_file }
import ../copier { CoreCount, LargeRing, MaxSpan, Uneven, run }
import ../device { Destination, Source }
import ../fakes { MemoryDestination, MemoryMaps, MemorySource }
import ../main { expect_pass, letters, nanos_of, sample, small_writes, with_tool }
import ../map_file { MapStore }
import ../plain_map { Mark, marks_of }
import ../plain_resume { Pass, Rescue, Resumed }
import ../plan { Plan }
import ../stopped_rescues { NearOffset, Stopped, job_for, plan_for, with_damage }

with MapStore = MemoryMaps {}

test "each pass of a rescue saves more, and loses nothing to sectors that have gone bad since"
    with scenarios {
  with_tool(() => {
    write_file("in", letters)
    expect_pass(
      "--source-sector 4 --bad 5..6",
      "abcd....ijklmnop",
      "1 bad range, 4 bytes filled with zeros:\n  4..8\n",
    )
    expect_pass(
      "--source-sector 4 --bad 0..1",
      "abcd....ijklmnop",
      "1 bad range, 4 bytes filled with zeros:\n  4..8\n",
    )
    expect_pass(
      "--source-sector 2 --dest-sector 8 --retry --bad 0..2 --bad 5..6 --bad 8..16",
      "abcd..ghijklmnop",
      "1 bad range, 2 bytes filled with zeros:\n  4..6\n",
    )
    expect_pass(
      "--source-sector 8 --retry --bad 0..1",
      "abcd..ghijklmnop",
      "1 bad range, 2 bytes filled with zeros:\n  4..6\n",
    )
    expect_pass("--source-sector 2 --retry --bad 0..4 --bad 6..16", letters)
  })
}

test "a map's lines may end in CR LF" with scenarios {
  with_tool(() => {
    write_file("in", letters)
    write_file("out", "abcdXXXXXXXXXXXX")
    write_file("map", "length 16\r\n0..4 good\r\n")
    expect_pass(
      "--source-sector 4 --bad 0..1 --bad 9..10",
      "abcdefgh....mnop",
      "1 bad range, 4 bytes filled with zeros:\n  8..12\n",
    )
  })
}

test "a map without ranges starts a fresh copy, over any destination" with scenarios {
  with_tool(() => {
    write_file("in", [u8(0); 16])
    write_file("out", each("", "old", sample))
    write_file("map", "length 16\n")
    expect run_command("in out --map map {each("", "--retry")}").stdout
      .starts_with("copied 16 bytes")
    expect read_file_bytes("out") == List.filled(16, u8(0))
    expect read_file("map") == "length 16\nmodified {nanos_of("in")}\n0..16 good\n"
  })
}

test "an empty source can have a map, again and again" with scenarios {
  with_tool(() => {
    for _ in 0..2 {
      expect run_command("folder/file out --map map").exit_code == 0
      expect read_file("out") == ""
      expect read_file("map") == "length 0\nmodified {nanos_of("folder/file")}\n"
    }
  })
}

test "a resumed run reports its own counts, and the whole copy's bad ranges" with scenarios {
  with_tool(() => {
    write_file("out", concat([sample[..8], [u8(0); 35]]))
    write_file("map", "length 43\n0..8 good\n8..16 bad\n")
    command = "in out --map map --source-sector 8 --source-block 8 {small_writes}"
    for (good, reads, writes) in [(8, "4 reads", "4 writes"), (35, "0 reads", "0 writes")] {
      outcome = run_command(command)
      lines = outcome.stdout.lines()
      expect outcome.exit_code == 1 and lines[0] == "resumed with {good} bytes already good"
      expect lines[1].starts_with("copied 43 bytes")
      expect lines[2].starts_with("reader: {reads}, 0 failed;")
      expect lines[3].starts_with("writer: {writes}, 0 holes;")
      expect lines[4..] == ["1 bad range, 8 bytes filled with zeros:", "  8..16"]
    }
  })
}

// A source that fails the test if a sector without a wanted byte is read.
data OnlyWanted { pass: Pass, marks: List<Mark> }

OnlyWanted is Source {
  fn read(self, at: Int, edit into: [u8]) -> Source.read {
    sector = @pass.from.sector
    for start in at..at + into.size by sector { expect @pass.wants_any(@marks, start, sector) }
    Source.read(at, edit into)
  }
}

test "a resumed copy gets the plain one's bytes, map and requests" (
  stopped: Stopped,
  damage: List<(NearOffset, u8)>,
  ring_size: LargeRing,
  max_span: MaxSpan,
  core_count: CoreCount,
) {
  (source, left) = stopped.source_and_rescue()
  before = with_damage(left, damage)
  pass = stopped.pass()
  plan = Plan { ..plan_for(pass, ring_size), max_span }
  job = job_for(pass, before)
  with Source = MemorySource { geometry: pass.from, bytes: source, bad_sectors: pass.bad_sectors },
      Destination = MemoryDestination { geometry: pass.to, bytes: before.bytes } {
    report = with Source = OnlyWanted { pass, marks: before.marks } {
      with Source = Uneven {} { run(plan, job, core_count) }
    }

    expect pass.resume(source, before) == Resumed {
      rescue: Rescue { bytes: Destination.bytes, marks: marks_of(report.map) },
      not_reread: report.not_reread.ranges.flat_map(range => {
        List.filled_by(range.size(), i => range.start + i)
      }),
      reading: report.reading.counts,
      written: Destination.requests,
      holes: report.writing.counts.holes,
    }

    expect report.writing.counts.written == Destination.requests.size
    expect MapStore.saved.last() == report.map
    expect report.already_good == before.marks.count(mark => mark is :good)
  }
}

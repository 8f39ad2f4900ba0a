// Rules 9 and 10: a reread loses no good byte, and changes nothing outside its stretches. Stopped
// rereads are in stopping.tests.
import server/scenarios { run_command, write_file }
import ../copier { run }
import ../device { Destination, Source }
import ../fakes { MemoryDestination, MemoryMaps, MemorySource }
import ../main { expect_pass, letters, sample, small_writes, with_tool }
import ../map_file { MapStore }
import ../plain_map { Mark, marks_of }
import ../plain_resume { Pass, Rescue }
import ../stopped_rescues { NearOffset, Stopped, job_for, plan_for, with_damage }

with MapStore = MemoryMaps {}

test "--reread reads just its stretches again, and makes no difference to a fresh copy"
    with scenarios {
  with_tool(() => {
    write_file("in", letters)
    expect_pass(
      "--source-sector 4 --reread 0..8 --bad 5..6 --bad 12..13",
      "abcd....ijkl....",
      "2 bad ranges, 8 bytes filled with zeros:\n  4..8\n  12..16\n",
    )
    expect_pass(
      "--source-sector 4 --reread 2..10",
      "abcdefghijkl....",
      "1 bad range, 4 bytes filled with zeros:\n  12..16\n",
    )
    expect_pass(
      "--source-sector 4 --dest-sector 8 --reread 13..15",
      "abcdefghijkl.no.",
      "2 bad ranges, 2 bytes filled with zeros:\n  12..13\n  15..16\n",
    )
    expect_pass(
      "--source-sector 1 --reread 15..1K --reread 12..13 --bad 12..13",
      "abcdefghijkl.nop",
      "1 bad range, 1 byte filled with zeros:\n  12..13\n",
    )
  })
}

test "--reread mends good bytes, beside untried ones and a retry" with scenarios {
  with_tool(() => {
    write_file("in", letters)
    write_file("out", "aXXXXfghXXXXXXXX")
    write_file("map", "length 16\n0..8 good\n")
    expect_pass(
      "--source-sector 2 --reread 2..5 --reread 1..3 --bad 14..15",
      "abcdefghijklmn..",
      "1 bad range, 2 bytes filled with zeros:\n  14..16\n",
    )
    expect_pass("--source-sector 2 --retry --reread 0..2", letters)
  })
}

test "a good byte that can't be reread stays as it is, and stays good" with scenarios {
  with_tool(() => {
    write_file("in", letters)
    write_file("out", concat(["abX", [u8(0); 2], "XghXjklmnoX"]))
    write_file("map", "length 16\n0..3 good\n3..5 bad\n6..16 good\n")
    expect_pass(
      "--source-sector 8 --reread 1..15 --bad 0..1 {each("", "--retry", "--no-holes")}",
      "abX...ghijklmnoX",
      "1 bad range, 3 bytes filled with zeros:\n  3..6\n"
        + "2 ranges not reread, 4 bytes left unchanged:\n  1..3\n  6..8\n",
    )
  })
}

test "a reread lists the good bytes that it couldn't read, and only then exits with 1"
    with scenarios {
  with_tool(() => {
    write_file("in", letters)
    write_file("out", "abcdXXXXijklmnop")
    write_file("map", "length 16\n0..16 good\n")
    expect_pass(
      "--source-sector 4 --reread 4..8 --bad 4..5",
      "abcdXXXXijklmnop",
      "no bad ranges\n1 range not reread, 4 bytes left unchanged:\n  4..8\n",
    )
    expect_pass(
      "--source-sector 1 --reread 4..8 --bad 7..9",
      "abcdefgXijklmnop",
      "no bad ranges\n1 range not reread, 1 byte left unchanged:\n  7..8\n",
    )
    expect_pass("--source-sector 4 --reread 4..8 --bad 8..16", letters)
  })
}

test "what wasn't reread is sorted and merged, and comes after the bad ranges" with scenarios {
  with_tool(() => {
    write_file("in", letters)
    write_file("out", "abcXXXXXijklmnop")
    write_file("map", "length 16\n0..6 good\n8..16 good\n")
    expect_pass(
      "--source-sector 4 --reread 15..1K --reread 10..11 --reread 3..10 --bad 4..13",
      "abcdXX..ijklmnop",
      "1 bad range, 2 bytes filled with zeros:\n  6..8\n"
        + "3 ranges not reread, 6 bytes left unchanged:\n  4..6\n  8..11\n  15..16\n",
    )
  })
}

test "a reread's report counts the good bytes that it found, and its own requests" with scenarios {
  (options, reads, writes) = each(
    ("--reread 4..20", "3 reads, 0 failed", "3 writes"),
    ("--reread 4..20 --bad 0..1", "3 reads, 1 failed", "3 writes"),
    ("--reread 42..9223372036854775807", "1 read, 0 failed", "1 write"),
    ("--reread 43..1T", "0 reads, 0 failed", "0 writes"),
  )

  with_tool(() => {
    write_file("out", concat([sample[..8], [u8(0); 8], sample[16..]]))
    write_file("map", "length 43\n0..8 good\n8..16 bad\n16..43 good\n")
    outcome =
      run_command("in out --map map --source-sector 8 --source-block 8 {small_writes} {options}")
    lines = outcome.stdout.lines()
    expect lines[0] == "resumed with 35 bytes already good"
    expect lines[2].starts_with("reader: {reads};")
    expect lines[3].starts_with("writer: {writes}, 0 holes;")
  })
}

fn rescue_after(pass: Pass, source: [u8], before: Rescue) -> Rescue {
  with Source = MemorySource { geometry: pass.from, bytes: source, bad_sectors: pass.bad_sectors },
      Destination = MemoryDestination { geometry: pass.to, bytes: before.bytes } {
    report = run(plan_for(pass, 100), job_for(pass, before), 4)
    Rescue { bytes: Destination.bytes, marks: marks_of(report.map) }
  }
}

test "a reread mends what it can read, loses no good byte, and changes nothing else" (
  stopped: Stopped,
  damage: List<(NearOffset, u8)>,
) {
  (source, left) = stopped.source_and_rescue()
  (before, pass) = (with_damage(left, damage), stopped.pass())
  after = rescue_after(pass, source, before)
  without = rescue_after(Pass { ..pass, rereads: [] }, source, before)
  for i, mark in before.marks {
    found = (after.bytes[i], after.marks[i])
    if not pass.is_reread(i) {
      expect found == (without.bytes[i], without.marks[i])
    } else if not pass.bad_sectors.has(i / pass.from.sector) {
      expect found == (source[i], Mark.good)
    } else {
      expect found == if mark is :good { (before.bytes[i], Mark.good) } else { (u8(0), Mark.bad) }
    }
  }
}

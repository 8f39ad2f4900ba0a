// What the tests in rules/ use to run the real main on a simulated machine.
import system { FileTime }
import tasks
import server/scenarios {
  CommandResult, main_host, power_loss, read_file, read_file_bytes, run_command, start_command,
  write_file,
}
import ./plain_map { Mark, map_text, marks_of, parse }

pub const sample = "The quick brown fox jumps over the lazy dog"
pub const letters = "abcdefghijklmnop"
pub const slow_reads = "--source-sector 8 --source-block 8 --source-latency 1s"
pub const small_writes = "--dest-sector 8 --dest-block 8"

pub fn with_tool(scene: fn()) {
  scenarios.run(main, autostart: false, files: [("in", sample), ("folder/file", "")], scene)
}

// Each file's name, bytes and modification time.
pub fn all_files() -> List<(Text, List<u8>, FileTime)> {
  main_host().run_function(() => {
    io.list(".")
      .filter(entry => entry.stat.kind is :file)
      .map(entry => { (entry.name, io.read("./{entry.name}"), entry.stat.modified) })
  })
}

// A file's modification time, as a map gives it.
pub fn nanos_of(path: Path) -> Int {
  stat = main_host().run_function(() => io.stat(path)) else panic("the file is there")
  stat.modified.to_nanos() else panic("its time is near ours")
}

// Runs a pass over `letters`. `held` is how the copy has to end, with a dot for each bad byte.
pub fn expect_pass(options: Str, held: Str, listed: Str = "no bad ranges\n") {
  expect run_command("in out --map map --brief {options}")
    == CommandResult { exit_code: Int(listed != "no bad ranges\n"), stdout: listed }
  expect read_file_bytes("out") == held.bytes.map(byte => if byte == '.' { u8(0) } else { byte })
  expect read_file("map")
    == map_text(held.bytes.map(byte => if byte == '.' { Mark.bad } else { :good }), nanos_of("in"))
  expect read_file("in") == letters
}

// Checks that the map is whole and that the destination bears it out, and returns its marks.
pub fn checked_marks() -> List<Mark> {
  expect read_file("in") == sample
  text = read_file("map") else return List.filled(sample.size, Mark.untried)
  marks = marks_of(parse(text))
  bytes = read_file_bytes("out") else []
  expect marks.size == sample.size
  for i, mark in marks {
    if mark is :untried { continue }
    expect bytes.size == sample.size and bytes[i] == if mark is :good { sample[i] } else { 0 }
  }

  marks
}

// Stops a run in any way, and then finishes it with the same command, which has to leave just these
// bytes bad. Returns the marks that the stop left.
fn stop_and_finish(options: Str, ends_bad: fn(Int) -> Bool) -> List<Mark> {
  devices =
    "--source-sector 8 --source-block 8 --source-latency 400ms --dest-sector 5 --dest-block 5"
  command = "in out --map map {devices} {options}"
  before = checked_marks()
  outcome = simulate(() => run_command(command))
  expect outcome.exit_code is 1 | 2 | 3 | 137 | 143  // The last two are SIGKILL and SIGTERM.
  _ = checked_marks()
  power_loss()
  stopped = checked_marks()
  expect outcome.exit_code != 1 or not stopped.has(:untried)
  for i, mark in before { expect mark is not :good or stopped[i] is :good }

  expect run_command(command).exit_code == 1
  power_loss()
  expect checked_marks() == List.filled_by(43, i => if ends_bad(i) { Mark.bad } else { :good })
  stopped
}

test "whatever stops a rescue, its map is true, and the same command finishes it" with scenarios {
  set_time_limit(120s)
  start = each("", "length 43\n", "length 43\n0..3 good\n3..20 bad\n26..30 good\n30..35 bad\n")
  with_tool(() => {
    if not start.is_empty() {
      write_file("map", start)
      write_file("out", concat([
        sample[..3],
        [u8(0); 17],
        "XXXXXX",
        sample[26..30],
        [u8(0); 5],
        "XXXXXXXX",
      ]))
    }

    _ = stop_and_finish("--retry --bad 16..17", i => 16 <= i < 24)
  })
}

test "a power cut only loses the last second, and what was in flight" with scenarios {
  with_tool(() => {
    command = "in out --map map --source-sector 1 --source-block 1 --dest-sector 1 --dest-block 1"
    _ = start_command("{command} --source-latency 200ms")
    _ = tasks.sleep(4500ms)
    power_loss()
    good = checked_marks().count(mark => mark is :good)
    expect 17 <= good <= 22

    outcome = run_command("{command} --bad 0..{good}")
    expect outcome.exit_code == 0 and read_file("out") == sample
    expect outcome.stdout.starts_with("resumed with {good} bytes already good\n")
  })
}

test "each stopped run adds what a slow destination took, though a source block takes far longer"
    with scenarios {
  speed = each("--dest-latency 400ms", "--dest-rate 2")
  with_tool(() => {
    for run in 1..=3 {
      _ = start_command("in out --map map --source-block 1M --dest-sector 1 --dest-block 1 {speed}")
      _ = tasks.sleep(4500ms)
      power_loss()
      expect checked_marks().count(mark => mark is :good) >= 7 * run
    }
  })
}

test "nothing more is recorded once the source has changed" with scenarios {
  with_tool(() => {
    process = start_command("in out --map map {slow_reads} {small_writes}")
    _ = tasks.sleep(2500ms)
    write_file("in", sample.upper_ascii())
    expect process.wait_for_exit(1m) == 3 and process.stderr().contains(`"in": `)
    write_file("in", sample)
    expect checked_marks().has(:good)
  })
}

test "--reread reads just its stretches again, and makes no difference to a fresh copy"
    with scenarios {
  with_tool(() => {
    write_file("in", letters)
    expect_pass(
      "--source-sector 4 --reread 0..8 --bad 5..6 --bad 12..13",
      "abcd....ijkl....",
      "2 bad ranges, 8 bytes filled with zeros:\n  4..8\n  12..16\n",
    )
    expect_pass(
      "--source-sector 4 --reread 2..10",
      "abcdefghijkl....",
      "1 bad range, 4 bytes filled with zeros:\n  12..16\n",
    )
    expect_pass(
      "--source-sector 4 --dest-sector 8 --reread 13..15",
      "abcdefghijkl.no.",
      "2 bad ranges, 2 bytes filled with zeros:\n  12..13\n  15..16\n",
    )
    expect_pass(
      "--source-sector 1 --reread 15..1K --reread 12..13 --bad 12..13",
      "abcdefghijkl.nop",
      "1 bad range, 1 byte filled with zeros:\n  12..13\n",
    )
  })
}

test "--reread mends good bytes, beside untried ones and a retry" with scenarios {
  with_tool(() => {
    write_file("in", letters)
    write_file("out", "aXXXXfghXXXXXXXX")
    write_file("map", "length 16\n0..8 good\n")
    expect_pass(
      "--source-sector 2 --reread 2..5 --reread 1..3 --bad 14..15",
      "abcdefghijklmn..",
      "1 bad range, 2 bytes filled with zeros:\n  14..16\n",
    )
    expect_pass("--source-sector 2 --retry --reread 0..2", letters)
  })
}

test "a good byte that can't be reread stays as it is, and stays good" with scenarios {
  with_tool(() => {
    write_file("in", letters)
    write_file("out", concat(["abX", [u8(0); 2], "XghXjklmnoX"]))
    write_file("map", "length 16\n0..3 good\n3..5 bad\n6..16 good\n")
    expect_pass(
      "--source-sector 8 --reread 1..15 --bad 0..1 {each("", "--retry", "--no-holes")}",
      "abX...ghijklmnoX",
      "1 bad range, 3 bytes filled with zeros:\n  3..6\n"
        + "2 ranges not reread, 4 bytes left unchanged:\n  1..3\n  6..8\n",
    )
  })
}

test "a reread's report counts the good bytes that it found, and its own requests" with scenarios {
  (options, reads, writes) = each(
    ("--reread 4..20", "3 reads, 0 failed", "3 writes"),
    ("--reread 4..20 --bad 0..1", "3 reads, 1 failed", "3 writes"),
    ("--reread 42..9223372036854775807", "1 read, 0 failed", "1 write"),
    ("--reread 43..1T", "0 reads, 0 failed", "0 writes"),
  )

  with_tool(() => {
    write_file("out", concat([sample[..8], [u8(0); 8], sample[16..]]))
    write_file("map", "length 43\n0..8 good\n8..16 bad\n16..43 good\n")
    outcome =
      run_command("in out --map map --source-sector 8 --source-block 8 {small_writes} {options}")
    lines = outcome.stdout.lines()
    expect lines[0] == "resumed with 35 bytes already good"
    expect lines[2].starts_with("reader: {reads};")
    expect lines[3].starts_with("writer: {writes}, 0 holes;")
  })
}

// A rescue of `sample` that has good, bad and untried bytes.
fn write_stopped_rescue() {
  write_file("map", "length 43\n0..18 good\n18..20 bad\n22..30 good\n30..35 bad\n35..43 good\n")
  write_file("out", concat([
    sample[..18],
    [u8(0); 2],
    "XX",
    sample[22..30],
    [u8(0); 5],
    sample[35..],
  ]))
}

test "whatever stops a reread, no good byte is lost, and the same command finishes it"
    with scenarios {
  set_time_limit(120s)
  with_tool(() => {
    write_stopped_rescue()
    before = checked_marks()
    stopped =
      stop_and_finish("--reread 2..33 --bad 0..1 --bad 16..17", i => 18 <= i < 22 or 33 <= i < 35)
    expect stopped[33..] == before[33..]
  })
}

test "a source that dies after a stopped reread costs no good byte" with scenarios {
  with_tool(() => {
    write_stopped_rescue()
    before = checked_marks()
    _ = start_command("in out --map map {slow_reads} {small_writes} --reread 0..43")
    _ = tasks.sleep(each(500ms, 2500ms, 4500ms))
    power_loss()
    _ = run_command("in out --map map --bad 0..43 {each("", "--retry", "--reread 0..43")}")
    after = checked_marks()
    expect not after.has(:untried)
    for i, mark in before { expect mark is not :good or after[i] is :good }
  })
}

test "a reread lists the good bytes that it couldn't read, and only then exits with 1"
    with scenarios {
  with_tool(() => {
    write_file("in", letters)
    write_file("out", "abcdXXXXijklmnop")
    write_file("map", "length 16\n0..16 good\n")
    expect_pass(
      "--source-sector 4 --reread 4..8 --bad 4..5",
      "abcdXXXXijklmnop",
      "no bad ranges\n1 range not reread, 4 bytes left unchanged:\n  4..8\n",
    )
    expect_pass(
      "--source-sector 1 --reread 4..8 --bad 7..9",
      "abcdefgXijklmnop",
      "no bad ranges\n1 range not reread, 1 byte left unchanged:\n  7..8\n",
    )
    expect_pass("--source-sector 4 --reread 4..8 --bad 8..16", letters)
  })
}

test "what wasn't reread is sorted and merged, and comes after the bad ranges" with scenarios {
  with_tool(() => {
    write_file("in", letters)
    write_file("out", "abcXXXXXijklmnop")
    write_file("map", "length 16\n0..6 good\n8..16 good\n")
    expect_pass(
      "--source-sector 4 --reread 15..1K --reread 10..11 --reread 3..10 --bad 4..13",
      "abcdXX..ijklmnop",
      "1 bad range, 2 bytes filled with zeros:\n  6..8\n"
        + "3 ranges not reread, 6 bytes left unchanged:\n  4..6\n  8..11\n  15..16\n",
    )
  })
}

// What the tests in rules/ use to run the real main on a simulated machine.
import file_details
import sim
import system { FileTime }
import tasks
import server/scenarios {
  CommandResult, main_host, power_loss, read_file, read_file_bytes, run_command, start_command,
  write_file,
}
import ./byte_ranges { Range, RangeSet }
import ./plain_map { Mark, map_text, marks_of, parse }

pub const sample = "The quick brown fox jumps over the lazy dog"
pub const letters = "abcdefghijklmnop"
pub const slow_reads = "--source-sector 8 --source-block 8 --source-latency 1s"
pub const small_writes = "--dest-sector 8 --dest-block 8"

pub fn with_tool(scene: fn()) {
  scenarios.run(main, autostart: false, files: [("in", sample), ("folder/file", "")], scene)
}

// Each file's name, bytes and modification time.
pub fn all_files() -> List<(Text, List<u8>, FileTime)> {
  main_host().run_function(() => {
    io.list(".")
      .filter(entry => entry.stat.kind is :file)
      .map(entry => { (entry.name, io.read("./{entry.name}"), entry.stat.modified) })
  })
}

// A file's modification time, as a map gives it.
pub fn nanos_of(path: Path) -> Int {
  stat = main_host().run_function(() => io.stat(path)) else panic("the file is there")
  stat.modified.to_nanos() else panic("its time is near ours")
}

// Runs the command, and `meanwhile` just before one of its file operations, trying each in turn.
pub fn run_interrupted(
  arguments: Str,
  most: Int = 40,
  meanwhile: concurrent fn(),
) -> CommandResult {
  operation = each(1..=most)
  (outcome, interruption) =
    sim.pause_at_file_operation(operation, 1m, () => run_command(arguments), _ => meanwhile())
  if operation == most { expect interruption is none }  // So no operation was left out.
  outcome
}

// Runs a pass over `letters`. `held` is how the copy has to end, with a dot for each bad byte.
pub fn expect_pass(options: Str, held: Str, listed: Str = "no bad ranges\n") {
  expect run_command("in out --map map --brief {options}")
    == CommandResult { exit_code: Int(listed != "no bad ranges\n"), stdout: listed }
  expect read_file_bytes("out") == held.bytes.map(byte => if byte == '.' { u8(0) } else { byte })
  expect read_file("map")
    == map_text(held.bytes.map(byte => if byte == '.' { Mark.bad } else { :good }), nanos_of("in"))
  expect read_file("in") == letters
}

// Checks that the map is whole and that the destination bears it out, and returns its marks.
pub fn checked_marks() -> List<Mark> {
  expect read_file("in") == sample
  text = read_file("map") else return List.filled(sample.size, Mark.untried)
  marks = marks_of(parse(text))
  bytes = read_file_bytes("out") else []
  expect marks.size == sample.size
  for i, mark in marks {
    if mark is :untried { continue }
    expect bytes.size == sample.size and bytes[i] == if mark is :good { sample[i] } else { 0 }
  }

  marks
}

fn expect_refusal(arguments: Str, message: Str) {
  write_file("out", "old")
  expect run_command(arguments) == CommandResult { exit_code: 2, stderr: "overcopy: {message}\n" }
  expect read_file("in") == sample and read_file("out") == "old"
}

test "a wrong file is refused before anything is changed" with scenarios {
  with_tool(() => {
    expect_refusal("missing out", `"missing": no such file or folder`)
    expect_refusal("folder out", `"folder": it's a folder`)
    expect_refusal("in folder", `"folder": it's a folder`)
    expect_refusal("in missing/out", `"missing/out": no such file or folder`)
    expect_refusal("in ./in", "the source and the destination are the same file")
  })
}

test "a wrong option is refused before anything is changed" with scenarios {
  size = "must be a size of at least one byte, such as 512 or 64K (see --help)"
  range = "must be START..END, with START below END, such as 4096..8K (see --help)"
  with_tool(() => {
    expect_refusal("in out --ring 0", "--ring {size}")
    expect_refusal("in out --dest-rate fast", "--dest-rate {size}")
    expect_refusal("in out --bad 5..5", "--bad {range}")
    expect_refusal("in out --bad 5", "--bad {range}")
    expect_refusal("in out --reread 0..4", "--reread needs --map")
    expect_refusal(
      "in out --source-block 100",
      "--source-block has to be a multiple of --source-sector, which is 512",
    )
    expect_refusal(
      "in out --dest-sector 3 --dest-block 4",
      "--dest-block has to be a multiple of --dest-sector, which is 3",
    )
    expect_refusal(
      "in out --dest-sector 4 --dest-block 6",
      "--dest-block has to be a multiple of --dest-sector, which is 4",
    )
  })
}

test "whatever fails, a copy that's reported as finished is whole and durable" with scenarios {
  with_tool(() => {
    write_file("out", "old")
    devices = "--source-sector 16 --source-block 16 --dest-sector 10 --dest-block 20 --ring 16"
    outcome = simulate(() => run_command("in out {devices}"))
    power_loss()
    expect read_file("in") == sample

    // A read that the disk fails is a bad sector, so the report says what the copy has to hold.
    var expected = copy sample.bytes
    for line in outcome.stdout.lines() {
      if line.trim().cut_text("..") is (start, some(end)) {
        expected[(start.to_int() else panic("no start"))..(end.to_int() else panic("no end"))].fill(
          0
        )
      }
    }

    if outcome.exit_code is 0 | 1 {
      expect read_file_bytes("out") == expected
      expect (outcome.exit_code == 0) == (expected == sample.bytes)
    } else {
      expect outcome.exit_code is 2 | 3 | 137
    }
  })
}

test "a full disk fails the copy" with scenarios {
  with_tool(() => {
    main_host().edit_disk(disk => { disk.free_bytes = 10 })
    outcome = run_command("in out")
    expect outcome.exit_code == 3 and outcome.stdout == ""
    expect outcome.stderr.contains(`overcopy: the copy failed: "out": `)
  })
}

test "a source that changes during the copy fails it" with scenarios {
  with_tool(() => {
    process = start_command("in out --source-sector 8 --source-block 8 --source-latency 1s")
    _ = tasks.sleep(2500ms)
    write_file("in", each("short", sample + "!", sample.upper_ascii()))
    expect process.wait_for_exit(1m) == 3
    expect process.stdout() == "" and process.stderr().contains(`the copy failed: "in": `)
  })
}

test "a report that can't be delivered isn't a success" with scenarios {
  with_tool(() => {
    process = start_command("in out")
    process.close_output()
    expect process.wait_for_exit(1m) == 3
  })
}

fn link_out_to_in() {
  main_host().run_function(() => {
    io.remove("out")
    file_details.make_hard_link("in", "out")
  })
}

test "the source survives if the destination becomes a link to it, at any moment" with scenarios {
  with_tool(() => {
    _ = run_interrupted("in out", link_out_to_in)
    expect read_file("in") == sample
  })
}

test "a second copy to the same destination doesn't spoil the first" with scenarios {
  with_tool(() => {
    first = start_command("in out {slow_reads} {small_writes}")
    _ = tasks.sleep(2500ms)
    second = run_command("folder/file out")
    expect first.wait_for_exit(1m) == 0 and read_file("out") == sample
    expect second == CommandResult {
      exit_code: 2,
      stderr: "overcopy: the destination is locked by another copy, or another program\n",
    }
  })
}

test "two copies to one destination are never mixed, whenever the second starts" with scenarios {
  other = each("short", sample.upper_ascii().repeat(2))
  with_tool(() => {
    write_file("other", other)
    first = run_interrupted("in out {slow_reads} {small_writes}", () => {
      second = run_command("other out")
      if second.exit_code == 0 {
        expect read_file("out") == other
      } else {
        expect second.exit_code == 2
      }
    })

    expect first.exit_code == 0
    expect read_file("out") == sample or read_file("out") == other
  })
}

test "a second copy can't read a copy that's unfinished, or write over its source" with scenarios {
  with_tool(() => {
    first = start_command("in out {slow_reads} {small_writes}")
    _ = tasks.sleep(2500ms)
    second = run_command(each("out in", "out third"))
    expect read_file("in") == sample and read_file("third") is none
    expect second.exit_code == 2 and second.stderr.contains("locked")
    expect first.wait_for_exit(1m) == 0 and read_file("out") == sample
  })
}

test "copies can only share a file that neither writes, under any of its names" with scenarios {
  from = each("in", "hard-in", "out", "soft-out", "other")
  to = each("in", "hard-in", "out", "soft-out", "other", "new")
  options = each("", "--map second-map")
  with_tool(() => {
    write_file("other", "")
    main_host().run_function(() => {
      file_details.make_hard_link("in", "hard-in")
      file_details.make_symlink("out", "soft-out")
    })

    // The first copy changes nothing for an hour.
    first = start_command("in out --source-latency 1h")
    _ = tasks.sleep(1m)
    before = all_files()
    second = run_command("{from} {to} {options}")
    is_one_file = from.last_bytes(2) == to.last_bytes(2)
    if is_one_file or from.ends_with("out") or to.ends_with("in") or to.ends_with("out") {
      expect second.exit_code == 2 and second.stdout == "" and all_files() == before
      expect second.stderr.contains(if is_one_file { "the same file" } else { "locked" })
    } else {
      expect second.exit_code == 0 and read_file(to) == if from == "other" { "" } else { sample }
    }

    expect first.wait_for_exit(2h) == 0 and read_file("in") == sample and read_file("out") == sample
  })
}

test "a second copy never gets part of the first one's, whenever it starts" with scenarios {
  to = each("in", "third")
  with_tool(() => {
    write_file("out", "old")
    first = run_interrupted("in out {slow_reads} {small_writes}", 50, () => {
      second = run_command("out {to}")
      if second.exit_code == 0 {
        expect read_file(to) == "old" or read_file(to) == sample
      } else {
        expect second.exit_code == 2 and read_file("in") == sample and read_file("third") is none
      }
    })

    expect first.exit_code == 0 and read_file("out") == read_file("in")
  })
}

test "a disk without locks still takes a copy" with scenarios {
  with_tool(() => {
    main_host().edit_disk(disk => { disk.has_flock = false })
    expect run_command("in out").exit_code == 0 and read_file("out") == sample
  })
}

test "a copy that's made through a link survives a power cut" with scenarios {
  target: Path = each("copies/old", "new", "copies/new")
  with_tool(() => {
    main_host().run_function(() => {
      io.make_folders("copies")
      io.save("copies/old", "old")
      file_details.make_symlink(target, "out")
    })

    expect run_command("in out").exit_code == 0
    main_host().edit_disk(disk => disk.restart(each(0..10)))
    expect main_host().run_function(() => io.read_text(target)) == sample
  })
}

fn expect_map_refusal(map: Str, arguments: Str, message: Str) {
  write_file("map", map)
  expect_refusal(arguments, message)
  expect read_file("map") == map and read_file("new") is none and read_file("mpa") is none
}

test "a map that doesn't fit is refused before anything is changed or created" with scenarios {
  started = "length 43\n0..2 good\n"
  other_time = "the map's time is 1 (line 2), but the source's is 2, so the source has changed or "
    + "is another file. To override this, delete the map's `modified` line"
  with_tool(() => {
    set_source_time(FileTime.from_nanos(2))
    for dest in ["out", "new"] {
      command = "in {dest} --map map --retry"
      expect_map_refusal(
        "length 43\n0..8 good\n4..12 bad\n",
        command,
        "the map is malformed: line 3: the range starts before the one above it ends",
      )
      expect_map_refusal(
        "",
        command,
        "the map is malformed: line 1: expected the source's length, as in `length 16`",
      )
      expect_map_refusal(
        "length 3\n",
        command,
        "the map's length is 3 (line 1), but the source's is 43",
      )
      expect_map_refusal("length 43\nmodified 1\n", command, other_time)
      expect_map_refusal(
        "length 3\nmodified 1\n",
        command,
        "the map's length is 3 (line 1), but the source's is 43. Also, {other_time}",
      )
      expect_map_refusal(
        "{started}modified 2\n",
        command,
        "the map is malformed: line 3: only the second line can be a `modified` line",
      )
      expect_map_refusal(started, "in {dest} --retry", "--retry needs --map")
      expect_map_refusal(started, "in {dest} --map ./in", "the map is also the source")
      expect_map_refusal(started, "in {dest} --map ./{dest}", "the map is also the destination")
      expect_map_refusal(
        started,
        "in {dest} --map folder",
        `the map can't be read: "folder": it's a folder`,
      )
    }

    has_ranges = "the map has ranges, but the destination"
    expect_map_refusal(started, "in new --map map", "{has_ranges} is missing")
    expect_map_refusal(started, "in out --map map", "{has_ranges}'s length is 3 and not 43")
    expect_map_refusal(
      started,
      "in out --map mpa",
      "the map is missing, but the destination isn't empty. To start again, remove that first",
    )
  })
}

test "a link doesn't hide that a missing map and destination would be one file" with scenarios {
  with_tool(() => {
    main_host().run_function(() => file_details.make_symlink("new", "link"))
    arguments = each("in new --map link", "in link --map new", "in new --map folder/../new")
    expect_map_refusal("", arguments, "the map is also the destination")
  })
}

test "a map that can't be saved fails the copy before the destination is changed" with scenarios {
  with_tool(() => {
    outcome = run_command("in out --map missing/map")
    expect outcome.exit_code == 3 and outcome.stdout == "" and read_file("out") == ""
    expect outcome.stderr.contains("the map couldn't be saved")
  })
}

// Stops a run in any way, and then finishes it with the same command, which has to leave just these
// bytes bad. Returns the marks that the stop left.
fn stop_and_finish(options: Str, ends_bad: fn(Int) -> Bool) -> List<Mark> {
  devices =
    "--source-sector 8 --source-block 8 --source-latency 400ms --dest-sector 5 --dest-block 5"
  command = "in out --map map {devices} {options}"
  before = checked_marks()
  outcome = simulate(() => run_command(command))
  expect outcome.exit_code is 1 | 2 | 3 | 137 | 143  // The last two are SIGKILL and SIGTERM.
  _ = checked_marks()
  power_loss()
  stopped = checked_marks()
  expect outcome.exit_code != 1 or not stopped.has(:untried)
  for i, mark in before { expect mark is not :good or stopped[i] is :good }

  expect run_command(command).exit_code == 1
  power_loss()
  expect checked_marks() == List.filled_by(43, i => if ends_bad(i) { Mark.bad } else { :good })
  stopped
}

test "whatever stops a rescue, its map is true, and the same command finishes it" with scenarios {
  set_time_limit(120s)
  start = each("", "length 43\n", "length 43\n0..3 good\n3..20 bad\n26..30 good\n30..35 bad\n")
  with_tool(() => {
    if not start.is_empty() {
      write_file("map", start)
      write_file("out", concat([
        sample[..3],
        [u8(0); 17],
        "XXXXXX",
        sample[26..30],
        [u8(0); 5],
        "XXXXXXXX",
      ]))
    }

    _ = stop_and_finish("--retry --bad 16..17", i => 16 <= i < 24)
  })
}

test "a power cut only loses the last second, and what was in flight" with scenarios {
  with_tool(() => {
    command = "in out --map map --source-sector 1 --source-block 1 --dest-sector 1 --dest-block 1"
    _ = start_command("{command} --source-latency 200ms")
    _ = tasks.sleep(4500ms)
    power_loss()
    good = checked_marks().count(mark => mark is :good)
    expect 17 <= good <= 22

    outcome = run_command("{command} --bad 0..{good}")
    expect outcome.exit_code == 0 and read_file("out") == sample
    expect outcome.stdout.starts_with("resumed with {good} bytes already good\n")
  })
}

test "each stopped run adds what a slow destination took, though a source block takes far longer"
    with scenarios {
  speed = each("--dest-latency 400ms", "--dest-rate 2")
  with_tool(() => {
    for run in 1..=3 {
      _ = start_command("in out --map map --source-block 1M --dest-sector 1 --dest-block 1 {speed}")
      _ = tasks.sleep(4500ms)
      power_loss()
      expect checked_marks().count(mark => mark is :good) >= 7 * run
    }
  })
}

test "nothing more is recorded once the source has changed" with scenarios {
  with_tool(() => {
    process = start_command("in out --map map {slow_reads} {small_writes}")
    _ = tasks.sleep(2500ms)
    write_file("in", sample.upper_ascii())
    expect process.wait_for_exit(1m) == 3 and process.stderr().contains(`"in": `)
    write_file("in", sample)
    expect checked_marks().has(:good)
  })
}

test "a map that becomes a link to the source or the copy isn't saved over it" with scenarios {
  target: Path = each("in", "out")
  with_tool(() => {
    process = start_command("in out --map map {slow_reads} {small_writes}")
    _ = tasks.sleep(2500ms)
    main_host().run_function(() => {
      io.remove("map")
      file_details.make_symlink(target, "map")
    })

    expect process.wait_for_exit(1m) == 3 and read_file("in") == sample
    expect read_file("out") is some(text) and text.starts_with(sample[..16])
  })
}

test "two rescues with one map never undo each other, whenever the second starts" with scenarios {
  set_time_limit(120s)
  with_tool(() => {
    first = run_interrupted("in out --map map --source-sector 8 --bad 0..1", 120, () => {
      second = run_command("in out --map map --source-sector 8 --bad 8..9")
      expect second.exit_code is 1 | 2
    })

    // Whichever went first did it all, and the other found nothing to do or was refused.
    expect first.exit_code == 1
    marks = checked_marks()
    expect marks.count(mark => mark is :bad) == 8 and not marks.has(:untried)
    expect first.stdout.starts_with("resumed") == (marks[0] is :good)
  })
}

test "--reread reads just its stretches again, and makes no difference to a fresh copy"
    with scenarios {
  with_tool(() => {
    write_file("in", letters)
    expect_pass(
      "--source-sector 4 --reread 0..8 --bad 5..6 --bad 12..13",
      "abcd....ijkl....",
      "2 bad ranges, 8 bytes filled with zeros:\n  4..8\n  12..16\n",
    )
    expect_pass(
      "--source-sector 4 --reread 2..10",
      "abcdefghijkl....",
      "1 bad range, 4 bytes filled with zeros:\n  12..16\n",
    )
    expect_pass(
      "--source-sector 4 --dest-sector 8 --reread 13..15",
      "abcdefghijkl.no.",
      "2 bad ranges, 2 bytes filled with zeros:\n  12..13\n  15..16\n",
    )
    expect_pass(
      "--source-sector 1 --reread 15..1K --reread 12..13 --bad 12..13",
      "abcdefghijkl.nop",
      "1 bad range, 1 byte filled with zeros:\n  12..13\n",
    )
  })
}

test "--reread mends good bytes, beside untried ones and a retry" with scenarios {
  with_tool(() => {
    write_file("in", letters)
    write_file("out", "aXXXXfghXXXXXXXX")
    write_file("map", "length 16\n0..8 good\n")
    expect_pass(
      "--source-sector 2 --reread 2..5 --reread 1..3 --bad 14..15",
      "abcdefghijklmn..",
      "1 bad range, 2 bytes filled with zeros:\n  14..16\n",
    )
    expect_pass("--source-sector 2 --retry --reread 0..2", letters)
  })
}

test "a good byte that can't be reread stays as it is, and stays good" with scenarios {
  with_tool(() => {
    write_file("in", letters)
    write_file("out", concat(["abX", [u8(0); 2], "XghXjklmnoX"]))
    write_file("map", "length 16\n0..3 good\n3..5 bad\n6..16 good\n")
    expect_pass(
      "--source-sector 8 --reread 1..15 --bad 0..1 {each("", "--retry", "--no-holes")}",
      "abX...ghijklmnoX",
      "1 bad range, 3 bytes filled with zeros:\n  3..6\n"
        + "2 ranges not reread, 4 bytes left unchanged:\n  1..3\n  6..8\n",
    )
  })
}

test "a reread's report counts the good bytes that it found, and its own requests" with scenarios {
  (options, reads, writes) = each(
    ("--reread 4..20", "3 reads, 0 failed", "3 writes"),
    ("--reread 4..20 --bad 0..1", "3 reads, 1 failed", "3 writes"),
    ("--reread 42..9223372036854775807", "1 read, 0 failed", "1 write"),
    ("--reread 43..1T", "0 reads, 0 failed", "0 writes"),
  )

  with_tool(() => {
    write_file("out", concat([sample[..8], [u8(0); 8], sample[16..]]))
    write_file("map", "length 43\n0..8 good\n8..16 bad\n16..43 good\n")
    outcome =
      run_command("in out --map map --source-sector 8 --source-block 8 {small_writes} {options}")
    lines = outcome.stdout.lines()
    expect lines[0] == "resumed with 35 bytes already good"
    expect lines[2].starts_with("reader: {reads};")
    expect lines[3].starts_with("writer: {writes}, 0 holes;")
  })
}

test "a malformed or empty stretch is refused before anything is changed or created"
    with scenarios {
  range = each("4..4", "5..4", "1K..1024", "4", "4..", "..4", "a..b", "-1..4")
  with_tool(() => {
    expect_map_refusal(
      "length 43\n",
      "in {each("out", "new")} --map map --reread 0..2 --reread={range}",
      "--reread must be START..END, with START below END, such as 4096..8K (see --help)",
    )
  })
}

// A rescue of `sample` that has good, bad and untried bytes.
fn write_stopped_rescue() {
  write_file("map", "length 43\n0..18 good\n18..20 bad\n22..30 good\n30..35 bad\n35..43 good\n")
  write_file("out", concat([
    sample[..18],
    [u8(0); 2],
    "XX",
    sample[22..30],
    [u8(0); 5],
    sample[35..],
  ]))
}

test "whatever stops a reread, no good byte is lost, and the same command finishes it"
    with scenarios {
  set_time_limit(120s)
  with_tool(() => {
    write_stopped_rescue()
    before = checked_marks()
    stopped =
      stop_and_finish("--reread 2..33 --bad 0..1 --bad 16..17", i => 18 <= i < 22 or 33 <= i < 35)
    expect stopped[33..] == before[33..]
  })
}

test "a source that dies after a stopped reread costs no good byte" with scenarios {
  with_tool(() => {
    write_stopped_rescue()
    before = checked_marks()
    _ = start_command("in out --map map {slow_reads} {small_writes} --reread 0..43")
    _ = tasks.sleep(each(500ms, 2500ms, 4500ms))
    power_loss()
    _ = run_command("in out --map map --bad 0..43 {each("", "--retry", "--reread 0..43")}")
    after = checked_marks()
    expect not after.has(:untried)
    for i, mark in before { expect mark is not :good or after[i] is :good }
  })
}

test "a second pass with the names swapped is refused, and the right one still works"
    with scenarios {
  with_tool(() => {
    write_file("in", letters)
    expect_pass(
      "--source-sector 4 --source-latency 50ms --bad 5..6",
      "abcd....ijklmnop",
      "1 bad range, 4 bytes filled with zeros:\n  4..8\n",
    )
    swapped = run_command("out in --map map --brief --retry")
    expect read_file("in") == letters
    expect swapped.exit_code == 2 and swapped.stdout == "" and swapped.stderr.contains("modified")
    expect_pass("--retry", letters)
  })
}

test "a run that failed because the source changed doesn't succeed when it's repeated"
    with scenarios {
  with_tool(() => {
    command = "in out --map map {slow_reads} {small_writes}"
    process = start_command(command)
    _ = tasks.sleep(2500ms)
    write_file("in", sample.upper_ascii())
    expect process.wait_for_exit(1m) == 3
    expect run_command(command).exit_code == 2
  })
}

fn set_source_time(time: FileTime) {
  main_host().run_function(() => file_details.set_times("in", time, time))
}

// Some of these are before 1970, and some have too many nanoseconds for an Int.
type SourceSeconds = Int where -2_000_000_000 <= it <= 15_000_000_000
type Nanos = Int where 0 <= it < 999_999_999
type Drift = same | nanosecond_later | second_earlier
type Stop = at_once | midway | never_stopped
type NextPass = resume | retry | reread

test "a saved map is only ever used with a source that has its time, however far it had got" (
  seconds: SourceSeconds,
  nanos: Nanos,
  stop: Stop,
  drift: Drift,
  next: NextPass,
  dest_is_new: Bool,
) with scenarios {
  with_tool(() => {
    set_source_time(FileTime.from_seconds(seconds, nanos))
    _ = start_command("in out --map map {slow_reads} {small_writes} --bad 8..9")
    _ = tasks.sleep(match stop {
      :at_once => 500ms
      :midway => 3500ms
      :never_stopped => 1m
    })

    power_loss()
    set_source_time(match drift {
      :same => FileTime.from_seconds(seconds, nanos)
      :nanosecond_later => FileTime.from_seconds(seconds, nanos + 1)
      :second_earlier => FileTime.from_seconds(seconds - 1, nanos)
    })

    options = match next {
      :resume => ""
      :retry => "--retry"
      :reread => "--reread 0..20"
    }

    if drift is not :same {
      before = all_files()
      refused = run_command("in {if dest_is_new { "new" } else { "out" }} --map map {options}")
      expect refused.exit_code == 2 and refused.stdout == "" and all_files() == before
      expect refused.stderr.contains("delete the map's `modified` line")

      var lines = (read_file("map") else "").lines().map(line => Text(line))
      expect lines.remove(1) == "modified {i128(seconds) * 1_000_000_000 + nanos}"
      write_file("map", lines.join("\n"))
    }

    stays_bad = next is :resume and stop is not :at_once
    expect run_command("in out --map map {options}").exit_code == Int(stays_bad)
    expect checked_marks().count(mark => mark is not :good) == 8 * Int(stays_bad)
  })
}

test "a reread lists the good bytes that it couldn't read, and only then exits with 1"
    with scenarios {
  with_tool(() => {
    write_file("in", letters)
    write_file("out", "abcdXXXXijklmnop")
    write_file("map", "length 16\n0..16 good\n")
    expect_pass(
      "--source-sector 4 --reread 4..8 --bad 4..5",
      "abcdXXXXijklmnop",
      "no bad ranges\n1 range not reread, 4 bytes left unchanged:\n  4..8\n",
    )
    expect_pass(
      "--source-sector 1 --reread 4..8 --bad 7..9",
      "abcdefgXijklmnop",
      "no bad ranges\n1 range not reread, 1 byte left unchanged:\n  7..8\n",
    )
    expect_pass("--source-sector 4 --reread 4..8 --bad 8..16", letters)
  })
}

test "what wasn't reread is sorted and merged, and comes after the bad ranges" with scenarios {
  with_tool(() => {
    write_file("in", letters)
    write_file("out", "abcXXXXXijklmnop")
    write_file("map", "length 16\n0..6 good\n8..16 good\n")
    expect_pass(
      "--source-sector 4 --reread 15..1K --reread 10..11 --reread 3..10 --bad 4..13",
      "abcdXX..ijklmnop",
      "1 bad range, 2 bytes filled with zeros:\n  6..8\n"
        + "3 ranges not reread, 6 bytes left unchanged:\n  4..6\n  8..11\n  15..16\n",
    )
  })
}

type Letter = Int where 0 <= it < 16
type FewLetters = List<Letter> where it.size <= 3
type LetterSector = Int where 1 <= it <= 5

test "a run exits with 0 just if no byte is bad and every byte of its stretches was read" (
  marks: [Mark; 16],
  stretches: List<(Letter, Letter)>,
  spots: FewLetters,
  sector: LetterSector,
  retries: Bool,
) with scenarios {
  var command = "in out --map map --source-sector {sector} {if retries { "--retry" } else { "" }}"
  for (start, extra) in stretches { command.add(" --reread {start}..{start + 1 + extra}") }
  for spot in spots { command.add(" --bad {spot}..{spot + 1}") }

  with_tool(() => {
    // The copy is damaged all over, so a byte is only right afterward if it was read.
    write_file("in", letters)
    write_file("out", marks.map(mark => if mark is :bad { u8(0) } else { 'X' }))
    write_file("map", map_text(marks))
    outcome = run_command(command)
    bytes = read_file_bytes("out") else []

    var missed = List<Range>()
    for i, byte in bytes {
      if byte == 'X' and stretches.any(((start, extra)) => start <= i <= start + extra) {
        missed.push(Range { start: i, end: i + 1 })
      }
    }

    expect outcome.exit_code == Int(bytes.has(0) or not missed.is_empty())
    expect outcome.stdout.cut_text(" left unchanged:\n").1.map(listed => Text(listed))
      == if missed.is_empty() {
        none
      } else {
        RangeSet.of(missed).ranges.map(range => "  {range.start}..{range.end}\n").join("")
      }
  })
}

test "a destination that ends with its good bytes is still too short to resume" with scenarios {
  with_tool(() => {
    write_file("in", letters)
    write_file("out", "abcd")
    write_file("map", "length 16\n0..4 good\n")
    before = all_files()
    expect run_command("in out --map map") == CommandResult {
      exit_code: 2,
      stderr: "overcopy: the map has ranges, but the destination's length is 4 and not 16\n",
    }

    expect all_files() == before
  })
}

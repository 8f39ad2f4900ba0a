// Rule 6: a run that has the wrong options, files or map is refused, and changes nothing.
import file_details
import system { FileTime }
import tasks
import server/scenarios {
  CommandResult, main_host, power_loss, read_file, run_command, start_command, write_file,
}
import ../main {
  all_files, checked_marks, expect_pass, letters, sample, slow_reads, small_writes, with_tool,
}

fn expect_refusal(arguments: Str, message: Str) {
  write_file("out", "old")
  expect run_command(arguments) == CommandResult { exit_code: 2, stderr: "overcopy: {message}\n" }
  expect read_file("in") == sample and read_file("out") == "old"
}

test "a wrong file is refused before anything is changed" with scenarios {
  with_tool(() => {
    expect_refusal("missing out", `"missing": no such file or folder`)
    expect_refusal("folder out", `"folder": it's a folder`)
    expect_refusal("in folder", `"folder": it's a folder`)
    expect_refusal("in missing/out", `"missing/out": no such file or folder`)
    expect_refusal("in ./in", "the source and the destination are the same file")
  })
}

test "a wrong option is refused before anything is changed" with scenarios {
  size = "must be a size of at least one byte, such as 512 or 64K (see --help)"
  range = "must be START..END, with START below END, such as 4096..8K (see --help)"
  with_tool(() => {
    expect_refusal("in out --ring 0", "--ring {size}")
    expect_refusal("in out --dest-rate fast", "--dest-rate {size}")
    expect_refusal("in out --bad 5..5", "--bad {range}")
    expect_refusal("in out --bad 5", "--bad {range}")
    expect_refusal("in out --reread 0..4", "--reread needs --map")
    expect_refusal(
      "in out --source-block 100",
      "--source-block has to be a multiple of --source-sector, which is 512",
    )
    expect_refusal(
      "in out --dest-sector 3 --dest-block 4",
      "--dest-block has to be a multiple of --dest-sector, which is 3",
    )
    expect_refusal(
      "in out --dest-sector 4 --dest-block 6",
      "--dest-block has to be a multiple of --dest-sector, which is 4",
    )
  })
}

fn expect_map_refusal(map: Str, arguments: Str, message: Str) {
  write_file("map", map)
  expect_refusal(arguments, message)
  expect read_file("map") == map and read_file("new") is none and read_file("mpa") is none
}

test "a malformed or empty stretch is refused before anything is changed or created"
    with scenarios {
  range = each("4..4", "5..4", "1K..1024", "4", "4..", "..4", "a..b", "-1..4")
  with_tool(() => {
    expect_map_refusal(
      "length 43\n",
      "in {each("out", "new")} --map map --reread 0..2 --reread={range}",
      "--reread must be START..END, with START below END, such as 4096..8K (see --help)",
    )
  })
}

fn set_source_time(time: FileTime) {
  main_host().run_function(() => file_details.set_times("in", time, time))
}

test "a map that doesn't fit is refused before anything is changed or created" with scenarios {
  started = "length 43\n0..2 good\n"
  other_time = "the map's time is 1 (line 2), but the source's is 2, so the source has changed or "
    + "is another file. To override this, delete the map's `modified` line"
  with_tool(() => {
    set_source_time(FileTime.from_nanos(2))
    for dest in ["out", "new"] {
      command = "in {dest} --map map --retry"
      expect_map_refusal(
        "length 43\n0..8 good\n4..12 bad\n",
        command,
        "the map is malformed: line 3: the range starts before the one above it ends",
      )
      expect_map_refusal(
        "",
        command,
        "the map is malformed: line 1: expected the source's length, as in `length 16`",
      )
      expect_map_refusal(
        "length 3\n",
        command,
        "the map's length is 3 (line 1), but the source's is 43",
      )
      expect_map_refusal("length 43\nmodified 1\n", command, other_time)
      expect_map_refusal(
        "length 3\nmodified 1\n",
        command,
        "the map's length is 3 (line 1), but the source's is 43. Also, {other_time}",
      )
      expect_map_refusal(
        "{started}modified 2\n",
        command,
        "the map is malformed: line 3: only the second line can be a `modified` line",
      )
      expect_map_refusal(started, "in {dest} --retry", "--retry needs --map")
      expect_map_refusal(started, "in {dest} --map ./in", "the map is also the source")
      expect_map_refusal(started, "in {dest} --map ./{dest}", "the map is also the destination")
      expect_map_refusal(
        started,
        "in {dest} --map folder",
        `the map can't be read: "folder": it's a folder`,
      )
    }

    has_ranges = "the map has ranges, but the destination"
    expect_map_refusal(started, "in new --map map", "{has_ranges} is missing")
    expect_map_refusal(started, "in out --map map", "{has_ranges}'s length is 3 and not 43")
    expect_map_refusal(
      started,
      "in out --map mpa",
      "the map is missing, but the destination isn't empty. To start again, remove that first",
    )
  })
}

test "a destination that ends with its good bytes is still too short to resume" with scenarios {
  with_tool(() => {
    write_file("in", letters)
    write_file("out", "abcd")
    write_file("map", "length 16\n0..4 good\n")
    before = all_files()
    expect run_command("in out --map map") == CommandResult {
      exit_code: 2,
      stderr: "overcopy: the map has ranges, but the destination's length is 4 and not 16\n",
    }

    expect all_files() == before
  })
}

test "a link doesn't hide that a missing map and destination would be one file" with scenarios {
  with_tool(() => {
    main_host().run_function(() => file_details.make_symlink("new", "link"))
    arguments = each("in new --map link", "in link --map new", "in new --map folder/../new")
    expect_map_refusal("", arguments, "the map is also the destination")
  })
}

test "a second pass with the names swapped is refused, and the right one still works"
    with scenarios {
  with_tool(() => {
    write_file("in", letters)
    expect_pass(
      "--source-sector 4 --source-latency 50ms --bad 5..6",
      "abcd....ijklmnop",
      "1 bad range, 4 bytes filled with zeros:\n  4..8\n",
    )
    swapped = run_command("out in --map map --brief --retry")
    expect read_file("in") == letters
    expect swapped.exit_code == 2 and swapped.stdout == "" and swapped.stderr.contains("modified")
    expect_pass("--retry", letters)
  })
}

test "a run that failed because the source changed doesn't succeed when it's repeated"
    with scenarios {
  with_tool(() => {
    command = "in out --map map {slow_reads} {small_writes}"
    process = start_command(command)
    _ = tasks.sleep(2500ms)
    write_file("in", sample.upper_ascii())
    expect process.wait_for_exit(1m) == 3
    expect run_command(command).exit_code == 2
  })
}

// Some of these are before 1970, and some have too many nanoseconds for an Int.
type SourceSeconds = Int where -2_000_000_000 <= it <= 15_000_000_000
type Nanos = Int where 0 <= it < 999_999_999
type Drift = same | nanosecond_later | second_earlier
type Stop = at_once | midway | never_stopped
type NextPass = resume | retry | reread

test "a saved map is only ever used with a source that has its time, however far it had got" (
  seconds: SourceSeconds,
  nanos: Nanos,
  stop: Stop,
  drift: Drift,
  next: NextPass,
  dest_is_new: Bool,
) with scenarios {
  with_tool(() => {
    set_source_time(FileTime.from_seconds(seconds, nanos))
    _ = start_command("in out --map map {slow_reads} {small_writes} --bad 8..9")
    _ = tasks.sleep(match stop {
      :at_once => 500ms
      :midway => 3500ms
      :never_stopped => 1m
    })

    power_loss()
    set_source_time(match drift {
      :same => FileTime.from_seconds(seconds, nanos)
      :nanosecond_later => FileTime.from_seconds(seconds, nanos + 1)
      :second_earlier => FileTime.from_seconds(seconds - 1, nanos)
    })

    options = match next {
      :resume => ""
      :retry => "--retry"
      :reread => "--reread 0..20"
    }

    if drift is not :same {
      before = all_files()
      refused = run_command("in {if dest_is_new { "new" } else { "out" }} --map map {options}")
      expect refused.exit_code == 2 and refused.stdout == "" and all_files() == before
      expect refused.stderr.contains("delete the map's `modified` line")

      var lines = (read_file("map") else "").lines().map(line => Text(line))
      expect lines.remove(1) == "modified {i128(seconds) * 1_000_000_000 + nanos}"
      write_file("map", lines.join("\n"))
    }

    stays_bad = next is :resume and stop is not :at_once
    expect run_command("in out --map map {options}").exit_code == Int(stays_bad)
    expect checked_marks().count(mark => mark is not :good) == 8 * Int(stays_bad)
  })
}

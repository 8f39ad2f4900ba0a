// Rule 6: neither a second copy nor a link that's made meanwhile can spoil the files.
import file_details
import io
import sim
import tasks
import server/scenarios {
  CommandResult, main_host, read_file, run_command, start_command, write_file,
}
import ../main { all_files, checked_marks, sample, slow_reads, small_writes, with_tool }

// Runs the command, and `meanwhile` just before one of its file operations, trying each in turn.
fn run_interrupted(arguments: Str, most: Int = 40, meanwhile: concurrent fn()) -> CommandResult {
  operation = each(1..=most)
  (outcome, interruption) =
    sim.pause_at_file_operation(operation, 1m, () => run_command(arguments), _ => meanwhile())
  if operation == most { expect interruption is none }  // So no operation was left out.
  outcome
}

fn link_out_to_in() {
  main_host().run_function(() => {
    io.remove("out")
    file_details.make_hard_link("in", "out")
  })
}

test "the source survives if the destination becomes a link to it, at any moment" with scenarios {
  with_tool(() => {
    _ = run_interrupted("in out", link_out_to_in)
    expect read_file("in") == sample
  })
}

test "a map that becomes a link to the source or the copy isn't saved over it" with scenarios {
  target: Path = each("in", "out")
  with_tool(() => {
    process = start_command("in out --map map {slow_reads} {small_writes}")
    _ = tasks.sleep(2500ms)
    main_host().run_function(() => {
      io.remove("map")
      file_details.make_symlink(target, "map")
    })

    expect process.wait_for_exit(1m) == 3 and read_file("in") == sample
    expect read_file("out") is some(text) and text.starts_with(sample[..16])
  })
}

test "a second copy to the same destination doesn't spoil the first" with scenarios {
  with_tool(() => {
    first = start_command("in out {slow_reads} {small_writes}")
    _ = tasks.sleep(2500ms)
    second = run_command("folder/file out")
    expect first.wait_for_exit(1m) == 0 and read_file("out") == sample
    expect second == CommandResult {
      exit_code: 2,
      stderr: "overcopy: the destination is locked by another copy, or another program\n",
    }
  })
}

test "two copies to one destination are never mixed, whenever the second starts" with scenarios {
  other = each("short", sample.upper_ascii().repeat(2))
  with_tool(() => {
    write_file("other", other)
    first = run_interrupted("in out {slow_reads} {small_writes}", () => {
      second = run_command("other out")
      if second.exit_code == 0 {
        expect read_file("out") == other
      } else {
        expect second.exit_code == 2
      }
    })

    expect first.exit_code == 0
    expect read_file("out") == sample or read_file("out") == other
  })
}

test "a second copy can't read a copy that's unfinished, or write over its source" with scenarios {
  with_tool(() => {
    first = start_command("in out {slow_reads} {small_writes}")
    _ = tasks.sleep(2500ms)
    second = run_command(each("out in", "out third"))
    expect read_file("in") == sample and read_file("third") is none
    expect second.exit_code == 2 and second.stderr.contains("locked")
    expect first.wait_for_exit(1m) == 0 and read_file("out") == sample
  })
}

test "copies can only share a file that neither writes, under any of its names" with scenarios {
  from = each("in", "hard-in", "out", "soft-out", "other")
  to = each("in", "hard-in", "out", "soft-out", "other", "new")
  options = each("", "--map second-map")
  with_tool(() => {
    write_file("other", "")
    main_host().run_function(() => {
      file_details.make_hard_link("in", "hard-in")
      file_details.make_symlink("out", "soft-out")
    })

    // The first copy changes nothing for an hour.
    first = start_command("in out --source-latency 1h")
    _ = tasks.sleep(1m)
    before = all_files()
    second = run_command("{from} {to} {options}")
    is_one_file = from.last_bytes(2) == to.last_bytes(2)
    if is_one_file or from.ends_with("out") or to.ends_with("in") or to.ends_with("out") {
      expect second.exit_code == 2 and second.stdout == "" and all_files() == before
      expect second.stderr.contains(if is_one_file { "the same file" } else { "locked" })
    } else {
      expect second.exit_code == 0 and read_file(to) == if from == "other" { "" } else { sample }
    }

    expect first.wait_for_exit(2h) == 0 and read_file("in") == sample and read_file("out") == sample
  })
}

test "a second copy never gets part of the first one's, whenever it starts" with scenarios {
  to = each("in", "third")
  with_tool(() => {
    write_file("out", "old")
    first = run_interrupted("in out {slow_reads} {small_writes}", 50, () => {
      second = run_command("out {to}")
      if second.exit_code == 0 {
        expect read_file(to) == "old" or read_file(to) == sample
      } else {
        expect second.exit_code == 2 and read_file("in") == sample and read_file("third") is none
      }
    })

    expect first.exit_code == 0 and read_file("out") == read_file("in")
  })
}

test "two rescues with one map never undo each other, whenever the second starts" with scenarios {
  set_time_limit(120s)
  with_tool(() => {
    first = run_interrupted("in out --map map --source-sector 8 --bad 0..1", 120, () => {
      second = run_command("in out --map map --source-sector 8 --bad 8..9")
      expect second.exit_code is 1 | 2
    })

    // Whichever went first did it all, and the other found nothing to do or was refused.
    expect first.exit_code == 1
    marks = checked_marks()
    expect marks.count(mark => mark is :bad) == 8 and not marks.has(:untried)
    expect first.stdout.starts_with("resumed") == (marks[0] is :good)
  })
}

test "a disk without locks still takes a copy" with scenarios {
  with_tool(() => {
    main_host().edit_disk(disk => { disk.has_flock = false })
    expect run_command("in out").exit_code == 0 and read_file("out") == sample
  })
}

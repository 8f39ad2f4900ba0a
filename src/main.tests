// These tests run the real main on a simulated machine.
import server/scenarios { CommandResult, read_file, run_command, write_file }

const sample = "The quick brown fox jumps over the lazy dog"

fn with_tool(scene: fn()) {
  scenarios.run(main, autostart: false, files: [("in", sample), ("folder/file", "")], scene)
}

test "a copy replaces all of an older, longer file" with scenarios {
  with_tool(() => {
    write_file("out", "x".repeat(2000))
    expect run_command("in out").exit_code == 0
    expect read_file("out") == sample
  })
}

test "an empty source gives an empty copy" with scenarios {
  with_tool(() => {
    outcome = run_command("folder/file out")
    expect outcome.exit_code == 0
    expect outcome.stdout.starts_with("copied 0 bytes")
      and outcome.stdout.ends_with("no bad ranges\n")
    expect read_file("out") == ""
  })
}

fn expect_refusal(arguments: Str, message: Str) {
  write_file("out", "old")
  expect run_command(arguments) == CommandResult { exit_code: 2, stderr: "overcopy: {message}\n" }
  expect read_file("in") == sample and read_file("out") == "old"
}

test "a wrong file is refused before anything is changed" with scenarios {
  with_tool(() => {
    expect_refusal("missing out", `"missing": no such file or folder`)
    expect_refusal("folder out", `"folder": it's a folder`)
    expect_refusal("in folder", `"folder": it's a folder`)
    expect_refusal("in ./in", "the source and the destination are the same file")
  })
}

// What the tests in rules/ use to run the real main on a simulated machine.
import system { FileTime }
import server/scenarios { CommandResult, main_host, read_file, read_file_bytes, run_command }
import ./plain_map { Mark, map_text, marks_of, parse }

pub const sample = "The quick brown fox jumps over the lazy dog"
pub const letters = "abcdefghijklmnop"
pub const slow_reads = "--source-sector 8 --source-block 8 --source-latency 1s"
pub const small_writes = "--dest-sector 8 --dest-block 8"

pub fn with_tool(scene: fn()) {
  scenarios.run(main, autostart: false, files: [("in", sample), ("folder/file", "")], scene)
}

// Each file's name, bytes and modification time.
pub fn all_files() -> List<(Text, List<u8>, FileTime)> {
  main_host().run_function(() => {
    io.list(".")
      .filter(entry => entry.stat.kind is :file)
      .map(entry => { (entry.name, io.read("./{entry.name}"), entry.stat.modified) })
  })
}

// A file's modification time, as a map gives it.
pub fn nanos_of(path: Path) -> Int {
  stat = main_host().run_function(() => io.stat(path)) else panic("the file is there")
  stat.modified.to_nanos() else panic("its time is near ours")
}

// Runs a pass over `letters`. `held` is how the copy has to end, with a dot for each bad byte.
pub fn expect_pass(options: Str, held: Str, listed: Str = "no bad ranges\n") {
  expect run_command("in out --map map --brief {options}")
    == CommandResult { exit_code: Int(listed != "no bad ranges\n"), stdout: listed }
  expect read_file_bytes("out") == held.bytes.map(byte => if byte == '.' { u8(0) } else { byte })
  expect read_file("map")
    == map_text(held.bytes.map(byte => if byte == '.' { Mark.bad } else { :good }), nanos_of("in"))
  expect read_file("in") == letters
}

// Checks that the map is whole and that the destination bears it out, and returns its marks.
pub fn checked_marks() -> List<Mark> {
  expect read_file("in") == sample
  text = read_file("map") else return List.filled(sample.size, Mark.untried)
  marks = marks_of(parse(text))
  bytes = read_file_bytes("out") else []
  expect marks.size == sample.size
  for i, mark in marks {
    if mark is :untried { continue }
    expect bytes.size == sample.size and bytes[i] == if mark is :good { sample[i] } else { 0 }
  }

  marks
}
